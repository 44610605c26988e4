// Signing in, which loads the page afresh at the same address.
import ../../src/account
import ./layout { Field, Logo }

pub view Welcome() {
  <main class="welcome">
    <div class="stack">
      <Logo/>
      <h1>"Enough Names for the Goal"</h1>
      <p class="muted">
        "Set your prospects against the gifts you need at each size, and see where the campaign will run out of people to ask."
      </p>
    </div>
    <SignInForm/>
  </main>
}

pub view SignInForm() {
  <form class="card sign-in" on.submit={await Server.account.sign_in(form)}>
    <h2>"Welcome back"</h2>
    <Field label="Email" name="email" type="email" required autocomplete="username"/>
    <Field
      label="Password"
      name="password"
      type="password"
      required
      autocomplete="current-password"
    />
    <button class="primary">"Sign in"</button>
    // This loads a new page, so that SignInAgain doesn't stay over it.
    <a href="/forgot-password" rel="external">"Forgot your password?"</a>
    <small class="muted">"New to the board? Ask your campaign's chair for an invitation."</small>
  </form>
}

// For a session that ends while a screen is open. The same member signs in with no reload.
pub view SignInAgain() {
  // Escape does nothing, since there's no screen to go back to.
  <dialog aria-label="Sign in again" class="sign-in-again" on.cancel={}>
    <SignInForm/>

    // This follows the form so that it doesn't get the focus, where a typed space would press it.
    <div class="row">
      <p>"Your session has ended."</p>
      <button class="end" on.click={Nav.reload()}>"Continue as a visitor"</button>
    </div>
  </dialog>
}

// What every screen shares, whether or not anyone is signed in.
import widgets/dialog
import widgets/toasts
import widgets/tooltips
import ./sign_in { SignInAgain }

pub view Layout(children: view()) {
  <title>"Enough Names"</title>
  if Server.session_ended { <SignInAgain/> }

  // An invisible screen keeps its typing and its scroll position.
  <div class.signed-out={Server.session_ended}>
    children()
    <dialog.ConfirmDialog/>
    <toasts.ToastList/>
    <tooltips.Tooltips/>
  </div>

  // The last title wins, and the screen's may be private.
  if Server.session_ended { <title>"Sign in again"</title> }
}

// Goes around the screens that need no account.
pub view VisitorLayout(children: view()) in Layout {
  <main class="flow narrow"><Brand/> children()</main>
}

pub view Brand() { <a class="brand" href="/"><Logo/> "Enough Names"</a> }

pub view Logo() {
  <svg class="logo" viewBox="0 0 32 26" aria-hidden="true">
    <path class="missing" d="M11.6 1.1h8.8v6.3h-8.8z"/>
    <path class="named" d="M16.5 9h10v7.5h-10zM22 17.5h10V25H22z"/>
    <path class="pledged" d="M5.5 9h10v7.5h-10zM0 17.5h10V25H0zM11 17.5h10V25H11z"/>
  </svg>
}

// An input and its label. If what's typed is refused, Stet puts the reason after the label, inside
// the div.
pub view Field(label: Str, ...input) {<div><label>{label} <input .../></label></div>}

pub view MoneyField(label: Str, ...input) {
  <div><label>{label} <MoneyInput aria-label={label} .../></label></div>
}

pub view MoneyInput(...input) {
  <span class="input">
    <span aria-hidden="true">"$"</span> <input inputmode="numeric" autocomplete="off" required .../>
  </span>
}

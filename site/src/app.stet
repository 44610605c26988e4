// The page. Each screen is a view with an address. To add one, write it in a file of its own and
// import that file here.
import calls { CallError }
import site
import widgets/dialog
import ./form_dialog
import ./layout { Layout, Logo }
import ./account_screen
import ./board_screen
import ./campaigns_screen
import ./my_asks_screen
import ./people_screen
import ./plan_screen
import ./prospect_screen
import ./prospects_screen
import ./pyramid_screen
import ./reset_screens
import ./sign_in { Welcome }

// A plain Dialog closes at Escape or a click outside, whatever has been typed in it.
claim never uses dialog.Dialog except [form_dialog.FormDialog]

// The page's settings, which an ordinary app leaves as they are.
const config = site.Config {}

// This takes a screen's place if there's no such address, or if a query that the screen awaits is
// refused.
view ErrorPage(error: CallError) at else in Layout {
  // If a session has just ended, the layout is already offering a sign-in.
  if error.kind is :signed_out and not Server.session_ended {
    <Welcome/>
  } else {
    <div class="stack refusal">
      <Logo/>
      <h1>{error.message}</h1>
      <a href="/">"Go to the campaigns"</a>
    </div>
  }
}

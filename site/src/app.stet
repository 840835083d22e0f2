// The page. Each screen is a view with an address. To add one, write it in a file of its own and
// import that file here.
import calls { CallError }
import site
import ./layout { Entrance, Layout }
import ./account_screen
import ./check_screen
import ./correction_screen
import ./draw_screen
import ./gauge_screen
import ./lots_screen
import ./notes_screen
import ./people_screen
import ./recall_screen
import ./reset_screens
import ./results_screen
import ./sign_in { SignInForm }
import ./week_screen

// The page's settings, which are all Stet's defaults.
const config = site.Config {}

// This takes a screen's place if there's no such address, or if a query that the screen awaits is
// refused.
view ErrorPage(error: CallError) at else in Layout {
  <Entrance>
    // If a session has just ended, the layout is already offering a sign-in.
    if error.kind is :signed_out and not Server.session_ended {
      <SignInForm/>
      <p class="muted">
        "The cooperative's weekly lottery for its reference gauge. To join, ask the custodian for an invitation."
      </p>
    } else {
      <h1>{error.message}</h1>
      <a class="button glove" href="/">"Go to the draw"</a>
    }
  </Entrance>
}

// The page. Each screen is a view with an address. To add one, write it in a file of its own and
// import that file here.
import calls { CallError }
import site
import ./layout { Doorway, Signboard }
import ./account_screen
import ./entry_screen
import ./log_screen
import ./park_screen
import ./parks_screen
import ./people_screen
import ./reset_screens
import ./rounds_screen
import ./rule_screen
import ./sign_in { SignInForm }
import ./tree_screen
import ./trucks_screen
import ./where_next_screen

// The page's settings, which an ordinary app leaves as they are.
const config = site.Config {}

// This takes a screen's place if there's no such address, or if a query that the screen awaits is
// refused. It's then in whichever of that screen's layouts could be drawn, so a visitor has no
// frame.
view ErrorPage(error: CallError) at else in Doorway {
  // If a session has just ended, the layout is already offering a sign-in.
  if error.kind is :signed_out and not Server.session_ended {
    <Signboard><SignInForm/></Signboard>
  } else {
    <h1>{error.message}</h1>
    <a href="/">"Go to the log"</a>
  }
}

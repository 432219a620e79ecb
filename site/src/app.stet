// The page. Each screen is a view with an address, in one of the files that's imported here.
import calls { CallError }
import icons { Icon }
import router
import site
import ./layout { Layout }
import ./account_screen
import ./hour_screen
import ./list_screens
import ./people_screen
import ./reset_screens
import ./schedule_screen
import ./sign_in { SignInForm }
import ./station_screen

// The page's settings, which an ordinary app leaves as they are.
const config = site.Config {}

// This takes a screen's place if there's no such address, or if a query that the screen awaits is
// refused.
view ErrorPage(error: CallError) at else in Layout {
  // If a session has just ended, the layout is already offering a sign-in.
  if error.kind is :signed_out and not Server.session_ended {
    <main class="flow narrow"><SignInForm/></main>
  } else {
    <div class="empty">
      <Icon name={if error.kind is :forbidden { icons.lock_keyhole } else { icons.radio }}/>
      <h1>{error.message}</h1>
      if not router.segments().is_empty() { <a href="/">"Go to the schedule"</a> }
    </div>
  }
}

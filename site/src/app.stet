// The page. Each screen is a view with an address.
import calls { CallError }
import site
import ./layout { Doorway, Layout }
import ./account_screen
import ./home_screen
import ./notices_screen
import ./people_screen
import ./points_screen
import ./ranking_screen
import ./reset_screens
import ./sign_in { SignInForm }

// A draft holds a team's points and reasons, and a colleague may use the browser next.
const config = site.Config { erase_unsent_at_sign_out: true }

// This takes a screen's place if there's no such address, or if a query that the screen awaits is
// refused.
view ErrorPage(error: CallError) at else in Layout {
  // If a session has just ended, the layout is already offering a sign-in.
  if error.kind is :signed_out and not Server.session_ended {
    <Doorway><SignInForm/></Doorway>
  } else {
    <div class="refusal">
      <h1>{error.message}</h1>
      <a class="button" href="/">"Go to the start"</a>
    </div>
  }
}

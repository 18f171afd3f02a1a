// The page. Each screen is a view with an address, in one of the files that's imported here.
import calls { CallError }
import site
import ./layout { Layout, LobbyFrame }
import ./account_screen
import ./appeals_screen
import ./home_screen
import ./log_screen
import ./people_screen
import ./reports_screen
import ./reset_screens
import ./rulebook_screens
import ./search_screen
import ./sign_in { SignInForm }
import ./thread_screens

const config = site.Config {}

// This takes a screen's place if there's no such address, or if a query that the screen awaits is
// refused.
view ErrorPage(error: CallError) at else in Layout {
  <LobbyFrame>
    // If a session has just ended, the layout is already offering a sign-in.
    if error.kind is :signed_out and not Server.session_ended {
      <SignInForm/>
    } else {
      <div class="card stack">
        <h1>{error.message}</h1>
        <a href="/">"Go to the threads"</a>
      </div>
    }
  </LobbyFrame>
}

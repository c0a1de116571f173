// The page. Each screen is a view with an address, and is served because its file is imported here.
import calls { CallError }
import site
import ./layout { Layout }
import ./about_me_screen
import ./account_screen
import ./ask_screen
import ./case_screen
import ./copies_screen
import ./desk_screen
import ./employees_screen
import ./home_screen
import ./people_screen
import ./record_screen
import ./requests_screens
import ./reset_screens
import ./review_screen
import ./welcome { Welcome }

const config = site.Config {}

// This takes a screen's place if there's no such address, or if a query that the screen awaits is
// refused.
view ErrorPage(error: CallError) at else in Layout {
  // If a session has just ended, the layout is already offering a sign-in.
  if error.kind is :signed_out and not Server.session_ended {
    <Welcome/>
  } else {
    <main class="flow narrow">
      <h1>{error.message}</h1>
      <a href="/">"Back to the start"</a>
    </main>
  }
}

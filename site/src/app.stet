// The page. Each screen is a view with an address, in one of the files that's imported here.
import calls { CallError }
import ./account_screen
import ./candidate_screen
import ./home_screen
import ./job_form
import ./job_screen
import ./layout { Layout }
import ./people_screen
import ./reset_screens
import ./scorecard_screen
import ./sign_in { Welcome }

// This takes a screen's place if there's no such address, or if a query that the screen awaits is
// refused.
view ErrorPage(error: CallError) at else in Layout {
  // If a session has just ended, the layout is already offering a sign-in.
  if error.kind is :signed_out and not Server.session_ended {
    <Welcome/>
  } else {
    <main class="flow narrow">
      <h1>{error.message}</h1>
      <a href="/">"Back to your jobs"</a>
    </main>
  }
}

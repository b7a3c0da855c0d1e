// The page. Each screen is a view with an address. To add one, write it in a file of its own and
// import that file here.
import calls { CallError }
import site
import ./layout { Layout }
import ./account_screen
import ./checks_screen
import ./deciding
import ./history_screen
import ./job_settings_screen
import ./jobs_screen
import ./new_job_screen
import ./overview_panel
import ./people_screen
import ./reset_screens
import ./leave_out_panels
import ./seam_panel
import ./sign_in { SignInForm }
import ./square_panel

// The page's settings, which an ordinary app leaves as they are.
const config = site.Config {}

// This takes a screen's place if there's no such address, or if a query that the screen awaits is
// refused.
view ErrorPage(error: CallError) at else in Layout {
  task before_sign_in {
    run while error.kind is :signed_out

    deciding.remember_sign_in()
  }

  <main class="flow narrow">
    // If a session has just ended, the layout is already offering a sign-in.
    if error.kind is :signed_out and not Server.session_ended {
      <SignInForm/>
    } else {
      <h1>{error.message}</h1>
      <a href="/">"Go to the jobs"</a>
    }
  </main>
}

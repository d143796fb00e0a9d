// The page. Each screen is a view with an address. To add one, write it in a file of its own and
// import that file here.
import calls { CallError }
import site
import widgets/dialog
import ../../src/entries
import ../../src/runs
import ../../src/sample_day
import ./layout { Layout }
import ./account_screen
import ./cycles_screen
import ./daybook_screen
import ./entry_screens
import ./load_screen
import ./my_pieces_screen
import ./people_screen
import ./pickups_screen
import ./reset_screens
import ./setup_screen
import ./summary_screen
import ./sign_in { SignInForm }

// The server takes the page's word that a blower was warned, so no screen says so without asking.
claim before Server.entries.log(to, _) { to.warned_of.is_empty() or dialog.confirm returned true }

claim before Server.entries.correct(_, to, _) {
  to.warned_of.is_empty() or dialog.confirm returned true
}

// None of these can be undone, so every screen asks first.
claim before Server.runs.start(_) { dialog.confirm returned true }
claim before Server.runs.open(_) { dialog.confirm returned true }
claim before Server.entries.strike_out(_) { dialog.confirm returned true }
claim before Server.entries.take_out(_, _) { dialog.confirm returned true }
claim before Server.sample_day.fill() { dialog.confirm returned true }

// The page's settings, which an ordinary app leaves as they are.
const config = site.Config {}

// This takes a screen's place if there's no such address, or if a query that the screen awaits is
// refused.
view ErrorPage(error: CallError) at else in Layout {
  <main class="flow narrow cover">
    // If a session has just ended, the layout is already offering a sign-in.
    if error.kind is :signed_out and not Server.session_ended {
      <SignInForm/>
    } else {
      <h1>{error.message}</h1>
      <a href="/">"Back to the ovens"</a>
    }
  </main>
}

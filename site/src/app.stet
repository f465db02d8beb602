// The page. Each screen is a view with an address. To add one, write it in a file of its own and
// import that file here.
import calls { CallError }
import site
import widgets/dialog
import ./account_screen
import ./away_screen
import ./layout { Lobby }
import ./people_screen
import ./reset_screens
import ./sign_in { SignInForm }
import ./task_screen
import ./tasks_screen
import ./today_screen
import ./uncovered_screen

// A stray click outside either of these would close it, and throw away what was typed.
claim never uses dialog.Dialog
claim never uses dialog.Sheet

// The page uses Stet's default settings.
const config = site.Config {}

// This takes a screen's place if there's no such address, or if a query that the screen awaits is
// refused.
view ErrorPage(error: CallError) at else in Lobby {
  // If a session has just ended, the layout is already offering a sign-in.
  if error.kind is :signed_out and not Server.session_ended {
    <main class="flow narrow lobby"><SignInForm/></main>
  } else {
    <h1>{error.message}</h1>
    <a href="/">"Back to today"</a>
  }
}

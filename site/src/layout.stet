// What the screens share.
import avatar { Avatar }
import icons { Icon }
import router
import widgets/dialog
import widgets/toasts
import widgets/tooltips
import ../../src/account
import ../../src/gaps
import ./sign_in { SignInAgain }
import ./undo

// Goes around every screen.
pub view Layout(children: view()) {
  <title>"Lent While I Am Away"</title>
  if Server.session_ended { <SignInAgain/> }

  // An invisible screen keeps its typing and its scroll position.
  <div class.signed-out={Server.session_ended}>
    children()
    <dialog.ConfirmDialog/>
    <toasts.ToastList/>
    <undo.Offers/>
    <tooltips.Tooltips/>
  </div>

  // The last title wins, and the screen's may be private.
  if Server.session_ended { <title>"Sign in again"</title> }
}

// Goes around the screens that a visitor can open.
pub view Lobby(children: view()) in Layout { <main class="flow narrow lobby">children()</main> }

// Goes around the screens that need an account.
pub view Shell(children: view()) in Layout {
  live me = await Server.account.me()

  task live { await Server.follow_changes() }

  <div class="shell side">
    <header>
      <a class="brand" href="/"><Icon name={icons.luggage}/>"Lent While I Am Away"</a>
      <nav>
        <NavLink section="" href="/"><Icon name={icons.sun}/>"Today"</NavLink>
        <NavLink section="tasks" href="/tasks"><Icon name={icons.list_checks}/>"Tasks"</NavLink>
        <NavLink section="away" href="/away">
          <Icon name={icons.calendar_range}/>"Time away"
        </NavLink>
        if @me.is_manager {
          <UncoveredLink/>
          <NavLink section="people" href="/people"><Icon name={icons.users}/>"People"</NavLink>
        }
      </nav>
      <div class="row whoami">
        <a href="/account" aria-label="Your account">
          <Avatar name={@me.name}/>
          <span class="wide-only">{@me.name}</span>
        </a>
        <button class="ghost icon end" aria-label="Sign out" on.click={Server.sign_out("/")}>
          <Icon name={icons.log_out}/>
        </button>
      </div>
    </header>
    <main class="flow">children()</main>
  </div>
}

view UncoveredLink() {
  live gap_count = Server.gaps.count()

  <NavLink section="uncovered" href="/uncovered">
    <Icon name={icons.triangle_alert}/>
    "Uncovered"
    if @gap_count is some(count) and count > 0 { <span class="badge danger end">"{count}"</span> }
  </NavLink>
}

// `section` is the first part of the addresses at which this link is the current one.
view NavLink(section: Str, children: view(), ...a) {
  live is_current = (router.segments().first() else "") == section

  <a aria-current={if @is_current { "page" }} ...>
    children()
  </a>
}

// A dialog with a heading, for a form. It's an AlertDialog only so that a click outside does
// nothing.
pub view FormDialog(title: Str, on.close, children: view()) {
  <dialog.AlertDialog role="dialog" class="form-dialog" aria-label={title} on.close={on.close()}>
    <h2>{title}</h2>
    children()
  </dialog.AlertDialog>
}

pub view FormButtons(submit: Str, on.cancel) {
  <footer>
    <button type="button" on.click={on.cancel()}>"Cancel"</button>
    <button class="primary">{submit}</button>
  </footer>
}

// An input and its label. If what's typed is refused, Stet puts the reason after the label, inside
// the div.
pub view Field(label: Str, ...input) {<div><label>{label} <input .../></label></div>}

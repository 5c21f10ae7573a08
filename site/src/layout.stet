// The frames that go around the screens.
import avatar { Avatar }
import icons { Icon }
import router
import widgets/dialog
import widgets/toasts
import ../../src/account
import ./sign_in { SignInAgain }

// Goes around every screen.
pub view Layout(children: view()) {
  <title>"Differences That Never Clear"</title>
  if Server.session_ended { <SignInAgain/> }

  // An invisible screen keeps its typing and its scroll position.
  <div class.signed-out={Server.session_ended}>children()</div>
  <dialog.ConfirmDialog/>
  <toasts.ToastList/>

  // The last title wins, and the screen's may be private.
  if Server.session_ended { <title>"Sign in again"</title> }
}

// Goes around the screens that a visitor may open.
pub view Lobby(children: view()) in Layout { <main class="flow narrow">children()</main> }

// Goes around the screens for someone who has signed in.
pub view Shell(children: view()) in Layout {
  live me = await Server.account.me()

  // Shows what colleagues have done meanwhile.
  task live { await Server.follow_changes() }

  <div class="shell">
    <header>
      <a class="brand" href="/"><Icon name={icons.hourglass}/>"Never Clear"</a>
      <nav>
        <NavLink path="/" label="Month end"><Icon name={icons.calendar_check}/></NavLink>
        <NavLink path="/ages" label="By age"><Icon name={icons.chart_column}/></NavLink>
        <NavLink path="/look-alikes" label="Look-alikes"><Icon name={icons.repeat}/></NavLink>
        <NavLink path="/accounts" label="Accounts"><Icon name={icons.book_open}/></NavLink>
        if @me.may_manage {
          <NavLink path="/people" label="People"><Icon name={icons.users}/></NavLink>
        }
      </nav>
      <div class="row">
        <a class="row me" href="/profile" aria-label="Your password">
          <Avatar name={@me.name}/>
          <span class="wide-only">{@me.name} <small>{@me.role.name}</small></span>
        </a>
        <button class="ghost small" on.click={Server.sign_out("/")}>"Sign out"</button>
      </div>
    </header>
    <main class="flow">children()</main>
  </div>
}

view NavLink(path: Href, label: Str, children: view()) {
  live is_current = "{path}" == "/{router.segments().first() else ""}"

  <a href={path} aria-current={if @is_current { "page" }}>
    children() {label}
  </a>
}

// An input and its label. If what's typed is refused, Stet puts the reason after the label, inside
// the div.
pub view Field(label: Str, hint: Str = "", ...input) {
  <div>
    <label>{label} <input .../></label>
    if not hint.is_empty() { <small class="hint">{hint}</small> }
  </div>
}

// The buttons at the end of a dialog's form.
pub view FormButtons(label: Str, on.cancel) {
  <footer>
    <button class="primary">{label}</button>
    <button type="button" on.click={on.cancel()}>"Cancel"</button>
  </footer>
}

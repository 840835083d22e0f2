// What the screens share.
import avatar { Avatar }
import icons { Icon }
import router
import widgets/dialog
import widgets/toasts
import ../../src/account
import ./sign_in { SignInAgain }

// Goes around every screen.
pub view Layout(children: view()) {
  <title>"Reference Gauge Draw"</title>
  if Server.session_ended { <SignInAgain/> }

  // An invisible screen keeps its typing and its scroll position.
  <div class.signed-out={Server.session_ended}>children()</div>
  <dialog.ConfirmDialog/>
  <toasts.ToastList/>

  // The last title wins, and the screen's may be private.
  if Server.session_ended { <title>"Sign in again"</title> }
}

// Goes around the screens that a visitor can see.
pub view Doorway(children: view()) in Layout { <Entrance>children()</Entrance> }

pub view Entrance(children: view()) {
  <main class="flow entrance">
    <p class="wordmark"><Icon name={icons.gauge}/> "Reference Gauge Draw"</p>
    children()
  </main>
}

// Goes around the screens that need an account.
pub view Shell(children: view()) in Layout {
  live name = await Server.account.my_name()

  task live { await Server.follow_changes() }

  <div class="shell">
    <header>
      <a class="brand" href="/"><Icon name={icons.gauge}/>"Reference Gauge Draw"</a>
      <nav>
        <NavLink section="" href="/"><Icon name={icons.ticket}/>"Draw"</NavLink>
        <NavLink section="results" href="/results"><Icon name={icons.history}/>"Results"</NavLink>
        <NavLink section="lots" href="/lots"><Icon name={icons.coins}/>"Lots"</NavLink>
        <NavLink section="notes" href="/notes"><Icon name={icons.notebook_pen}/>"Notes"</NavLink>
        <NavLink section="gauge" href="/gauge"><Icon name={icons.circle_gauge}/>"Gauge"</NavLink>
      </nav>
      <a class="row me" href="/account" aria-label="Your account">
        <Avatar name={@name}/>
        <span class="wide-only">{@name}</span>
      </a>
    </header>
    <main class="flow">children()</main>
  </div>
}

view NavLink(section: Str, children: view(), ...a) {
  live is_current = (router.segments().first() else "") == section

  <a aria-current={if @is_current { "page" }} ...>
    children()
  </a>
}

// An input and its label. If what's typed is refused, Stet puts the reason after the label, inside
// the div.
pub view Field(label: Str, ...input) {<div><label>{label} <input .../></label></div>}

// For a form that stays on the screen once it's saved, where a toast could cover its button. It
// keeps its room while it's empty, so that the button doesn't move either.
pub view SavedLine(text: Str, is_shown: Bool) {
  <p class="saved-line success" role="status">
    if is_shown { {text} }
  </p>
}

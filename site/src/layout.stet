// What the screens share.
import avatar { Avatar }
import icons { Icon }
import router
import widgets/dialog
import widgets/toasts
import widgets/tooltips
import ../../src/account
import ../../src/lists
import ../../src/schedule
import ./sign_in { SignInAgain }

// Goes around every screen.
pub view Layout(children: view()) {
  <title>"Airtime"</title>
  if Server.session_ended { <SignInAgain/> }

  // An invisible screen keeps its typing and its scroll position.
  <div class.signed-out={Server.session_ended}>
    children()
    <dialog.ConfirmDialog/>
    <toasts.ToastList/>
    <tooltips.Tooltips/>
  </div>

  // The last title wins, and the screen's may be private.
  if Server.session_ended { <title>"Sign in again"</title> }
}

// Goes around the screens that need no account.
pub view Narrow(children: view()) in Layout { <main class="flow narrow">children()</main> }

// Goes around the screens that need one.
pub view Shell(children: view()) in Layout {
  live me = await Server.account.me()

  task live { await Server.follow_changes() }

  <div class="shell">
    <header>
      <a class="brand" href="/"><Icon name={icons.radio_tower}/>{@me.station}</a>
      <nav>
        if @me.role != :waiting { <WorkLinks/> }
        if @me.role is :manager {
          <NavLink to="/people"><Icon name={icons.users}/>"People"</NavLink>
          <NavLink to="/station"><Icon name={icons.settings}/>"Station"</NavLink>
        }
      </nav>
      <div class="row">
        <a class="account" href="/account" aria-label="Your account">
          <Avatar name={@me.name}/>
          <span class="wide-only">{@me.name}<small>{@me.role.name}</small></span>
        </a>
        <button class="ghost" on.click={Server.sign_out("/")}>"Sign out"</button>
      </div>
    </header>
    <main class="flow">children()</main>
  </div>
}

view WorkLinks() {
  live live_hour = Server.schedule.on_air()
  live dropped_count = Server.lists.my_dropped_count()

  <NavLink to="/"><Icon name={icons.calendar_days}/>"Schedule"</NavLink>
  if @live_hour is some(some(id)) {
    <a href="/hours/{id}" aria-current={if router.segments() == ["hours", "{id}"] { "page" }}>
      <Icon name={icons.radio} class="live-icon"/>"On air now"
    </a>
  }
  <NavLink to="/mine"><Icon name={icons.list_music}/>"My items"</NavLink>
  <NavLink to="/dropped">
    <Icon name={icons.scissors}/>
    <span>
      "Dropped"
      if @dropped_count is some(count) and count > 0 {
        <span class="badge danger count" data-tip="Yours to place again">"{count}"</span>
      }
    </span>
  </NavLink>
}

view NavLink(to: Href, children: view()) {
  is_current = "/{router.segments().join("/")}" == "{to}"

  <a href={to} aria-current={if is_current { "page" }}>
    children()
  </a>
}

// An input and its label. If what's typed is refused, Stet puts the reason after the label, inside
// the div.
pub view Field(label: Str, ...input) {<div><label>{label} <input .../></label></div>}

// The buttons at the foot of a form that's in a dialog.
pub view DialogButtons(submit: Str, on.cancel) {
  <footer>
    <button type="button" on.click={on.cancel()}>"Cancel"</button>
    <button class="primary">{submit}</button>
  </footer>
}

// What the screens share.
import avatar { Avatar }
import icons { Icon }
import router
import widgets/dialog
import widgets/toasts
import widgets/tooltips
import ../../src/account
import ./sign_in { SignInAgain }
import ./tick_parts { UndoOffers }

// Goes around every screen.
pub view Layout(children: view()) {
  <title>"Updates During Truck Service"</title>
  if Server.session_ended { <SignInAgain/> }

  // An invisible screen keeps its typing and its scroll position.
  <div class.signed-out={Server.session_ended}>
    children()
    <dialog.ConfirmDialog/>
    <toasts.ToastList/>
    <UndoOffers/>
    <tooltips.Tooltips/>
  </div>

  // The last title wins, and the screen's may be private.
  if Server.session_ended { <title>"Sign in again"</title> }
}

// Goes around the screens that a visitor can see.
pub view Lobby(children: view()) in Layout { <main class="stack lobby">children()</main> }

// Goes around the screens that need an account.
pub view Shell(children: view()) in Layout {
  live me = await Server.account.me()

  task live { await Server.follow_changes() }

  // The plan also changes at midnight, when nobody has saved anything.
  task follow_the_day {
    loop {
      await sleep(5m)
      Server.refresh()
    }
  }

  <div class="shell side">
    <header>
      <a class="brand" href="/"><Icon name={icons.truck}/>"Service Updates"</a>
      <nav>
        <NavLink section="" href="/"><Icon name={icons.gauge}/>"Overview"</NavLink>
        <NavLink section="calendar" href="/calendar">
          <Icon name={icons.calendar_days}/>"Calendar"
        </NavLink>
        <NavLink section="worklist" href="/worklist">
          <Icon name={icons.list_checks}/>"Worklist"
        </NavLink>
        <NavLink section="trucks" href="/trucks"><Icon name={icons.truck}/>"Trucks"</NavLink>
        <NavLink section="updates" href="/updates"><Icon name={icons.cpu}/>"Updates"</NavLink>
        if @me.role is :admin {
          <NavLink section="people" href="/people"><Icon name={icons.settings}/>"Admin"</NavLink>
        }
      </nav>
      <div class="row whoami">
        <a href="/account" aria-label="Your account">
          <Avatar name={@me.name}/>
          <span class="wide-only">{@me.name} <small>{@me.role.title}</small></span>
        </a>
        <button class="ghost icon" aria-label="Sign out" on.click={Server.sign_out("/")}>
          <Icon name={icons.log_out}/>
        </button>
      </div>
    </header>
    <main class="flow">children()</main>
  </div>
}

view NavLink(section: Str, children: view(), ...a) {
  <a aria-current={if (router.segments().first() else "") == section { "page" }} ...>
    children()
  </a>
}

// An input and its label. If what's typed is refused, Stet puts the reason after the label, inside
// the div.
pub view Field(label: Str, ...input) {<div><label>{label} <input .../></label></div>}

// The end of a form that's in a dialog. `children` holds any other button.
pub view FormButtons(accept: Str, on.cancel, children: view()) {
  <footer>
    <div class="other-buttons">children()</div>
    <button type="button" on.click={on.cancel()}>"Cancel"</button>
    <button class="primary">{accept}</button>
  </footer>
}

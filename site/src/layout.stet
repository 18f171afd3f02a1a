// The frames that the screens are drawn in.
import avatar { Avatar }
import icons { Icon }
import router
import widgets/dialog
import widgets/menus
import widgets/toasts
import ../../src/account
import ../../src/appeal_queue
import ../../src/club
import ../../src/reports
import ./sign_in { SignInAgain }

pub const app_name = "The Rules at the Time"

// Goes around every screen.
pub view Layout(children: view()) {
  <title>{app_name}</title>
  if Server.session_ended { <SignInAgain/> }

  // An invisible screen keeps its typing and its scroll position.
  <div class.signed-out={Server.session_ended}>children()</div>
  <dialog.ConfirmDialog/>
  <toasts.ToastList/>

  // The last title wins, and the screen's may be private.
  if Server.session_ended { <title>"Sign in again"</title> }
}

// Goes around the screens that a visitor can see.
pub view Lobby(children: view()) in Layout { <LobbyFrame>children()</LobbyFrame> }

// The error page draws this itself, since it stays in the layout of the screen that was refused.
pub view LobbyFrame(children: view()) {
  <main class="flow narrow lobby">
    <hgroup>
      <span class="seal" aria-hidden="true">"§"</span>
      <p class="wordmark">{app_name}</p>
      <p>"A club forum where a post answers only to the rules of the day it was written."</p>
    </hgroup>
    children()
  </main>
}

// Goes around the screens that need an account.
pub view Shell(children: view()) in Layout {
  live me = await Server.account.me()
  live about = await Server.club.about()
  live reports_waiting = await Server.reports.waiting_count()
  live appeals_waiting = await Server.appeal_queue.waiting_count()

  task live { await Server.follow_changes() }

  <div class="shell">
    <header>
      <a class="brand" href="/">
        <Icon name={icons.scale}/><span>{@about?.name else app_name}</span>
      </a>
      <nav class.crowded={@me.is_moderator}>
        <a href="/" aria-current={current("threads")}>
          <Icon name={icons.messages_square}/>"Threads"
        </a>
        <a href="/rules" aria-current={current("rules")}>
          <Icon name={icons.book_open}/>"Rulebook"
        </a>
        <a href="/removals" aria-current={current("removals")}>
          <Icon name={icons.gavel}/>"Removals"
        </a>
        if @me.is_moderator {
          <a href="/reports" aria-current={current("reports")}>
            <Icon name={icons.flag}/>"Reports"
            if @reports_waiting > 0 { <span class="badge danger">"{@reports_waiting}"</span> }
          </a>
          <a href="/appeals" aria-current={current("appeals")}>
            <Icon name={icons.scale}/>"Appeals"
            if @appeals_waiting > 0 { <span class="badge danger">"{@appeals_waiting}"</span> }
          </a>
          <a href="/people" aria-current={current("people")}><Icon name={icons.users}/>"People"</a>
        }
      </nav>
      <div class="row"><AccountMenu name={@me.name}/></div>
    </header>
    <main class="flow">children()</main>
  </div>
}

// Returns the `aria-current` for a link to the screens whose addresses begin with `section`.
fn current(section: Str) -> Literal? {
  if (router.segments().first() else "threads") == section { "page" } else { none }
}

view AccountMenu(name: Str) {
  <menus.Menu class="ghost" aria-label="Account menu">
    view label() {
      <Avatar name={name}/> <span class="own-name">{name}</span>
    }
    <menus.MenuLink href="/account">"Your account"</menus.MenuLink>
    <menus.MenuItem on.click={Server.sign_out("/")}>"Sign out"</menus.MenuItem>
  </menus.Menu>
}

pub view NotOpenYet() {
  <div class="empty">
    <Icon name={icons.door_closed}/>
    <h1>"The forum isn't open yet"</h1>
    <p>"It opens as soon as the club's owner has written the first house rules."</p>
  </div>
}

// An input and its label. If what's typed is refused, Stet puts the reason after the label, inside
// the div.
pub view Field(label: Str, ...input) {<div><label>{label} <input .../></label></div>}

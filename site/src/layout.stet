// What the screens share.
import avatar { Avatar }
import icons { Icon }
import router
import widgets/dialog
import widgets/menus
import widgets/toasts
import widgets/tooltips
import ../../src/account { Action, Me }
import ./sign_in { SignInAgain }
import ./station_clock { FollowStationClock }
import ./undo { UndoToasts }

// Goes around every screen.
pub view Layout(children: view()) {
  <title>"The Cost of Workarounds"</title>
  if Server.session_ended { <SignInAgain/> }

  // An invisible screen keeps its typing and its scroll position.
  <div class.signed-out={Server.session_ended}>children()</div>

  // The last title wins, and the screen's may be private.
  if Server.session_ended { <title>"Sign in again"</title> }
}

// Goes around the screens that a visitor can open.
pub view Doorway(children: view()) in Layout { <main class="flow narrow">children()</main> }

// Goes around the screens that need an account.
pub view Shell(children: view()) in Layout {
  live me = await Server.account.me()

  task live { await Server.follow_changes() }

  <div class="shell">
    <header class="dark">
      <a class="brand" href="/"><Icon name={icons.gauge}/>"The Cost of Workarounds"</a>
      <nav aria-label="Main">
        <a href="/" aria-current={current_if("")}><Icon name={icons.list_checks}/>"Shift list"</a>
        <a href="/handover" aria-current={current_if("handover")}>
          <Icon name={icons.arrow_right_left}/>"Handover"
        </a>
        <a href="/repairs" aria-current={current_if("repairs")}>
          <Icon name={icons.wrench}/>"Repairs"
        </a>
        <a href="/workarounds" aria-current={current_if("workarounds")}>
          <Icon name={icons.clipboard_list}/>"Workarounds"
        </a>
      </nav>
      <AccountMenu me={@me}/>
    </header>
    <main class="flow">children()</main>
    <dialog.ConfirmDialog/>
    <toasts.ToastList/>
    <UndoToasts/>
    <FollowStationClock/>
    <tooltips.Tooltips/>
  </div>
}

fn current_if(section: Str) -> Literal? {
  if (router.segments().first() else "") == section { "page" } else { none }
}

// A control room's computer is shared, so this always shows whose name a check will be logged in.
view AccountMenu(me: Me) {
  <div class="row">
    <menus.Menu class="ghost account" aria-label="Your menu">
      view label() {
        <Avatar name={me.name}/>
        <span class="wide-only">{me.name}<small>{me.role.title}</small></span>
      }
      <menus.MenuLink href="/account">"Your account"</menus.MenuLink>
      if me.allowed.has(:set_up) {
        <menus.MenuLink href="/station">"Station and shifts"</menus.MenuLink>
      }
      if me.allowed.has(:manage_people) { <menus.MenuLink href="/people">"People"</menus.MenuLink> }
    </menus.Menu>
    <button class="ghost" on.click={Server.sign_out("/")}>"Sign out"</button>
  </div>
}

// Goes around a form, so that nobody fills it in only to be refused.
pub view OnlyIfAllowed(me: Me, action: Action, children: view()) {
  if me.allowed.has(action) { children() } else { <p class="alert">{action.refusal}</p> }
}

// An input and its label. If what's typed is refused, Stet puts the reason after the label, inside
// the div.
pub view Field(label: Str, ...input) {<div><label>{label} <input .../></label></div>}

// A table's cell, with a second line that's quieter.
pub view TwoLines(second: Str, children: view()) {
  <div class="two-lines">
    <div>children()</div>
    if not second.is_blank() { <small>{second}</small> }
  </div>
}

pub view TagLink(id: Int, tag: Str, ...a) {<a class="tag" href="/workarounds/{id}" ...>{tag}</a>}

pub view WorkOrderLink(work_order: Str) {
  <a class="tag" href="/repairs/work-order?number={work_order}">{work_order}</a>
}

pub view PastItsDate() { <span class="badge warning">"Past its date"</span> }

// One figure in a <dl class="stats">, with a line that explains it.
pub view Stat(label: Str, value: Str, children: view()) {
  <div><dt>{label}</dt><dd>{value}</dd><dd>children()</dd></div>
}

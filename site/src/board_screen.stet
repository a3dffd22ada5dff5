// The shift list, which stays open in the control room.
import icons { Icon }
import tab
import ../../share/wording
import ../../src/account { Me }
import ../../src/board { Board, Due }
import ../../src/repairs
import ./best_repairs { BestRepairs }
import ./due_row { DueRow }
import ./findings { Findings }
import ./layout { Shell, Stat }
import ./log_dialogs { LogDialog, NoteDialog }
import ./track { Legend, Ruler }

table Group      | title: Str {
  overdue        | "Overdue"
  this_shift     | "Due this shift"
  after_handover | "Due after the handover"
}

fn group_of(check: Due) -> Group {
  if check.urgency is :overdue { return :overdue }
  if check.is_after_handover { :after_handover } else { :this_shift }
}

view BoardScreen() at "/" in Shell {
  live me = await Server.account.me()
  live board = await Server.board.current()
  live repairs = await Server.repairs.ranked()
  live overdue = @board.checks.filter(check => check.urgency is :overdue)

  // The check as it was when the operator chose it. If someone else logs it meanwhile, the list
  // moves on to the next one, but this doesn't.
  var chosen: Due? = none
  var noting: Due? = none

  // A hidden tab stops following the server, but its title should still say what's overdue.
  task watch_while_hidden {
    run while not tab.visible

    loop {
      await sleep(30s)
      Server.refresh()
    }
  }

  <title>"{if @overdue.is_empty() { "" } else { "({@overdue.size} overdue) " }}Shift list"</title>
  <Heading board={@board}/>
  <StaleWarning clock={@board.clock}/>
  if @me.allowed.has(:set_up) and not @board.has_zone {
    <p class="alert">
      <span>
        "Times are in UTC until you "
        <a href="/station">"set the station's time zone and shifts"</a>"."
      </span>
    </p>
  }
  <Totals board={@board}/>
  <Findings entries={@board.findings}/>
  if @board.checks.is_empty() { <NothingDue me={@me}/> }
  <div class="due-list">
    for group in Group.all {
      <DueGroup
        group={group}
        board={@board}
        may_log={@me.allowed.has(:log)}
        on.log={@chosen = value}
        on.note={@noting = value}
      />
    }
    if not @board.checks.is_empty() { <Legend/> }
  </div>
  <BestRepairs repairs={@repairs}/>
  if @chosen is some(check) {
    latest = copy @board.checks.first_where(other => other.id == check.id)
    <LogDialog check={check} latest={latest} on.close={@chosen = none}/>
  }
  if @noting is some(check) {
    <NoteDialog id={check.id} tag={check.tag} on.close={@noting = none}/>
  }
}

view Heading(board: Board) {
  <header class="heading">
    <hgroup>
      <h1>"{board.shift_name} shift"</h1>
      <p>
        if not board.station_name.is_blank() { "{board.station_name} · " }
        {board.shift_hours}
      </p>
    </hgroup>
    <p class="clock">{board.clock}" "<small>{board.zone_name}</small></p>
  </header>
}

// A list that has frozen looks as if nothing were falling due. The server's clock moves on every
// minute, so if it doesn't, this says so until it does, whatever has gone wrong.
view StaleWarning(clock: Text) {
  var is_stale = false

  task watch_the_clock {
    restart on clock

    @is_stale = false
    await sleep(2m)
    @is_stale = true
  }

  if @is_stale {
    <p class="alert danger" role="alert">
      "This list hasn't been updated since {clock}. Checks may have fallen due, so go by their due times."
    </p>
  }
}

view Totals(board: Board) {
  (this_shift, next_shift) = (board.this_shift, board.next_shift)

  <dl class="stats">
    <Stat label="Burden on this shift" value={wording.minutes(this_shift.minutes)}>
      "{this_shift.percent}% of the time of {board.crew.with_noun("operator", "operators")}"
    </Stat>
    <Stat label="Done so far" value={wording.minutes(this_shift.done.minutes)}>
      {wording.checks(this_shift.done.checks)}
    </Stat>
    <Stat label="Still to do" value={wording.minutes(this_shift.to_come.minutes)}>
      {wording.checks(this_shift.to_come.checks)}
    </Stat>
    <Stat label="Next shift" value={wording.minutes(next_shift.minutes)}>
      "{wording.checks(next_shift.to_come.checks)} expected"
    </Stat>
  </dl>
}

view DueGroup(group: Group, board: Board, may_log: Bool, on.log: Due, on.note: Due) {
  live checks = board.checks.filter(check => group_of(check) == group)

  if @checks.is_empty() { return }
  <section aria-label={group.title}>
    <header>
      <h2>{group.title}" "<span class="badge">{@checks.size}</span></h2>
      <div class="timeline"><Ruler axis={board.axis}/></div>
    </header>
    <ul>
      for check in @checks {
        <DueRow
          check={check}
          axis={board.axis}
          may_log={may_log}
          on.log={on.log(check)}
          on.note={on.note(check)}
        />
      }
    </ul>
  </section>
}

view NothingDue(me: Me) {
  <div class="empty">
    <Icon name={icons.circle_check}/>
    <h2>"No workarounds are in force"</h2>
    <p>"When a supervisor records a defect, its temporary check is listed here."</p>
    <div class="row">
      if me.allowed.has(:record) {
        <a class="button primary" href="/workarounds/new">"Record a workaround"</a>
      }
    </div>
  </div>
}

// Everything that has happened to the workarounds, as lines of a log.
import fields
import server/backend { User }
import ../share/wording
import ./account
import ./rows { Check, Remark, Report, Rewording, Signature, Workaround }
import ./schedule
import ./shifts { Calendar }
import ./state { State }

// Within a minute, things are listed in the order of these cases.
pub table Kind | title: Str {
  recorded     | "Recorded"
  struck       | "Struck out"
  check        | "Check"
  repeat       | "Repeat"
  note         | "Note"
  reworded     | "Edited"
  retimed      | "Timing changed"
  ended        | "Ended"
}

// `aside` is what the app has to say about it, and `note` is what the person wrote. A table's
// search only finds what's in a field, so each word that a line shows has to be in one.
pub data Entry {
  key position: Int,
  id: Int,
  tag: Text,
  time: Text,
  kind: Kind,
  title: Text,
  who: Text,
  note: Text,
  warning: Text?,
  aside: Text,
  minutes: Int?,
  serial: Text?,
}

pub Entry is fields.Fields

// A line of the log before its names and times are put in words, which is only done for those that
// are shown. It happened `at` one time, and may have been logged later.
pub data Event {
  id: Int,
  at: Moment,
  logged_at: Moment,
  kind: Kind,
  user_id: Text,
  note: Text = "",
  is_abnormal: Bool = false,
  aside: Text = "",
  is_late: Bool = false,
  strike: Signature? = none,
  minutes: Int? = none,
  serial: Text? = none,
}

// A finding that was struck out was a mistake, so nobody is warned of it.
pub fn Event.is_warning(self) -> Bool { @is_abnormal and @kind is not :struck }

// ## Gathering

// The latest is first.
pub fn of_workaround(db: State, user: User, id: Int) -> List<Event> {
  decisions = decisions_on(id, db.workaround(user, id))
  checks = checks_on(db, user, id, db.checks_of(user, id))
  remarks = db.remarks_of(user, id).map(remark => remarked(id, remark))
  edits = db.rewordings_of(user, id).map(rewording => reworded(id, rewording))
  latest_first(decisions + checks + remarks + edits)
}

// What happened to any workaround, the latest first.
pub fn between(db: State, user: User, from: Moment, until: Moment) -> List<Event> {
  decisions = db.all_workarounds(user).flat_map(((id, workaround)) => decisions_on(id, workaround))
  var runs = Map<Int, List<Check>>()
  for (key, check) in db.checks_done(user, from, until) {
    runs.get_or_insert(key.0, []).push(check)
  }

  var checks = List<Event>()
  for id, run in runs { checks.append(checks_on(db, user, id, run)) }
  remarks = db.remarks_made(user, from, until).map(((id, remark)) => remarked(id, remark))
  edits = db.rewordings_made(user, from, until).map(((id, rewording)) => reworded(id, rewording))
  latest_first(decisions.filter(event => from <= event.at < until) + checks + remarks + edits)
}

fn latest_first(events: [Event]) -> List<Event> {
  events.sorted_by(event => (event.at, Int(event.kind), event.id)).reversed()
}

fn decisions_on(id: Int, workaround: Workaround) -> List<Event> {
  var events: List<Event> = [signed(id, :recorded, workaround.recorded, "")]
  for retiming in workaround.retimings {
    change = "From {retiming.was.summary()} to {retiming.now.summary()}"
    events.push(signed(id, :retimed, retiming.signed, change))
  }

  if workaround.ending is some(ending) {
    event = signed(id, :ended, ending.signed, ending.reason.title)
    events.push(Event { ..event, at: ending.at(), note: ending.note })
  }

  events
}

// Its note has a line for each field that changed.
fn reworded(id: Int, rewording: Rewording) -> Event {
  Rewording { was, now, .. } = rewording
  lines = [
    change_to("Tag", was.tag, now.tag),
    change_to("Defect", was.defect, now.defect),
    change_to("Task", was.task, now.task),
    change_to("Location", was.location, now.location),
    change_to("Work order", was.work_order, now.work_order),
  ]

  Event {
    ..signed(id, :reworded, rewording.signed, ""),
    note: lines.filter_map(it => it).join("\n"),
  }
}

fn change_to(field: Str, was: Str, now: Str) -> Text? {
  if was == now { none } else { "{field} from {quoted(was)} to {quoted(now)}" }
}

fn quoted(words: Str) -> Text {
  if words.is_empty() { "nothing" } else { "“{words}”" }
}

fn signed(id: Int, kind: Kind, signature: Signature, aside: Str) -> Event {
  Event { id, at: signature.at, logged_at: signature.at, kind, user_id: signature.user_id, aside }
}

fn reported(id: Int, kind: Kind, report: Report, aside: Str) -> Event {
  Event {
    id,
    at: report.done_at,
    logged_at: report.logged.at,
    kind,
    user_id: report.logged.user_id,
    note: report.finding.note,
    is_abnormal: report.finding.is_abnormal,
    aside,
  }
}

// `run` is some checks that were done one after another, the earliest first.
fn checks_on(db: State, user: User, id: Int, run: [Check]) -> List<Event> {
  first = run.first() else return []
  workaround = db.workaround(user, id)
  var last_done = db.last_done_before(user, id, first.report.done_at), events = List<Event>()
  for check in run {
    events.push(checked(id, workaround, last_done, check))
    last_done = check.report.done_at
  }

  events
}

fn checked(id: Int, workaround: Workaround, last_done: Moment?, check: Check) -> Event {
  // Nobody is made late, or let off, by an interval that was set after they did the check.
  spec then = workaround.timing_before(check.report.done_at)
  claim result.is_late
    == if last_done is some(last) {
      check.report.done_at - last >= 1m * (then.every * then.unit.length + 1)
    } else {
      check.report.done_at - workaround.recorded.at >= 1m
    }

  done_at = check.report.done_at
  due_at = schedule.next_due(workaround.recorded.at, workaround.timing_before(done_at), last_done)
  late = (done_at - due_at) / 1m
  aside = if late > 0 { "{wording.wait(late)} late" } else { Text("On time") }
  Event {
    ..reported(id, :check, check.report, aside),
    is_late: late > 0,
    minutes: check.minutes,
    serial: check.serial,
  }
}

fn remarked(id: Int, remark: Remark) -> Event {
  match remark.kind {
    :note => reported(id, :note, remark.report, "")
    :repeat => reported(id, :repeat, remark.report, "Not counted again")
    :struck(strike) => Event { ..reported(id, :struck, remark.report, ""), strike }
  }
}

// ## Putting them in words

pub fn entries(db: State, user: User, events: [Event], time_of: fn(Moment) -> Text) -> List<Entry> {
  calendar = Calendar(db.settings(user))
  var lines = List<Entry>()
  for index, event in events {
    lines.push(Entry {
      position: index,
      id: event.id,
      tag: db.workaround(user, event.id).details.tag,
      time: time_of(event.at),
      kind: event.kind,
      title: event.kind.title,
      who: account.name_of(db, event.user_id),
      note: event.note,
      warning: if event.is_warning() { "Abnormal" } else { none },
      aside: aside_of(db, calendar, event),
      minutes: event.minutes,
      serial: event.serial,
    })
  }

  lines
}

// A line is shown under the time that it happened, so this says if it was logged or struck later.
fn aside_of(db: State, calendar: Calendar, event: Event) -> Text {
  var aside = copy event.aside
  if event.strike is some(strike) {
    aside.add("By {account.name_of(db, strike.user_id)}")
    if strike.at != event.at { aside.add(" on {calendar.stamp(strike.at)}") }
  }

  delay = (event.logged_at - event.at) / 1m
  if delay > 0 { aside.add(", logged {wording.wait(delay)} afterward") }
  aside
}

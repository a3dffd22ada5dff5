// One shift's report: what it cost, what happened in it, and what it left for the next.
import fields
import time { Date }
import server/backend { Now, User }
import ./journal { Entry }
import ./schedule
import ./shifts { Present, Shift }
import ./state { State }
import ./workload

pub type Burden = workload.Burden

// Which shift to open.
pub data ShiftLink { day: Date, number: Int }

// `minutes_left` counts from the end of the shift, or from now if it's still on.
pub data Carried {
  key id: Int,
  tag: Text,
  task: Text,
  last_done: Text,
  due_at: Text,
  minutes_left: Int,
}

pub Carried is fields.Fields

// A column of the chart, in minutes.
pub data ShiftTotal { link: ShiftLink, name: Text, day: Text, done: Int, to_come: Int }

const shifts_charted = 14

// `later` is none for the shift that's on now.
pub data Handover {
  name: Text,
  hours: Text,
  shown: ShiftLink,
  earlier: ShiftLink,
  later: ShiftLink?,
  burden: Burden,
  late_count: Int,
  abnormal_count: Int,
  carried: List<Carried>,
  log: List<Entry>,
  trend: List<ShiftTotal>,
}

// With no day, or one that's still to come, this gives the shift that's on now.
export query report(user: User, db: State, now: Now, day: Date?, number: Int) -> Handover {
  spec asked_at = Present(db.settings(user), now)
  spec back = if day is some(asked) { asked_at.shifts_since(asked, number) } else { 0 }
  spec shown = asked_at.calendar.step(asked_at.shift, -back)
  claim if succeeds {
    (result.shown.day, result.shown.number) == (shown.day, shown.number)
      and result.burden.is_true_of(db, now.round_down(1m), workload.period_of(shown))
  }

  present = Present(db.settings(user), now)
  calendar = present.calendar
  shifts_ago = if day is some(asked) { present.shifts_since(asked, number) } else { 0 }
  shift = calendar.step(present.shift, -shifts_ago)
  events = journal.between(db, user, shift.starts, shift.ends)
  Handover {
    name: shift.name,
    hours: calendar.hours(shift),
    shown: link_to(shift),
    earlier: link_to(calendar.step(shift, -1)),
    later: if shifts_ago > 0 { link_to(calendar.step(shift, 1)) } else { none },
    burden: workload.between(db, user, present, shift.starts, shift.ends).on(shift),
    late_count: events.count(event => event.is_late),
    abnormal_count: events.count(event => event.is_warning()),
    carried: carried_over(db, user, present, shift),
    log: journal.entries(db, user, events, at => calendar.clock(at)),
    trend: trend(db, user, present, shifts_ago),
  }
}

fn link_to(shift: Shift) -> ShiftLink { ShiftLink { day: shift.day, number: shift.number } }

// The chart goes back a page at a time, so that it stays still while someone moves along it.
fn trend(db: State, user: User, present: Present, shifts_ago: Int) -> List<ShiftTotal> {
  calendar = present.calendar
  last = calendar.step(present.shift, -(shifts_ago - shifts_ago % shifts_charted))
  first = calendar.step(last, 1 - shifts_charted)
  work = workload.between(db, user, present, first.starts, last.ends)
  List.filled_by(shifts_charted, index => {
    shift = calendar.step(first, index)
    burden = work.on(shift)
    ShiftTotal {
      link: link_to(shift),
      name: shift.name,
      day: calendar.short_date(shift.starts),
      done: burden.done.minutes,
      to_come: burden.to_come.minutes,
    }
  })
}

// Each workaround's clock as it stood when the shift ended, whatever has happened since.
fn carried_over(db: State, user: User, present: Present, shift: Shift) -> List<Carried> {
  as_of = min(shift.ends, present.now)
  var carried = List<Carried>()
  for (id, workaround) in db.all_workarounds(user) {
    if not workaround.was_in_force_before(shift.ends) { continue }
    last_done = db.last_done_before(user, id, shift.ends)
    due_at =
      schedule.next_due(workaround.recorded.at, workaround.timing_before(shift.ends), last_done)
    carried.push(Carried {
      id,
      tag: workaround.details.tag,
      task: workaround.details.task,
      last_done: last_done.map(at => present.calendar.near(at, as_of)) else "Not yet",
      due_at: present.calendar.near(due_at, as_of),
      minutes_left: (due_at - as_of) / 1m,
    })
  }

  carried.sorted_by(row => row.minutes_left)
}

// The shift list: what's due next, whichever shift that falls in.
import server/backend { Now, User }
import ./account
import ./journal { Entry }
import ./rows { Check, Workaround }
import ./schedule
import ./shifts { Present }
import ./state { Progress, State }
import ./timeline
import ./workload

pub type Urgency = schedule.Urgency
pub type Burden = workload.Burden
pub type Axis = timeline.Axis
pub type Mark = timeline.Mark

pub data LastCheck { number: Int, done_by: Text, done_at: Text, note: Text, is_abnormal: Bool }

// `number` is what to log this check as. `minutes_left` is negative once it's overdue.
pub data Due {
  key id: Int,
  number: Int,
  tag: Text,
  task: Text,
  location: Text,
  timing: Text,
  due_at: Text,
  minutes_left: Int,
  urgency: Urgency,
  is_after_handover: Bool,
  last: LastCheck?,
  marks: List<Mark>,
}

// `checks` are in the order that they fall due.
pub data Board {
  station_name: Text,
  has_zone: Bool,
  shift_name: Text,
  shift_hours: Text,
  clock: Text,
  zone_name: Text,
  this_shift: Burden,
  next_shift: Burden,
  crew: Int,
  axis: Axis,
  findings: List<Entry>,
  checks: List<Due>,
}

export query current(user: User, db: State, now: Now) -> Board {
  spec minute = now.round_down(1m)
  spec on_now = Present(db.settings(user), now).shift
  spec on_next = Present(db.settings(user), now).calendar.step(on_now, 1)

  // That one shift follows another is left to shifts.tests.
  claim if succeeds and on_now.starts <= on_next.starts and on_now.ends <= on_next.ends {
    result.this_shift.is_true_of(db, minute, workload.period_of(on_now))
      and result.next_shift.is_true_of(db, minute, workload.period_of(on_next))
  }

  station = db.settings(user)
  present = Present(station, now)
  next_shift = present.calendar.step(present.shift, 1)
  work = workload.between(db, user, present, present.shift.starts, next_shift.ends)
  checks = db.workarounds_in_force(user).map(((id, workaround)) => {
    next_check(
      db,
      present,
      id,
      workaround,
      db.progress(user, id),
      timeline.marks(present, work, id),
    )
  })

  Board {
    station_name: station.name,
    has_zone: station.zone is not none,
    shift_name: present.shift.name,
    shift_hours: present.calendar.hours(present.shift),
    clock: present.calendar.clock(now),
    zone_name: present.calendar.zone_name(now),
    this_shift: work.on(present.shift),
    next_shift: work.on(next_shift),
    crew: station.crew,
    axis: timeline.axis(present),
    findings: recent_findings(db, user, present),
    checks: checks.sorted_by(check => check.minutes_left),
  }
}

fn recent_findings(db: State, user: User, present: Present) -> List<Entry> {
  last_shift = present.calendar.step(present.shift, -1)
  events = journal.between(db, user, last_shift.starts, present.shift.ends)
  journal.entries(db, user, events.filter(event => event.is_warning()), at => present.near(at))
}

fn next_check(
  db: State,
  present: Present,
  id: Int,
  workaround: Workaround,
  progress: Progress,
  take marks: List<Mark>,
) -> Due {
  details = workaround.details
  last_done = progress.last?.report.done_at
  Due {
    id,
    number: progress.next_number,
    tag: details.tag,
    task: details.task,
    location: details.location,
    timing: details.timing.summary(),
    due_at: present.near(progress.next_due),
    minutes_left: present.minutes_until(progress.next_due),
    urgency: schedule.urgency(details.timing, last_done, progress.next_due, present.now),
    is_after_handover: progress.next_due >= present.shift.ends,
    last: progress.last.map(check => last_check(db, present, check)),
    marks,
  }
}

fn last_check(db: State, present: Present, check: Check) -> LastCheck {
  report = check.report
  LastCheck {
    number: check.number,
    done_by: account.name_of(db, report.logged.user_id),
    done_at: present.near(report.done_at),
    note: report.finding.note,
    is_abnormal: report.finding.is_abnormal,
  }
}

// The shift list: what's due next, whichever shift that falls in.
import json { Json }
import server/backend { Now, User }
import ../share/timing { longest_delay }
import ./account
import ./journal { Entry }
import ./plans { Planned }
import ./rows { Check, Workaround }
import ./schedule
import ./shifts { Present }
import ./state { Progress, State }
import ./timeline
import ./workload { Workload }

pub type MinutesAgo = rows.MinutesAgo
pub type Urgency = schedule.Urgency
pub type Burden = workload.Burden
pub type Axis = timeline.Axis
pub type Mark = timeline.Mark

pub data LastCheck { number: Int, done_by: Text, done_at: Text, note: Text, is_abnormal: Bool }

// `number` is what to log this check as. `minutes_left` is negative once it's overdue.
pub data Due {
  key id: Int,
  number: Int,
  tag: Text,
  task: Text,
  location: Text,
  timing: Text,
  due_at: Text,
  minutes_left: Int,
  urgency: Urgency,
  is_after_handover: Bool,
  last: LastCheck?,
  planned: Planned?,
  marks: List<Mark>,
}

// `checks` are in the order that they fall due.
pub data Board {
  station_name: Text,
  has_zone: Bool,
  shift_name: Text,
  shift_hours: Text,
  clock: Text,
  zone_name: Text,
  this_shift: Burden,
  next_shift: Burden,
  crew: Int,
  axis: Axis,
  findings: List<Entry>,
  checks: List<Due>,
}

export query current(user: User, db: State, now: Now) -> Board {
  spec minute = now.round_down(1m)
  spec on_now = Present(db.settings(user), now).shift
  spec on_next = Present(db.settings(user), now).calendar.step(on_now, 1)

  // That one shift follows another is left to shifts.tests.
  claim if succeeds and on_now.starts <= on_next.starts and on_now.ends <= on_next.ends {
    result.this_shift.is_true_of(db, minute, workload.period_of(on_now))
      and result.next_shift.is_true_of(db, minute, workload.period_of(on_next))
  }

  claim if succeeds { is_what_falls_due(result.checks, db, minute) }

  station = db.settings(user)
  present = Present(station, now)
  next_shift = present.calendar.step(present.shift, 1)
  work = workload.between(db, user, present, present.shift.starts, next_shift.ends)
  Board {
    station_name: station.name,
    has_zone: station.zone is not none,
    shift_name: present.shift.name,
    shift_hours: present.calendar.hours(present.shift),
    clock: present.calendar.clock(now),
    zone_name: present.calendar.zone_name(now),
    this_shift: work.on(present.shift),
    next_shift: work.on(next_shift),
    crew: station.crew,
    axis: timeline.axis(present),
    findings: recent_findings(db, user, present),
    checks: next_checks(db, user, present, work),
  }
}

// Each workaround that's in force is listed once, the soonest first, by a clock that doesn't depend
// on the shifts.
spec fn is_what_falls_due(items: [Due], db: State, now: Moment) -> Bool {
  is_permutation(items.map(item => item.id), db.saved_in_force().map(row => row.0))
    and (every item in items { item.is_true_of(db, now) })
    and (every i in 1..items.size { items[i - 1].minutes_left <= items[i].minutes_left })
}

spec fn Due.is_true_of(self, db: State, now: Moment) -> Bool {
  workaround = db.saved_workaround(@id) else return false
  due = db.due_time(@id, workaround)
  (@tag, @task, @location)
      == (workaround.details.tag, workaround.details.task, workaround.details.location)
    and @minutes_left == (due - now) / 1m
    and (@urgency is :overdue) == (now > due)
    and @number == db.listed_number(@id)
}

// These go by when they were logged, so that the next crew is also warned of one that came in late.
fn recent_findings(db: State, user: User, present: Present) -> List<Entry> {
  since = present.calendar.step(present.shift, -1).starts
  warnings = journal.between(db, user, since - 1m * longest_delay, present.shift.ends)
    .filter(event => event.is_warning() and event.logged_at >= since)
  newest_first = warnings.sorted_by(event => present.now - event.logged_at)
  journal.entries(db, user, newest_first, at => present.near(at))
}

fn next_checks(db: State, user: User, present: Present, work: Workload) -> List<Due> {
  claim if succeeds { is_what_falls_due(result, db, present.now) }

  in_force = db.workarounds_in_force(user)
  var items = List<Due>()
  for index, (id, workaround) in in_force {
    invariant items.map(item => item.id) == in_force[..index].map(row => row.0)
    invariant every item in items { item.is_true_of(db, present.now) }

    marks = timeline.marks(present, work, id)
    planned = plans.planned(present, db.planning(user, workaround.details.work_order).plan)
    items.push(next_check(db, present, id, workaround, db.progress(user, id), planned, marks))
  }

  spec unsorted = items
  soonest_first = items.sorted_by(item => item.minutes_left)
  proof permutation_map(soonest_first, unsorted, item => item.id)
  soonest_first
}

fn next_check(
  db: State,
  present: Present,
  id: Int,
  workaround: Workaround,
  progress: Progress,
  take planned: Planned?,
  take marks: List<Mark>,
) -> Due {
  details = workaround.details
  last_done = progress.last?.report.done_at
  Due {
    id,
    number: progress.next_number,
    tag: details.tag,
    task: details.task,
    location: details.location,
    timing: details.timing.summary(),
    due_at: present.near(progress.next_due),
    minutes_left: present.minutes_until(progress.next_due),
    urgency: schedule.urgency(details.timing, last_done, progress.next_due, present.now),
    is_after_handover: progress.next_due >= present.shift.ends,
    last: progress.last.map(check => last_check(db, present, check)),
    planned,
    marks,
  }
}

fn last_check(db: State, present: Present, check: Check) -> LastCheck {
  report = check.report
  LastCheck {
    number: check.number,
    done_by: account.name_of(db, report.logged.user_id),
    done_at: present.near(report.done_at),
    note: report.finding.note,
    is_abnormal: report.finding.is_abnormal,
  }
}

// What would become of an entry if it were logged now.
pub type Outlook = moves_clock | out_of_order | repeat(of: LastCheck) | before_recording

// That case keeps the name that it's sent by, so that a page which is still open can read it.
pub Outlook is Json { before_recording as "too_old" }

// The dialog's warnings come from this, so that they follow the same rule as the entry will.
export query outlook(
  user: User,
  db: State,
  now: Now,
  id: Int,
  number: Int,
  minutes_ago: MinutesAgo,
) -> Outlook {
  present = Present(db.settings(user), now)
  done_at = present.now - 1m * minutes_ago
  if done_at < db.workaround(user, id).recorded.at { return :before_recording }
  if db.check_repeated(user, id, number, done_at) is some(check) {
    return :repeat(last_check(db, present, check))
  }

  last = db.progress(user, id).last else return :moves_clock
  if done_at < last.report.done_at { :out_of_order } else { :moves_clock }
}

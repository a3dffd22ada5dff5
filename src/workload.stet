// Gathers the checks that have been done and those that are expected, for burden.stet to add up.
import server/backend { User }
import ./burden { Available, Job, Load, Period }
import ./rows { Workaround }
import ./shifts { Present, Shift }
import ./state { State }

// `percent` is the share of the whole crew's time.
pub data Burden { done: Load, to_come: Load, minutes: Int, percent: Int }

pub data Workload { done: List<Job>, expected: List<Job>, crew: Int }

pub fn between(db: State, user: User, present: Present, from: Moment, until: Moment) -> Workload {
  claim succeeds and every period: Period {
    if from <= period.from and period.until <= until { result.has_all_of(db, present.now, period) }
  }

  checks = db.checks_done(user, from, until)
  done = checks.map(((key, check)) => {
    Job { id: key.0, at: check.report.done_at, minutes: check.minutes }
  })

  in_force = db.workarounds_in_force(user)
  var expected = List<Job>()
  for index, (id, workaround) in in_force {
    invariant every period: Period {
      if period.until <= until {
        burden.count_in(expected, period)
            == checks_to_come(db, in_force[..index], present.now, period)
          and burden.minutes_in(expected, period)
            == minutes_to_come(db, in_force[..index], present.now, period)
      }
    }

    due_at = db.progress(user, id).next_due
    expected.append(burden.forecast(id, workaround.details.timing, due_at, present.now, until))
  }

  Workload { done, expected, crew: db.settings(user).crew }
}

pub fn Workload.on(self, shift: Shift) -> Burden {
  spec period = period_of(shift)
  claim result.done.checks == burden.count_in(@done, period)
  claim result.done.minutes == burden.minutes_in(@done, period)
  claim result.to_come.checks == burden.count_in(@expected, period)
  claim result.to_come.minutes == burden.minutes_in(@expected, period)
  claim result.minutes == result.done.minutes + result.to_come.minutes

  done = burden.load(@done, shift.starts, shift.ends)
  to_come = burden.load(@expected, shift.starts, shift.ends)
  minutes = done.minutes + to_come.minutes

  // A zone's clocks can jump past a whole shift, which then has no time and no checks.
  percent = Available.of(@crew * shift.minutes()).map(time => burden.percent_of(minutes, time))
  Burden { done, to_come, minutes, percent: percent else 0 }
}

// ## What a burden has to be, going by the saved rows

pub spec fn period_of(shift: Shift) -> Period { Period { from: shift.starts, until: shift.ends } }

pub spec fn Burden.is_true_of(self, db: State, now: Moment, period: Period) -> Bool {
  @done.checks == checks_done(db, period)
    and @done.minutes == minutes_done(db, period)
    and @to_come.checks == checks_to_come(db, db.saved_in_force(), now, period)
    and @to_come.minutes == minutes_to_come(db, db.saved_in_force(), now, period)
    and @minutes == @done.minutes + @to_come.minutes
}

pub spec fn Workload.has_all_of(self, db: State, now: Moment, period: Period) -> Bool {
  burden.count_in(@done, period) == checks_done(db, period)
    and burden.minutes_in(@done, period) == minutes_done(db, period)
    and burden.count_in(@expected, period) == checks_to_come(db, db.saved_in_force(), now, period)
    and burden.minutes_in(@expected, period)
      == minutes_to_come(db, db.saved_in_force(), now, period)
}

spec fn checks_done(db: State, period: Period) -> Int {
  db.saved_checks().count(row => period.has(row.1.report.done_at))
}

spec fn minutes_done(db: State, period: Period) -> Int {
  db.saved_checks().sum(row => if period.has(row.1.report.done_at) { row.1.minutes } else { 0 })
}

spec fn checks_to_come(
  db: State,
  in_force: [(Int, Workaround)],
  now: Moment,
  period: Period,
) -> Int {
  in_force.sum(
    row => burden.times_due(max(db.due_time(row.0, row.1), now), row.1.details.timing, period)
  )
}

spec fn minutes_to_come(
  db: State,
  in_force: [(Int, Workaround)],
  now: Moment,
  period: Period,
) -> Int {
  in_force.sum(
    row => burden.minutes_due(max(db.due_time(row.0, row.1), now), row.1.details.timing, period)
  )
}

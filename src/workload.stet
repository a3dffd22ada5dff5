// Gathers the checks that have been done and those that are expected, for burden.stet to add up.
import server/backend { User }
import ./burden { Job, Load }
import ./shifts { Present, Shift }
import ./state { State }

// `percent` is the share of the whole crew's time.
pub data Burden { done: Load, to_come: Load, minutes: Int, percent: Int }

pub data Workload { done: List<Job>, expected: List<Job>, crew: Int }

pub fn between(db: State, user: User, present: Present, from: Moment, until: Moment) -> Workload {
  done = db.checks_done(user, from, until).map(((key, check)) => {
    Job { id: key.0, at: check.report.done_at, minutes: check.minutes }
  })

  expected = db.workarounds_in_force(user).flat_map(((id, workaround)) => {
    due_at = db.progress(user, id).next_due
    burden.forecast(id, workaround.details.timing, due_at, present.now, until)
  })

  Workload { done, expected, crew: db.settings(user).crew }
}

pub fn Workload.on(self, shift: Shift) -> Burden {
  done = burden.load(@done, shift.starts, shift.ends)
  to_come = burden.load(@expected, shift.starts, shift.ends)
  minutes = done.minutes + to_come.minutes
  Burden { done, to_come, minutes, percent: burden.percent_of(minutes, @crew * shift.minutes()) }
}

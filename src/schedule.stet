// A workaround's clock. Nothing here knows about shifts, so a shift change can't reset it.
import ../share/timing { Timing }

// Until somebody has done the check, it's due from the time that the workaround was recorded.
pub fn next_due(recorded_at: Moment, timing: Timing, last_done: Moment?) -> Moment {
  claim if last_done is some(done) {
    result == done + 1m * (timing.every * timing.unit.length)
  } else {
    result == recorded_at
  }

  done = last_done else return recorded_at
  done + timing.interval()
}

// Two operators can do the same check, and the list may have moved on by the time that the second
// is back to log it. So a check that's done this soon after the last is taken for the same one.
fn repeat_window(timing: Timing) -> Duration { min(30m, timing.interval() / 2) }

pub fn is_repeat(timing: Timing, last_done: Moment, done_at: Moment) -> Bool {
  // The clock never goes backwards, and a check that's done when it's due always counts.
  claim if done_at <= last_done { result }
  claim if done_at - last_done >= timing.interval() { not result }

  done_at - last_done < repeat_window(timing)
}

// A check is `due` from a quarter of an hour before its time, so that there's time to walk there.
// While it's `just_done`, logging it again would be a repeat.
pub type Urgency = overdue | due | later | just_done

pub fn urgency(timing: Timing, last_done: Moment?, due_at: Moment, now: Moment) -> Urgency {
  claim (result is :overdue) == (now > due_at)

  if now > due_at { return :overdue }
  if last_done is some(done) and is_repeat(timing, done, now) { return :just_done }
  if due_at - now <= 15m { :due } else { :later }
}

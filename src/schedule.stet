// A workaround's clock. Nothing here knows about shifts, so a shift change can't reset it.
import ../share/timing { Timing }

// Until somebody has done the check, it's due from the time that the workaround was recorded.
pub fn next_due(recorded_at: Moment, timing: Timing, last_done: Moment?) -> Moment {
  claim if last_done is some(done) {
    result == done + 1m * (timing.every * timing.unit.length)
  } else {
    result == recorded_at
  }

  done = last_done else return recorded_at
  done + timing.interval()
}

// Two operators can do the same check, and the list may have moved on by the time that the second
// is back to log it. So a check that's done this soon after the last is taken for the same one.
fn repeat_window(timing: Timing) -> Duration { min(30m, timing.interval() / 2) }

pub fn is_repeat(timing: Timing, last_done: Moment, done_at: Moment) -> Bool {
  // The clock never goes backwards, and a check that's done when it's due always counts.
  claim if done_at <= last_done { result }
  claim if done_at - last_done >= timing.interval() { not result }

  done_at - last_done < repeat_window(timing)
}

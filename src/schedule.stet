// A workaround's clock. Nothing here knows about shifts, so a shift change can't reset it.
import ../share/timing { Timing }

// Until somebody has done the check, it's due from the time that the workaround was recorded.
pub fn next_due(recorded_at: Moment, timing: Timing, last_done: Moment?) -> Moment {
  claim if last_done is some(done) {
    result == done + 1m * (timing.every * timing.unit.length)
  } else {
    result == recorded_at
  }

  done = last_done else return recorded_at
  done + timing.interval()
}

// Two operators can do the same check, so an entry from close to one that counts, on either side,
// is taken for the same one. That reaches further if the check `is_news`, having been logged since
// this operator opened the item, because both of them were answering it.
pub fn is_repeat(interval: Duration, counted_at: Moment, done_at: Moment, is_news: Bool) -> Bool {
  gap = (done_at - counted_at).abs()
  if is_news { gap < interval } else { gap * 2 < interval }
}

// A check is `due` from a quarter of an hour before its time, so that there's time to walk there.
// While it's `just_done`, doing it again would be a repeat.
pub type Urgency = overdue | due | later | just_done

pub fn urgency(timing: Timing, last_done: Moment?, due_at: Moment, now: Moment) -> Urgency {
  claim (result is :overdue) == (now > due_at)

  if now > due_at { return :overdue }
  if last_done is some(done) and is_repeat(timing.interval(), done, now, is_news: false) {
    return :just_done
  }

  if due_at - now <= 15m { :due } else { :later }
}

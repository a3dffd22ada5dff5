// What several checks cost together, and so what one repair that ends them all would free. Their
// intervals differ, so the sum is a fraction that can outgrow an Int. It's only rounded to be
// shown.
import big { Integer }
import ./timing { Timing }

// On average, `minutes` of work in every `span` minutes.
pub type Saving { minutes: Integer, span: Integer }
  claim @minutes.value() >= 0 and @span.value() > 0

pub fn Saving.of(timings: [Timing]) -> Saving {
  claim result.is_sum_of(timings)

  var sum = Saving { minutes: Integer.from_int(0), span: Integer.from_int(1) }
  for timing in timings { sum.add(timing.minutes, timing.interval_minutes()) }
  sum
}

// The span only grows for an interval that doesn't go into it yet, so a long list stays quick.
fn Saving.add(edit self, minutes: Int, interval: Int) {
  require minutes > 0 and interval > 0

  times = divided(@span, Integer.from_int(interval))
  if times.remainder.is_zero() {
    @minutes = @minutes.add(times.quotient.mul_int(minutes))
  } else {
    @minutes = @minutes.mul_int(interval).add(@span.mul_int(minutes))
    @span = @span.mul_int(interval)
  }
}

pub fn Saving.is_more_than(self, other: Saving) -> Bool {
  @minutes.mul(other.span).compare(other.minutes.mul(@span)) > 0
}

// It's rounded down.
pub fn Saving.seconds_a_week(self) -> Int {
  claim result == @minutes.value() * (7 * 24 * 60 * 60) / @span.value()

  seconds = divided(@minutes.mul_int(timing.seconds_in_a_week), @span).quotient
  seconds.to_int() else panic("each check takes less than a week in every week")
}

// How many whole days it takes to free this many hours. There has to be a check to free them from.
pub fn Saving.days_to_free(self, hours: Int) -> Int {
  claim result * @minutes.value() * 24 >= hours * @span.value()
  claim (result - 1) * @minutes.value() * 24 < hours * @span.value()

  days = divided(@span.mul_int(hours), @minutes.mul_int(24))
  whole = days.quotient.to_int() else panic("a check is done at least once in 999 days")
  if days.remainder.is_zero() { whole } else { whole + 1 }
}

fn divided(number: Integer, divisor: Integer) -> big.Division {
  number.div_rem_floor(divisor) else panic("nothing here is divided by zero")
}

// ## The terms for claims

// The sum of each check's minutes over its interval, as a numerator and a denominator.
spec fn fraction(timings: [Timing]) -> (Int, Int) {
  claim result.0 >= timings.size and result.1 > 0

  last = timings.last() else return (0, 1)
  (minutes, span) = fraction(timings[..timings.size - 1])
  interval = last.every * last.unit.length
  (minutes * interval + last.minutes * span, span * interval)
}

pub spec fn Saving.is_sum_of(self, timings: [Timing]) -> Bool {
  @minutes.value() * fraction(timings).1 == fraction(timings).0 * @span.value()
}

pub spec fn frees_at_least(a: [Timing], b: [Timing]) -> Bool {
  fraction(a).0 * fraction(b).1 >= fraction(b).0 * fraction(a).1
}

// In seconds, rounded down.
pub spec fn weekly_cost(timings: [Timing]) -> Int {
  fraction(timings).0 * (7 * 24 * 60 * 60) / fraction(timings).1
}

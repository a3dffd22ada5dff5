// What several checks cost together, and so what one repair that ends them all would free. Their
// intervals differ, so they're added up over a cycle that every interval goes into. That's exact,
// and is only rounded to be shown.
import big { Integer }
import ./timing { Timing, Unit }

// In minutes. It has over 400 digits.
const cycle: Integer = shortest_cycle()

fn shortest_cycle() -> Integer {
  var days = Integer.from_int(1)
  for count in 2..=999 {
    next = Integer.from_int(count)
    days = days.mul(divided(next, days.magnitude.gcd(next.magnitude).to_integer()).quotient)
  }

  days.mul_int(Unit.days.length)
}

// The minutes of work in one cycle.
pub type Saving { minutes: Integer }

pub fn Saving.of(timings: [Timing]) -> Saving {
  claim result.is_sum_of(timings)
  claim every timing in timings { cycle.value() % (timing.every * timing.unit.length) == 0 }

  var minutes = Integer.from_int(0)
  for done, timing in timings {
    invariant minutes.value() == minutes_in_a_cycle(timings[..done])
    invariant every earlier in timings[..done] {
      cycle.value() % (earlier.every * earlier.unit.length) == 0
    }

    times = divided(cycle, Integer.from_int(timing.interval_minutes()))
    if not times.remainder.is_zero() { panic("every interval goes into the cycle") }
    minutes = minutes.add(times.quotient.mul_int(timing.minutes))
  }

  Saving { minutes }
}

pub fn Saving.is_more_than(self, other: Saving) -> Bool { @minutes.compare(other.minutes) > 0 }

// It's rounded down.
pub fn Saving.seconds_a_week(self) -> Int {
  claim result == @weekly_cost()

  seconds = divided(@minutes.mul_int(timing.seconds_in_a_week), cycle).quotient
  seconds.to_int() else panic("each check takes less than a week in every week")
}

// How many whole days it takes to free this many hours. There has to be a check to free them from.
pub fn Saving.days_to_free(self, hours: Int) -> Int {
  claim result * @minutes.value() * 24 >= hours * cycle.value()
  claim (result - 1) * @minutes.value() * 24 < hours * cycle.value()

  days = divided(cycle.mul_int(hours), @minutes.mul_int(24))
  whole = days.quotient.to_int() else panic("a check is done at least once in 999 days")
  if days.remainder.is_zero() { whole } else { whole + 1 }
}

fn divided(number: Integer, divisor: Integer) -> big.Division {
  require divisor.sign() > 0
  claim result.quotient.value() == number.value().floor_div(divisor.value())
  claim result.remainder.value() == number.value().floor_mod(divisor.value())

  number.div_rem_floor(divisor) else panic("the divisor isn't zero")
}

// ## The terms for claims

spec fn minutes_in_a_cycle(timings: [Timing]) -> Int {
  timings.sum(timing => timing.minutes * cycle.value().floor_div(timing.every * timing.unit.length))
}

// In seconds, rounded down.
spec fn in_a_week(minutes: Int) -> Int { (minutes * (7 * 24 * 60 * 60)).floor_div(cycle.value()) }

pub spec fn Saving.is_sum_of(self, timings: [Timing]) -> Bool {
  @minutes.value() == minutes_in_a_cycle(timings)
}

pub spec fn Saving.weekly_cost(self) -> Int { in_a_week(@minutes.value()) }
pub spec fn weekly_cost(timings: [Timing]) -> Int { in_a_week(minutes_in_a_cycle(timings)) }

pub spec fn frees_at_least(a: [Timing], b: [Timing]) -> Bool {
  minutes_in_a_cycle(a) >= minutes_in_a_cycle(b)
}

pub proof fn rounding_keeps_order(a: [Timing], b: [Timing]) {
  claim if frees_at_least(a, b) { weekly_cost(a) >= weekly_cost(b) }
}

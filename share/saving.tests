import ./timing { Unit }

fn minutes_in(every: Int, minutes: Int = 1, unit: Unit = :minutes) -> Timing {
  Timing { every, unit, minutes }
}

test "a sum is rounded once, and not for each check" {
  (thirds, whole) = (Saving.of([minutes_in(11); 3]), Saving.of([minutes_in(11, minutes: 3)]))
  expect (thirds.seconds_a_week(), whole.seconds_a_week()) == (164_945, 164_945)
  expect not thirds.is_more_than(whole) and not whole.is_more_than(thirds)
  expect Saving.of([]).seconds_a_week() == 0
}

test "one check alone costs what its timing says" (one: Timing) {
  expect Saving.of([one]).seconds_a_week() == one.seconds_a_week()
}

test "the order of the checks makes no difference, and one more always does" (
  timings: List<Timing>,
  extra: Timing,
) {
  (forward, backward) = (Saving.of(timings), Saving.of(timings.reversed()))
  expect not forward.is_more_than(backward) and not backward.is_more_than(forward)
  expect Saving.of(timings + [extra]).is_more_than(backward)
}

// 1/2 + 1/3 + … + 1/999 is 6.48447086055…, and its denominator has over 400 digits.
test "sums with every interval are told apart by far less than a second a week" {
  var shared = List<Timing>()
  for every in 2..=999 { shared.push(minutes_in(every)) }
  expect Saving.of(shared).seconds_a_week() == 3_921_807

  more = Saving.of(shared + [minutes_in(998, unit: :days)])
  less = Saving.of(shared + [minutes_in(999, unit: :days)])
  expect more.seconds_a_week() == less.seconds_a_week()
  expect more.is_more_than(less) and not less.is_more_than(more)
}

test "the days to free some hours are rounded up from the exact sum" {
  thirds = Saving.of([minutes_in(11); 3])
  expect [1, 71, 72, 73].map(hours => thirds.days_to_free(hours)) == [1, 11, 11, 12]

  // This one frees less than a second a week.
  expect Saving.of([minutes_in(999, unit: :days)]).days_to_free(9999) == 9999 * 60 * 999
}

test "every interval that can be saved goes into the cycle" {
  for unit in Unit.all {
    for every in 1..=999 {
      expect divided(cycle, Integer.from_int(every * unit.length)).remainder.is_zero()
    }
  }
}

fn minute(count: Int) -> Moment { Moment.epoch() + 1m * count }

const two_hourly = Timing { every: 2, unit: :hours, minutes: 5 }

expect next_due(minute(7), two_hourly, none) == minute(7)
expect next_due(minute(7), two_hourly, minute(50)) == minute(170)

test "a check is a repeat for 30 minutes, or half its interval if that's shorter" {
  expect is_repeat(two_hourly, minute(100), minute(129))
  expect not is_repeat(two_hourly, minute(100), minute(130))

  frequent = Timing { every: 20, unit: :minutes, minutes: 5 }
  expect is_repeat(frequent, minute(100), minute(109))
  expect not is_repeat(frequent, minute(100), minute(110))
}

test "a check is just done, then later, then due, then overdue" {
  stages = [29, 30, 104, 105, 120, 121].map(
    now => urgency(two_hourly, minute(0), minute(120), minute(now))
  )
  expect stages == [:just_done, :later, :later, :due, :due, :overdue]
}

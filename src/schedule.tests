import ./fixtures { minute }

const two_hourly = Timing { every: 2, unit: :hours, minutes: 5 }

expect next_due(minute(7), two_hourly, none) == minute(7)
expect next_due(minute(7), two_hourly, minute(50)) == minute(170)

test "an entry is a repeat within half an interval of a check, or a whole one if that's news" {
  (is_news, reach) = each((false, 22), (true, 44))
  repeats =
    List.filled_by(200, at => at).filter(at => is_repeat(45m, minute(100), minute(at), is_news))
  expect repeats == List.filled_by(2 * reach + 1, index => 100 - reach + index)
}

test "a check is just done, then later, then due, then overdue" {
  stages = [59, 60, 104, 105, 120, 121].map(
    now => urgency(two_hourly, minute(0), minute(120), minute(now))
  )
  expect stages == [:just_done, :later, :later, :due, :due, :overdue]
}

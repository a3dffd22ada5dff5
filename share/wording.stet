// Amounts of work and time, and lists, as the screens write them.

pub fn checks(count: Int) -> Text { count.with_noun("check", "checks") }

pub fn days(count: Int) -> Text {
  if count == 1 { "1 day" } else { "{count.with_commas()} days" }
}

pub fn listed(names: [Text]) -> Text {
  if names.size < 2 { return names.join("") }
  "{names[..names.size - 1].join(", ")} and {names[names.size - 1]}"
}

// Work is counted in hours however much there is, since "2 days" of it could mean 16 hours or 48.
pub fn minutes(count: Int) -> Text {
  (whole, rest) = (count / 60, count % 60)
  if whole == 0 { return "{rest} min" }
  if rest == 0 { hours(whole) } else { "{hours(whole)} {rest} min" }
}

pub fn hours(count: Int) -> Text { "{count.with_commas()} h" }

// To the nearest minute, but never so that some work reads as none.
pub fn seconds(count: Int) -> Text {
  if 0 < count < 30 { "under 1 min" } else { minutes((count + 30) / 60) }
}

// One shift's share of a week's work. Rounding it up first could add a minute.
pub fn per_shift(seconds_a_week: Int, shifts_a_week: Int) -> Text {
  seconds(max(seconds_a_week / shifts_a_week, min(seconds_a_week, 1)))
}

// A wait, which unlike work is given in whole days once it's long.
pub fn wait(count: Int) -> Text {
  if count < 2 * 1440 { minutes(count) } else { "{count / 1440} days" }
}

pub fn countdown(minutes_left: Int) -> Text {
  if minutes_left == 0 { return "now" }
  if minutes_left > 0 { "in {wait(minutes_left)}" } else { "{wait(-minutes_left)} overdue" }
}

expect [-1, 0, 2879, 2880].map(countdown) == ["1 min overdue", "now", "in 47 h 59 min", "in 2 days"]
expect [0, 59, 60, 135, 6000].map(minutes) == ["0 min", "59 min", "1 h", "2 h 15 min", "100 h"]
expect [0, 29, 30, 89, 90].map(seconds) == ["0 min", "under 1 min", "1 min", "1 min", "2 min"]
expect [0, 1, 1259, 1260].map(n => per_shift(n, 14)) == ["0 min", "under 1 min", "1 min", "2 min"]
expect (listed(["A"]), listed(["A", "B", "C"])) == ("A", "A, B and C")

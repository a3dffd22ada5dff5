// How often a check is due, and how long it takes.

// `length` is in minutes.
pub table Unit | length: Int | one: Str | several: Str {
  minutes      | 1           | "minute" | "minutes"
  hours        | 60          | "hour"   | "hours"
  days         | 1440        | "day"    | "days"
}

pub type Count = Int where 1 <= it <= 999, "Enter a whole number from 1 to 999."

// A check that took as long as its interval would leave no time between one and the next.
pub data Timing { every: Count, unit: Unit = :hours, minutes: Count }
  where minutes < every * unit.length, "A check has to take less time than its interval."

pub fn Timing.interval_minutes(self) -> Int { @every * @unit.length }
pub fn Timing.interval(self) -> Duration { 1m * @interval_minutes() }

// A check or an ending can be saved for this many minutes after it happened.
pub const longest_delay = 720

// The code of the refusal for an entry that has been held up past that.
pub const too_long_ago = "too_long_ago"

pub const seconds_in_a_week = 7 * 24 * 60 * 60

// What the check costs on average, and so what ending it would free. It's rounded down.
pub fn Timing.seconds_a_week(self) -> Int { @minutes * seconds_in_a_week / @interval_minutes() }

// For example, "every hour" or "every 30 minutes".
pub fn Timing.frequency(self) -> Text {
  if @every == 1 { "every {@unit.one}" } else { "every {@every} {@unit.several}" }
}

pub fn Timing.summary(self) -> Text { "{@minutes} min {@frequency()}" }

expect Timing { every: 1, unit: :hours, minutes: 5 }.summary() == "5 min every hour"
expect Timing { every: 2, unit: :days, minutes: 20 }.summary() == "20 min every 2 days"
expect Timing { every: 2, unit: :days, minutes: 20 }.interval_minutes() == 2880
expect Timing { every: 2, unit: :hours, minutes: 5 }.seconds_a_week() == 7 * 12 * 5 * 60

// The station's calendar: when each shift begins and ends, and what its clocks show. Shifts follow
// the wall clock, so one is an hour shorter or longer on the night that the clocks change.
import time { Date }
import tzdata
import zone { LocalTime, Zone }
import ./rows { Station }

// A shift belongs to the day on which that day's first shift began. `number` counts from 1.
pub data Shift { day: Date, number: Int, name: Text, starts: Moment, ends: Moment }

pub fn Shift.has(self, at: Moment) -> Bool { @starts <= at < @ends }
pub fn Shift.minutes(self) -> Int { (@ends - @starts) / 1m }

pub type Calendar { station: Station, zone: Zone }

pub fn Calendar.new(station: Station) -> Calendar {
  zone = tzdata.load(station.zone else "UTC") else panic("the zone was checked as it was saved")
  Calendar { station, zone }
}

// ## Shifts

// `number` may be past either end of the day, and then counts on into the days around it.
pub fn Calendar.shift(self, day: Date, number: Int) -> Shift {
  per_day = @station.pattern.per_day
  own_day = day.plus_days((number - 1).floor_div(per_day)) else panic(out_of_range)
  index = (number - 1).floor_mod(per_day)
  Shift {
    day: own_day,
    number: index + 1,
    name: if per_day == 2 { ["Day", "Night"][index] } else { ["Early", "Late", "Night"][index] },
    starts: @start_of(own_day, index),
    ends: @start_of(own_day, index + 1),
  }
}

// The shift that's `count` after this one, or before it if that's negative.
pub fn Calendar.step(self, from: Shift, count: Int) -> Shift {
  @shift(from.day, from.number + count)
}

pub fn Calendar.shift_at(self, at: Moment) -> Shift {
  // Yesterday's first shift has begun by now, whatever the time of day.
  var shift = @shift(@zone.to_local(at).date, 1 - @station.pattern.per_day)
  while shift.ends <= at { shift = @step(shift, 1) }
  shift
}

fn Calendar.start_of(self, day: Date, index: Int) -> Moment {
  first = LocalTime { date: day, time: @station.first_start }
  wall = first.plus(24h * index / @station.pattern.per_day) else panic(out_of_range)
  match @zone.to_moment(wall) {
    :unique(at) | :ambiguous(at, _) | :skipped(_, at) => at
  }
}

const out_of_range = "shifts are only asked for within a century of today"

// ## Times in words
// Everyone reads the station's own time, wherever they are and however their device is set.

pub fn Calendar.clock(self, at: Moment) -> Text { @zone.format("%H:%M", at) }
pub fn Calendar.stamp(self, at: Moment) -> Text { @zone.format("%-d %b %Y, %H:%M", at) }
pub fn Calendar.short_date(self, at: Moment) -> Text { @zone.format("%-d %b", at) }
pub fn Calendar.zone_name(self, at: Moment) -> Text { @zone.format("%Z", at) }

pub fn date_text(date: Date) -> Text { zone.format("%-d %b %Y", date.start_of_day()) }

// The time, with as much of the date as someone needs who is reading it at `now`.
pub fn Calendar.near(self, at: Moment, now: Moment) -> Text {
  days = time.days_between(@zone.to_local(now).date, @zone.to_local(at).date).abs()
  @zone.format(
    if days == 0 { "%H:%M" } else if days <= 3 { "%a %H:%M" } else { "%-d %b %H:%M" },
    at,
  )
}

// For example, "Mon 1 Mar, 06:00 to 18:00".
pub fn Calendar.hours(self, shift: Shift) -> Text {
  "{@zone.format("%a %-d %b, %H:%M", shift.starts)} to {@clock(shift.ends)}"
}

// ## The present

// The minute that a query is answered in, and the shift that's on then.
pub data Present { calendar: Calendar, now: Moment, shift: Shift }

pub fn Present.new(station: Station, now: Moment) -> Present {
  calendar = Calendar(station)
  Present { shift: calendar.shift_at(now), calendar, now: now.round_down(1m) }
}

pub fn Present.near(self, at: Moment) -> Text { @calendar.near(at, @now) }
pub fn Present.today(self) -> Date { @calendar.zone.to_local(@now).date }
pub fn Present.minutes_until(self, at: Moment) -> Int { (at - @now) / 1m }

// How many shifts ago this one was, which is 0 if it hasn't begun. A day that's centuries ago, as
// while a year is being typed, is taken for a more recent one.
pub fn Present.shifts_since(self, day: Date, number: Int) -> Int {
  per_day = @calendar.station.pattern.per_day
  count = time.days_between(day, @shift.day) * per_day + @shift.number - number.clamp(1, per_day)
  count.clamp(0, 100 * 366 * per_day)
}

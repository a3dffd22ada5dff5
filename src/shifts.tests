import time { TimeOfDay }
import ./fixtures { march }
import ./rows { Pattern }

fn calendar(zone: Str, pattern: Pattern, hour: Int) -> Calendar {
  first_start = TimeOfDay.of(hour, 0, 0) else panic("that isn't an hour")
  Calendar(Station { zone: Text(zone), pattern, first_start })
}

fn described(shift: Shift) -> (Text, Int, Moment, Moment) {
  (shift.name, Int(shift.day.day), shift.starts, shift.ends)
}

test "a shift begins on the dot, and the night belongs to the day before" {
  utc = calendar("UTC", :two, 6)
  expect described(utc.shift_at(march(2, "05:59")))
    == ("Night", 1, march(1, "18:00"), march(2, "06:00"))
  expect described(utc.shift_at(march(2, "06:00")))
    == ("Day", 2, march(2, "06:00"), march(2, "18:00"))
}

test "three shifts follow the station's own clock" {
  new_york = calendar("America/New_York", :three, 7)
  expect described(new_york.shift_at(march(2, "03:00")))
    == ("Late", 1, march(1, "20:00"), march(2, "04:00"))
  expect new_york.clock(march(2, "03:00")) == "22:00"
}

test "the night is an hour shorter when the clocks go forward" {
  expect calendar("Europe/London", :two, 6).shift_at(march(28, "02:00")).minutes() == 11 * 60
}

type Hour = Int where 0 <= it <= 11
type MinuteOfYear = Int where 0 <= it <= 366 * 1440

test "every moment is in one shift, which ends as the next begins" (
  pattern: Pattern,
  hour: Hour,
  minute: MinuteOfYear,
) {
  station =
    calendar(each("Europe/London", "Australia/Lord_Howe", "America/Santiago"), pattern, hour)
  for at in [march(1, "00:00") + 1m * minute, march(28, "01:00") + 1m * (minute % 120 - 60)] {
    shift = station.shift_at(at)
    expect shift.has(at)
    expect station.step(shift, 1).starts == shift.ends
    expect station.step(shift, -1).ends == shift.starts
    expect station.step(shift, 1).minutes() > 0
  }
}

type ShiftsAgo = Int where 0 <= it <= 1200

test "a link to an earlier shift opens that shift" (
  pattern: Pattern,
  hour: Hour,
  minute: MinuteOfYear,
  count: ShiftsAgo,
) {
  station = calendar(each("Europe/London", "America/Santiago"), pattern, hour)
  present = Present(station.station, march(1, "00:00") + 1m * minute)
  earlier = station.step(present.shift, -count)
  expect present.shifts_since(earlier.day, earlier.number) == count
  expect station.shift_at(earlier.starts) == earlier
}

test "a time has its day unless that's today" {
  (utc, now) = (calendar("UTC", :two, 6), march(1, "23:00"))
  expect utc.near(march(1, "00:10"), now) == "00:10"
  expect utc.near(march(2, "00:10"), now) == "Tue 00:10"
  expect utc.near(march(8, "00:10"), now) == "8 Mar 00:10"
}

import server/backend
import server/saved_state
import ./checks
import ./fixtures { gauge, march }
import ./roles { Role }
import ./shifts { Calendar }
import ./state
import ./workarounds

type Delay = Int where 0 <= it <= 720

fn minute(count: Int) -> Moment { march(1, "00:00") + 1m * count }

test "every report says how late it was logged, and a strike says when it was made" (
  first_delay: Delay,
  second_delay: Delay,
  strike_delay: Delay?,
) {
  (sue, rank) = (backend.fake_user("sue"), Role.supervisor.rank)
  var db = state.empty_state(), tx = saved_state.fake_tx("sue", minute(0), rank)
  id = workarounds.record(edit db, edit tx, gauge("LT-1", unit: :days))

  // Both answer the same daily item at minute 720, so the second is a repeat.
  tx = saved_state.fake_tx("sue", minute(720), rank)
  first = checks.log(sue, edit db, edit tx, id, 1, Finding { note: "First" }, first_delay)
  _ = checks.log(sue, edit db, edit tx, id, 1, Finding { note: "Second" }, second_delay)
  if strike_delay is some(delay) {
    tx = saved_state.fake_tx("sue", minute(720 + delay), rank)
    checks.strike(edit db, edit tx, id, first.serial)
  }

  calendar = Calendar(db.settings(sue))
  lines = entries(db, sue, of_workaround(db, sue, id), at => calendar.stamp(at))
  for (note, delay) in [("First", first_delay), ("Second", second_delay)] {
    line = lines.first_where(it => it.note == note) else panic("a report is missing")
    expect line.time == calendar.stamp(minute(720 - delay))
    expect line.aside.contains("logged {wording.wait(delay)} afterward") == (delay > 0)
    if note == "First" and strike_delay is some(later) {
      expect "{line.time} {line.aside}".contains(calendar.stamp(minute(720 + later)))
    }
  }
}

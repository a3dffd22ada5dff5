import calls { Edit }
import server/backend
import server/saved_state
import ./checks
import ./fixtures { gauge, minute }
import ./roles { Role }
import ./rows { Details, Finding }
import ./shifts { Calendar }
import ./state
import ./workarounds

type Delay = Int where 0 <= it <= 720

test "every report says how late it was logged, and a strike says when it was made" (
  first_delay: Delay,
  second_delay: Delay,
  strike_delay: Delay?,
) {
  (sue, rank) = (backend.fake_user("sue"), Role.supervisor.rank)
  var db = state.empty_state(), tx = saved_state.fake_tx("sue", minute(0), rank)
  id = workarounds.record(edit db, edit tx, gauge("LT-1", unit: :days))

  // Both answer the same daily item at minute 720, so the second is a repeat.
  tx = saved_state.fake_tx("sue", minute(720), rank)
  first = checks.log(sue, edit db, edit tx, id, 1, Finding { note: "First" }, first_delay)
  _ = checks.log(sue, edit db, edit tx, id, 1, Finding { note: "Second" }, second_delay)
  if strike_delay is some(delay) {
    tx = saved_state.fake_tx("sue", minute(720 + delay), rank)
    checks.strike(edit db, edit tx, id, first.serial)
  }

  calendar = Calendar(db.settings(sue))
  lines = entries(db, sue, of_workaround(db, sue, id), at => calendar.stamp(at))
  for (note, delay) in [("First", first_delay), ("Second", second_delay)] {
    line = lines.first_where(it => it.note == note) else panic("a report is missing")
    expect line.time == calendar.stamp(minute(720 - delay))
    expect line.aside.contains("logged {wording.wait(delay)} afterward") == (delay > 0)
    if note == "First" and strike_delay is some(later) {
      expect "{line.time} {line.aside}".contains(calendar.stamp(minute(720 + later)))
    }
  }
}

// Which fields have other words than they were recorded with, and whether the timing differs.
data Version { tag: Bool, defect: Bool, task: Bool, location: Bool, work_order: Bool, timing: Bool }

fn Version.details(self) -> Details {
  var details = gauge("LT-1", every: if @timing { 2 } else { 1 })
  if @tag { details.tag = "lt-1" }
  if @defect { details.defect = "It sticks" }
  if @task { details.task = "Read  the gauge at LT-1" }
  if @location { details.location = "Roof" }
  if @work_order { details.work_order = "WO-7" }
  details
}

fn words_in(details: Details) -> List<Text> {
  Details { tag, defect, task, location, work_order, timing: _ } = details
  all: List<Text> = [tag, defect, task, location, work_order]
  all.map(words => if words.is_empty() { Text("nothing") } else { "“{words}”" })
}

test "every change of words gets a line, with just what changed, and earlier lines stay" (
  versions: List<Version>,
) {
  (sue, rank) = (backend.fake_user("sue"), Role.supervisor.rank)
  var db = state.empty_state()
  var tx = saved_state.fake_tx("sam", minute(0), rank)
  var was = gauge("LT-1")
  id = workarounds.record(edit db, edit tx, was)
  db.names.put("sue", "Sue")
  for index, version in versions {
    (now, at, before) = (version.details(), minute(index + 1), copy db)
    tx = saved_state.fake_tx("sue", at, rank)
    _ = workarounds.revise(edit db, edit tx, id, Edit.of(was, now))
    saved_state.run_rules(before, db, edit tx)
    expect tx.broken_rule is none

    added = between(db, sue, at, at + 1m)
    expect of_workaround(db, sue, id) == added + of_workaround(before, sue, id)
    expect added.is_empty() == (now == was)
    lines = entries(db, sue, added, _ => "")
    expect lines.all(line => line.who == "Sue")
    said = lines.map(line => line.note).join(" ")
    for field, old_words in words_in(was) {
      new_words = words_in(now)[field]
      expect said.contains("from {old_words} to {new_words}") == (old_words != new_words)
    }

    was = now
  }
}

// These tests break each rule in `State.rules` on purpose. The mutations never do, so nothing else
// would notice if a rule were weakened or removed.
import ./fixtures { gauge }

fn minute(count: Int) -> Moment { Moment.epoch() + 1m * count }

fn hourly(tag: Str) -> Workaround {
  Workaround { details: gauge(tag), recorded: Signature { user_id: "sue", at: minute(0) } }
}

fn ended(tag: Str) -> Workaround {
  signed = Signature { user_id: "sue", at: minute(50) }
  Workaround { ..hourly(tag), ending: Ending { reason: :repaired, note: "", signed } }
}

// Workaround 1 is in force, and 2 has ended.
fn sample_state() -> State {
  var sample = State {}
  sample.workarounds.insert(1, hourly("LT-1"))
  sample.workarounds.insert(2, ended("LT-2"))
  sample
}

// Returns whether the rules let someone make this edit to the sample, at minute 100.
fn is_allowed(user_id: Str, role: Role, make_edit: fn(edit State)) -> Bool {
  before = sample_state()
  var after = copy before, tx = saved_state.fake_tx(user_id, minute(100), role.rank)
  make_edit(edit after)
  saved_state.run_rules(before, after, edit tx)
  tx.broken_rule is none
}

test "only a supervisor can set someone else's name" {
  expect is_allowed("ann", :operator, db => db.names.put("ann", "Ann"))
  expect not is_allowed("bo", :operator, db => db.names.put("ann", "Ann"))
  expect is_allowed("sue", :supervisor, db => db.names.put("ann", "Ann"))
}

test "only a supervisor can record, edit or end a workaround" {
  (role, id) = (each(Role.viewer, Role.operator, Role.supervisor), each(1, 3))
  row = each(hourly("LT-3"), ended("LT-1"))
  expect is_allowed("sue", role, db => db.workarounds.put(id, row)) == (role is :supervisor)
}

test "a workaround stays on record, and is final once it ends" {
  expect not is_allowed("sue", :supervisor, db => db.workarounds.remove(each(1, 2)))
  expect not is_allowed("sue", :supervisor, db => db.workarounds.put(2, hourly("LT-2")))
  later = Workaround { ..hourly("LT-1"), recorded: Signature { user_id: "sue", at: minute(90) } }
  expect not is_allowed("sue", :supervisor, db => db.workarounds.put(1, later))
}

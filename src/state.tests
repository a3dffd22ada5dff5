// These tests break each rule in `State.rules` on purpose. The mutations never do, so nothing else
// would notice if a rule were weakened or removed.
import ./fixtures { gauge, minute }

pub fn empty_state() -> State { State {} }

// Each edit is made at minute 100.
fn signed_by(user_id: Str, at: Int = 100) -> Signature { Signature { user_id, at: minute(at) } }

fn hourly(tag: Str, recorded: Signature = signed_by("sue", at: 0)) -> Workaround {
  Workaround { details: gauge(tag), recorded }
}

fn ended(tag: Str, signed: Signature = signed_by("sue")) -> Workaround {
  Workaround { ..hourly(tag), ending: Ending { reason: :repaired, note: "", signed } }
}

fn retimed(take workaround: Workaround, every: Int, signed: Signature) -> Workaround {
  (was, now) = (copy workaround.details.timing, gauge("LT", every: every).timing)
  workaround.retimings.push(Retiming { was, now, signed })
  workaround.details.timing = now
  workaround
}

fn report_by(user_id: Str, done: Int) -> Report {
  Report { done_at: minute(done), finding: Finding {}, logged: signed_by(user_id) }
}

fn check_by(user_id: Str, done: Int, number: Int = 2) -> Check {
  Check { serial: "{done}", report: report_by(user_id, done), minutes: 10, number }
}

// Workaround 1 is in force, and 2 has ended. Ann did the first one's check at minute 20, and then
// left a note. Workaround 4 was recorded the day before, and has been reworded and retimed. WO-7
// has a plan.
fn sample_state() -> State {
  var sample = State {}
  sample.names.insert("bo", "Bo")
  sample.workarounds.insert(1, hourly("LT-1"))
  sample.workarounds.insert(2, ended("LT-2"))
  older = hourly("LT-4", recorded: signed_by("sue", at: -1440))
  sample.workarounds.insert(4, retimed(older, 2, signed_by("sue", at: 10)))
  sample.rewordings.insert((4, 1), Rewording {
    was: gauge("LT-0"),
    now: gauge("LT-4"),
    signed: signed_by("sue", at: 5),
  })

  sample.replannings.insert(("wo-7", 1), Replanning {
    was: Plan {},
    now: Plan { hours: 20 },
    signed: signed_by("sue", at: 5),
  })

  sample.checks.insert((1, 1), check_by("ann", 20, number: 1))
  sample.remarks.insert((1, 1), Remark { report: report_by("ann", 25), kind: :note })
  sample
}

// Returns whether the rules let someone make this edit to the sample, at minute 100.
fn is_allowed(user_id: Str, role: Role, make_edit: fn(edit State)) -> Bool {
  before = sample_state()
  var after = copy before, tx = saved_state.fake_tx(user_id, minute(100), role.rank)
  make_edit(edit after)
  saved_state.run_rules(before, after, edit tx)
  tx.broken_rule is none
}

test "only a supervisor can rename anyone, or give someone else a name" {
  expect is_allowed("ann", :operator, db => db.names.put("ann", "Ann"))
  expect not is_allowed("bo", :operator, db => db.names.put("ann", "Ann"))
  expect is_allowed("sue", :supervisor, db => db.names.put("ann", "Ann"))
  expect not is_allowed("bo", :operator, db => db.names.put("bo", "Ann"))
  expect not is_allowed("bo", :operator, db => db.names.remove("bo"))
  expect is_allowed("sue", :supervisor, db => db.names.put("bo", "Bob"))
}

test "an invitation is its sender's own, and needs them to be a supervisor" {
  (inviter, role, rule) = each(
    ("sam", Role.supervisor, "a supervisor invites people in their own name"),
    ("sue", Role.operator, "a supervisor invites people in their own name"),
    ("sue", Role.supervisor, "an invitation lasts only while its sender is a supervisor"),
  )

  // This change leaves Sue with no account.
  var after = State {}, tx = saved_state.fake_tx("sue", minute(100), role.rank)
  before = copy after
  after.inviters.put("cy", inviter)
  saved_state.run_rules(before, after, edit tx)
  expect tx.broken_rule is some(broken) and "{broken.text()}" == rule
}

test "only a supervisor can set the shifts" {
  role = each(Role.viewer, Role.operator, Role.supervisor)
  expect is_allowed("sue", role, db => { db.station.pattern = :three }) == (role is :supervisor)
}

// Saves a workaround, with a record of any new tag or location.
fn put_on_record(edit db: State, id: Int, row: Workaround) {
  now = row.details
  if db.workarounds.get(id)?.details is some(was)
      and (was.tag != now.tag or was.location != now.location) {
    rewording = Rewording { was, now, signed: signed_by("sue") }
    db.rewordings.insert((id, db.rewordings.count_under(id) + 1), rewording)
  }

  db.workarounds.put(id, row)
}

test "only a supervisor can record, edit or end a workaround" {
  role = each(Role.viewer, Role.operator, Role.supervisor)
  (id, row) = each(
    (1, hourly("LT-3")),
    (1, ended("LT-1")),
    (3, hourly("LT-3", recorded: signed_by("sue"))),
    (3, Workaround { ..ended("LT-3"), recorded: signed_by("sue") }),
  )
  expect is_allowed("sue", role, db => put_on_record(edit db, id, row)) == (role is :supervisor)
}

test "a workaround stays on record, and is final once it ends" {
  expect not is_allowed("sue", :supervisor, db => db.workarounds.remove(each(1, 2)))
  expect not is_allowed("sue", :supervisor, db => db.workarounds.put(2, hourly("LT-2")))
  later = Workaround { ..hourly("LT-1"), recorded: Signature { user_id: "sue", at: minute(90) } }
  expect not is_allowed("sue", :supervisor, db => db.workarounds.put(1, later))
}

fn force_end(edit db: State, id: Int, at: Int) {
  ending = Ending { reason: :repaired, note: "", signed: signed_by("sue"), minutes_ago: 100 - at }
  _ = db.workarounds.update(id, workaround => { workaround.ending = ending })
}

test "a workaround doesn't end before it was recorded, checked or edited" {
  (obstacle, is_too_early) = (each(1..=5), each(false, true))
  var before = sample_state()
  before.workarounds.insert(3, hourly("LT-3", recorded: signed_by("sue", at: 30)))
  (id, earliest) = match obstacle {
    1 => (3, 30)
    2 => (1, 20)  // Its note is later, and doesn't matter.
    3 => (4, 10)
    4 => {
      before.add_remark(1, report_by("bo", 40), :repeat)
      (1, 40)
    }
    else => {
      _ = before.rewordings.update((4, 1), it => { it.signed = signed_by("sue", at: 50) })
      (4, 50)
    }
  }

  var after = copy before, tx = saved_state.fake_tx("sue", minute(100), Role.supervisor.rank)
  force_end(edit after, id, if is_too_early { earliest - 1 } else { earliest })
  saved_state.run_rules(before, after, edit tx)
  expect (tx.broken_rule is not none) == is_too_early
}

test "a check that was logged while the clock was fast doesn't stop an ending in the present minute" {
  before = sample_state()
  var after = copy before, tx = saved_state.fake_tx("sue", minute(15), Role.supervisor.rank)
  expect after.end_workaround(tx, 1, Seen.of(gauge("LT-1")), :repaired, "", 1) fails _
  after.end_workaround(tx, 1, Seen.of(gauge("LT-1")), :repaired, "", 0)
  saved_state.run_rules(before, after, edit tx)
  expect tx.broken_rule is none
}

// Returns whether Sue may make this edit to the workaround that has been retimed once.
fn may_edit(make_edit: fn(edit Workaround)) -> Bool {
  is_allowed("sue", :supervisor, db => {
    var row = db.find_workaround(4)
    make_edit(edit row)
    put_on_record(edit db, 4, row)
  })
}

test "an earlier timing can't be changed or dropped" {
  is_retimed_too = each(false, true)
  for (slip, is_fair) in [(0, true), (1, false), (2, false), (3, false)] {
    is_let_through = may_edit(row => {
      row.details.location = "Roof"
      if is_retimed_too { row = retimed(row, 3, signed_by("sue")) }
      match slip {
        1 => _ = row.retimings.remove(0)
        2 => row.retimings[0].was = gauge("LT", every: 9).timing
        3 => row.retimings[0].signed = signed_by("sue")
        else => {}
      }
    })

    expect is_let_through == is_fair
  }
}

test "a timing only changes with a true record of it" {
  other = gauge("LT", every: 9).timing
  expect not may_edit(row => { row.details.timing = other })
  expect not may_edit(row => { row = retimed(row, 2, signed_by("sue")) })
  expect not may_edit(row => {
    row = retimed(row, 3, signed_by("sue"))
    if each(true, false) { row.retimings[1].was = other } else { row.retimings[1].now = other }
  })

  with_a_past = retimed(hourly("LT-3", recorded: signed_by("sue")), 2, signed_by("sue"))
  expect not is_allowed("sue", :supervisor, db => db.workarounds.put(3, with_a_past))
}

test "a workaround's words only change with a true record, which is then kept" {
  slip = each(0..=8)
  is_let_through = is_allowed("sue", :supervisor, db => {
    var row = db.find_workaround(4)
    row.details.tag = "PT-9"
    put_on_record(edit db, 4, row)
    match slip {
      1 => db.rewordings.remove((4, 2))
      2 => db.rewordings.remove((4, 1))
      3 => _ = db.rewordings.update((4, 1), it => { it.was.tag = "LT-7" })
      4 => _ = db.rewordings.update((4, 2), it => { it.was.tag = "LT-7" })
      5 => _ = db.rewordings.update((4, 2), it => { it.now.tag = "LT-7" })
      6 => _ = db.rewordings.update((4, 2), it => { it.signed = signed_by("sam") })
      7 => _ = db.rewordings.update((4, 2), it => { it.signed = signed_by("sue", at: 99) })
      8 => _ = db.workarounds.update(4, it => { it.details.tag = "LT-4" })
      else => {}
    }
  })

  expect is_let_through == (slip == 0)
}

fn replanned(signed: Signature = signed_by("sue")) -> Replanning {
  Replanning { was: Plan { hours: 20 }, now: Plan { hours: 16 }, signed }
}

test "only a supervisor can change a plan" {
  role = each(Role.viewer, Role.operator, Role.supervisor)
  expect is_allowed("sue", role, db => db.replannings.put(("wo-7", 2), replanned()))
    == (role is :supervisor)
}

test "a plan only changes with a true record, which is then kept" {
  expect not is_allowed("sue", :supervisor, db => match each(1..=6) {
    1 => db.replannings.remove(("wo-7", 1))
    2 => db.replannings.put(("wo-7", 1), Replanning { ..replanned(), was: Plan {} })
    3 => db.replannings.put(("wo-7", 3), replanned())
    4 => db.replannings.put(("wo-7", 2), Replanning { ..replanned(), was: Plan {} })
    5 => db.replannings.put(("wo-7", 2), Replanning { ..replanned(), now: Plan { hours: 20 } })
    else => db.replannings.put(("wo-8", 1), replanned())
  })
}

test "everything is signed by the caller, in the present minute" {
  signed =
    each(signed_by("sue"), signed_by("sam"), signed_by("sue", at: 99), signed_by("sue", at: 101))
  report = Report { ..report_by("sue", 90), logged: signed }
  is_let_through = is_allowed("sue", :supervisor, db => match each(1..=8) {
    1 => db.workarounds.put(3, hourly("LT-3", recorded: signed))
    2 => db.workarounds.put(1, retimed(hourly("LT-1"), 2, signed))
    3 => db.workarounds.put(1, ended("LT-1", signed: signed))
    4 => db.checks.put((1, 2), Check { ..check_by("sue", 90), report })
    5 => db.add_remark(1, report, :note)
    6 => db.add_remark(1, report, :repeat)
    7 => db.replannings.put(("wo-7", 2), replanned(signed: signed))
    else => {
      db.checks.remove((1, 1))
      db.add_remark(1, report_by("ann", 20), :struck(signed))
    }
  })

  expect is_let_through == (signed == signed_by("sue"))
}

test "a check is logged within 12 hours, and not for a time before its workaround" {
  expect is_allowed("bo", :operator, db => db.add_remark(4, report_by("bo", 100 - 720), :repeat))
  expect not is_allowed("bo", :operator, db => db.add_remark(4, report_by("bo", 99 - 720), :repeat))
  expect not is_allowed("bo", :operator, db => db.add_remark(1, report_by("bo", -1), :repeat))
}

test "operators log their own work, on a workaround in force" {
  expect is_allowed("bo", :operator, db => db.checks.put((1, 2), check_by("bo", 100)))
  expect not is_allowed("bo", :viewer, db => db.checks.put((1, 2), check_by("bo", 100)))
  expect not is_allowed("bo", :operator, db => db.checks.put((1, 2), check_by("ann", 100)))
  expect not is_allowed("bo", :operator, db => db.checks.put((1, 2), check_by("bo", 101)))
  expect not is_allowed(
    "bo",
    :operator,
    db => db.checks.put((each(2, 3), 1), check_by("bo", 90, number: 1)),
  )

  note = Remark { report: report_by("bo", 100), kind: :note }
  expect is_allowed("bo", :operator, db => db.remarks.put((1, 2), note))
  expect not is_allowed("ann", :operator, db => db.remarks.put((1, 2), note))
}

test "a check is logged in its turn, and counts once" {
  expect is_allowed("bo", :operator, db => db.checks.put((1, 2), check_by("bo", 50)))
  expect not is_allowed("bo", :operator, db => db.checks.put((1, 2), check_by("bo", 49)))
  expect not is_allowed("bo", :operator, db => db.checks.put((1, 3), check_by("bo", 90, number: 3)))
  padded = Check { ..check_by("bo", 90), minutes: 45 }
  expect not is_allowed("bo", :operator, db => db.checks.put((1, 2), padded))
}

test "a check that's logged out of order keeps half an interval from those on both sides" {
  var before = sample_state()
  before.checks.insert((1, 2), check_by("ann", 100))
  done = each(20, 49, 50, 70, 71, 100)
  var after = copy before, tx = saved_state.fake_tx("bo", minute(100), Role.operator.rank)
  after.checks.insert((1, 3), check_by("bo", done, number: 3))
  saved_state.run_rules(before, after, edit tx)
  expect (tx.broken_rule is none) == (50 <= done <= 70)
}

test "nothing that's logged is rewritten, or removed without a trace" {
  expect not is_allowed(
    "ann",
    :supervisor,
    db => db.checks.put((1, 1), check_by("ann", 5, number: 1)),
  )
  expect not is_allowed("ann", :supervisor, db => db.checks.remove((1, 1)))
  expect not is_allowed("ann", :supervisor, db => db.remarks.remove((1, 1)))

  note = Remark { report: report_by("ann", 100), kind: :note }
  expect not is_allowed("ann", :supervisor, db => db.remarks.put((1, each(0, 1, 3)), note))
}

test "a check isn't recorded as struck out while it still counts" {
  struck = RemarkKind.struck(signed_by("ann"))
  expect not is_allowed("ann", :operator, db => db.add_remark(1, report_by("ann", 20), struck))
}

fn force_strike(edit db: State, signer: Str, number: Int, at: Int = 100) {
  check = db.checks.get((1, number)) else panic("there's no such check")
  db.checks.remove((1, number))
  db.add_remark(1, check.report, :struck(signed_by(signer, at: at)))
}

test "only its author or a supervisor strikes out a check, in their own name" {
  expect is_allowed("ann", :operator, db => force_strike(edit db, "ann", 1))
  expect is_allowed("sue", :supervisor, db => force_strike(edit db, "sue", 1))
  expect not is_allowed("sue", :supervisor, db => force_strike(edit db, "ann", 1))
  expect not is_allowed("bo", :operator, db => force_strike(edit db, "bo", 1))
  expect not is_allowed("ann", :viewer, db => force_strike(edit db, "ann", 1))
}

test "only a supervisor strikes out a check that's abnormal, or was logged over 12 hours ago" {
  (role, age, is_abnormal) =
    (each(Role.operator, Role.supervisor), each(0, 720, 721), each(false, true))
  var before = sample_state()
  _ = before.checks.update((1, 1), check => {
    check.report.finding = Finding { note: "82%", is_abnormal }
  })

  var after = copy before, tx = saved_state.fake_tx("ann", minute(100 + age) + 59s, role.rank)
  force_strike(edit after, "ann", 1, at: 100 + age)
  saved_state.run_rules(before, after, edit tx)
  expect (tx.broken_rule is none) == (role is :supervisor or age <= 720 and not is_abnormal)
}

test "the number of a check that was struck out isn't used again" {
  var before = sample_state()
  force_strike(edit before, "ann", 1)
  number = each(1, 2, 3)
  var after = copy before, tx = saved_state.fake_tx("bo", minute(100), Role.operator.rank)
  after.checks.insert((1, 1), check_by("bo", 100, number: number))
  saved_state.run_rules(before, after, edit tx)
  expect (tx.broken_rule is none) == (number == 2)
}

test "a check can't be struck out once another has followed it" {
  var before = sample_state()
  before.checks.insert((1, 2), check_by("ann", 80))
  number = each(1, 2)
  var after = copy before, tx = saved_state.fake_tx("ann", minute(100), Role.operator.rank)
  force_strike(edit after, "ann", number)
  saved_state.run_rules(before, after, edit tx)
  expect (tx.broken_rule is none) == (number == 2)
}

test "a server doesn't start on checks whose numbers are out of order, or that have a gap" {
  var rows = sample_state()
  rows.checks.insert((1, 2), check_by("bo", each(-40, 80)))
  expect rows.has_checks_in_line()

  (position, check) = each((4, check_by("bo", 140)), (3, check_by("bo", 140, number: 1)))
  rows.checks.insert((1, position), check)
  expect not rows.has_checks_in_line()
}

test "checks that were saved before they had numbers still count once, and let the next count" {
  var db = sample_state(), tx = saved_state.fake_tx("bo", minute(100), Role.operator.rank)
  db.checks.put((1, 1), check_by("ann", 20, number: 0))
  expect db.has_checks_in_line()
  expect not db.log_check(edit tx, 1, 1, Finding {}, 21).is_counted
  expect db.log_check(edit tx, 1, 2, Finding {}, 21).is_counted and db.has_checks_in_line()
}

test "a duplicate that an earlier release let in can still be logged, edited and ended" {
  var db = sample_state(), tx = saved_state.fake_tx("sue", minute(100), Role.supervisor.rank)
  spaced = Details { ..gauge("LT-1"), task: "Read  the gauge at LT-1" }
  moved = Details { ..spaced, location: "Roof" }
  db.workarounds.insert(3, Workaround { ..hourly("LT-1"), details: spaced })
  expect db.log_check(edit tx, 3, 1, Finding {}, 0).is_counted
  expect db.revise_workaround(tx, 3, Edit.of(spaced, moved)) == moved
  db.end_workaround(tx, 3, Seen.of(moved), :withdrawn, "", 0)
}

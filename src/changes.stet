// Every change to the station's rows. Each tests the caller first, and refuses in words that the
// page can show.
part of state

// The app keeps time to the minute, so that a due time is exactly what the screen shows.
fn signature(tx: Tx) -> Signature { Signature { user_id: tx.user_id, at: tx.now.round_down(1m) } }

// ## The station

pub fn State.set_up_station(edit self, tx: Tx, change: Edit<Station>) -> Station {
  // New shifts leave every workaround's clock alone.
  claim identical(self, State { ..old self, station: @station })
  claim if succeeds {
    change.over(old @station) returns wanted and @station == wanted
  }

  permit(tx, :set_up)
  station = change.over(@station)
  if station.zone is some(name) and tzdata.load(name) is none {
    fail calls.invalid("Choose a time zone from the list.", field: "zone")
  }

  @station = station
  station
}

// ## Workarounds

// Returns the new workaround's number.
pub fn State.record_workaround(edit self, tx: Tx, take details: Details) -> Int {
  claim succeeds
    == (tx.role >= Role.supervisor.rank
      and not (old self).has_check_like(old details, besides: none))
  claim if succeeds {
    (old @workarounds).row(result) is none
      and @workarounds.row(result)?.details == old details
      and @workarounds.differs_only_at(old @workarounds, result)
  }

  permit(tx, :record)
  id = @workarounds.size() + 1
  @refuse_duplicate(id, details)
  @workarounds.insert(id, Workaround { details, recorded: signature(tx) })
  id
}

pub fn State.revise_workaround(edit self, tx: Tx, id: Int, change: Edit<Details>) -> Details {
  claim if succeeds {
    @workarounds.row(id)?.details == result
      and @is_in_force(id)
      and @workarounds.differs_only_at(old @workarounds, id)
  }

  // No edit makes a duplicate. One that's in force already can still be edited.
  claim if succeeds and (old self).has_check_like(result, besides: id) {
    (old @workarounds).row(id) is some(before_edit) and is_same_check(before_edit.details, result)
  }

  // What's saved is what was typed, over details that the supervisor had seen.
  claim if succeeds {
    (old @workarounds).row(id) is some(before_edit)
      and change.over(before_edit.details) returns wanted
      and result == wanted
  }

  claim if succeeds { @keeps_the_past(old self, id, tx.now.round_down(1m)) }

  permit(tx, :revise)
  var workaround = @in_force(id)
  details = change.over(workaround.details)
  if details.check_key() != workaround.details.check_key() { @refuse_duplicate(id, details) }
  (was, now) = (copy workaround.details.timing, copy details.timing)
  if now != was {
    workaround.retimings.push(Retiming { was, now, signed: signature(tx) })
  }

  if Details { ..workaround.details, timing: details.timing } != details {
    rewording = Rewording { was: workaround.details, now: details, signed: signature(tx) }
    @rewordings.insert((id, @rewordings.count_under(id) + 1), rewording)
  }

  workaround.details = details
  @workarounds.put(id, workaround)
  details
}

// `seen` is what the supervisor was looking at, so they can't end a check that they haven't read.
pub fn State.end_workaround(
  edit self,
  tx: Tx,
  id: Int,
  seen: Seen<Details>,
  reason: Reason,
  take note: Note,
  minutes_ago: MinutesAgo,
) {
  spec ended_at = tx.now.round_down(1m) - 1m * minutes_ago

  // A supervisor who is looking at a workaround as it stands is only turned away for a time that
  // can't be right.
  claim if tx.role >= Role.supervisor.rank
      and (old self).is_in_force(id)
      and (old @workarounds).row(id) is some(was)
      and seen.check_unchanged(was.details) returns _ {
    succeeds == (old self).could_have_ended(id, tx.now, minutes_ago)
  }

  // Nobody ends one that has changed since they read it, and ending it doesn't edit it.
  claim if succeeds {
    (old @workarounds).row(id) is some(was)
      and seen.check_unchanged(was.details) returns _
      and @workarounds.row(id)?.details == was.details
  }

  claim if succeeds {
    @workarounds.row(id)?.ending is some(ending)
      and (ending.reason, ending.note, ending.at()) == (reason, old note, ended_at)
      and @workarounds.differs_only_at(old @workarounds, id)
  }

  claim if succeeds {
    @keeps_the_past(old self, id, ended_at) and @is_gone_after(id, ended_at)
  }

  permit(tx, :end)
  var workaround = @in_force(id)
  seen.check_unchanged(workaround.details)
  ending = Ending { reason, note, signed: signature(tx), minutes_ago }
  @refuse_too_early(id, workaround, ending)
  workaround.ending = ending
  @workarounds.put(id, workaround)
}

// An ending can't be put back past a check or an edit, or the record would have one on a workaround
// that had ended. The refusal names the latest of them, which is the earliest time that will do.
fn State.refuse_too_early(self, id: Int, workaround: Workaround, ending: Ending) {
  claim fails == not @allows_ending(id, workaround, ending.at(), ending.minutes_ago)

  var earliest = workaround.recorded.at, event = "recorded"
  if ending.minutes_ago > 0 {
    if @last_edited(id, workaround) is some(at) and at > earliest {
      (earliest, event) = (at, "edited")
    }

    if @last_checked(id) is some(at) and at > earliest { (earliest, event) = (at, "checked") }
  }

  if ending.at() >= earliest { return }
  (calendar, now) = (Calendar(@station), ending.signed.at)
  (given, limit) = (calendar.near(ending.at(), now), calendar.near(earliest, now))
  fail calls.invalid(
    "{workaround.details.tag} can't have ended at {given}, since it was {event} at {limit}.",
    field: "minutes_ago",
  )
}

// If two supervisors recorded the same check, it would be done twice and counted twice.
fn State.refuse_duplicate(self, id: Int, details: Details) {
  claim fails == @has_check_like(details, besides: id)

  for row in @workarounds.all() {
    Workaround { details: other, ending, .. } = row.value()
    if other.check_key() == details.check_key() and ending is none and row.key() != id {
      fail calls.invalid("{other.tag} already has this check on the shift list.")
    }
  }
}

// ## Repairs

pub fn State.change_plan(edit self, tx: Tx, work_order: Str, change: Edit<Planning>) -> Planning {
  spec key = rows.order_key(work_order) else ""
  spec shown = (old self).saved_planning(key)

  // A plan never ends a workaround, moves a clock or changes a burden, or another work order's
  // plan.
  claim identical(self, State { ..old self, replannings: @replannings })
  claim @replannings.differs_only_at(old @replannings, (key, shown.revision + 1))

  // What's saved is what was typed, over a plan that the supervisor had seen.
  claim if succeeds {
    change.over(shown) returns wanted
      and result.plan == wanted.plan
      and result == @saved_planning(key)
  }

  permit(tx, :plan)
  order_key = find_order_key(work_order)
  current = @planning_of(order_key)
  plan = change.over(current).plan
  if plan != current.plan {
    replanning = Replanning { was: current.plan, now: plan, signed: signature(tx) }
    @replannings.insert((order_key, current.revision + 1), replanning)
  }

  @planning_of(order_key)
}

// `seen` is the repair as the supervisor's dialog had it.
pub fn State.finish_repair(
  edit self,
  tx: Tx,
  work_order: Str,
  seen: Seen<Lineup>,
  ticked: [Int],
  note: Note,
  minutes_ago: MinutesAgo,
) {
  spec key = rows.order_key(work_order) else ""
  spec signed = Signature { user_id: tx.user_id, at: tx.now.round_down(1m) }
  spec ended_at = signed.at - 1m * minutes_ago

  // It goes through just when a supervisor has seen the repair as it stands, ticked some of it, and
  // given a time that can be right for those.
  claim succeeds
    == (tx.role >= Role.supervisor.rank
      and rows.order_key(work_order) is not none
      and seen.check_unchanged((old self).lineup_of(key)) returns _
      and ticked.size > 0
      and every id in ticked {
        (old self).waits_on(id, key) and (old self).could_have_ended(id, tx.now, minutes_ago)
      })

  // They saw each workaround that the repair has and no other, and none has been edited since.
  claim if succeeds {
    every id: Int {
      if (old self).waits_on(id, key) { seen.value.edits.has((id, (old self).edit_count(id))) }
    }
  }

  claim if succeeds {
    every row in seen.value.edits { (old self).waits_on(row.0, key) }
  }

  // It ends exactly the ticked ones, or none, and changes nothing else.
  claim if fails { identical(self, old self) }
  claim identical(self, State { ..old self, workarounds: @workarounds })
  claim if succeeds {
    every id: Int {
      if ticked.has(id) {
        (old @workarounds).row(id) is some(was)
          and @workarounds.row(id)
            == Workaround { ..was, ending: Ending { reason: :repaired, note, signed, minutes_ago } }
      } else {
        @workarounds.row(id) == (old @workarounds).row(id)
      }
    }
  }

  claim if succeeds {
    every id in ticked {
      @keeps_the_past(old self, id, ended_at) and @is_gone_after(id, ended_at)
    }
  }

  permit(tx, :end)
  order_key = find_order_key(work_order)
  seen.check_unchanged(@lineup_of(order_key))
  if ticked.is_empty() { fail calls.invalid("Tick at least one workaround.") }
  ending = Ending { reason: :repaired, note, signed: signature(tx), minutes_ago }
  for done, id in ticked {
    invariant every i in 0..done {
      @waits_on(ticked[i], order_key) and @could_have_ended(ticked[i], tx.now, minutes_ago)
    }

    workaround = @workarounds.get(id) else fail calls.invalid(not_a_member)
    if workaround.ending is not none or workaround.details.order_key() != order_key {
      fail calls.invalid(not_a_member)
    }

    @refuse_too_early(id, workaround, ending)
  }

  spec before = @workarounds
  for done, id in ticked {
    invariant every other: Int {
      @workarounds.row(other)
        == if ticked[..done].has(other) {
          before.row(other).map(was => Workaround { ..was, ending })
        } else {
          before.row(other)
        }
    }

    _ = @workarounds.update(id, workaround => { workaround.ending = ending })
  }
}

const not_a_member = "One of those workarounds isn't part of this repair."

// ## Checks

// `check` is the one that counts. That's the entry itself, or else the check that it repeats.
pub data Logged { is_counted: Bool, check: Check }

// `number` is the one that the list showed. A repeat is kept as a remark, since the second operator
// may have seen something that the first didn't.
pub fn State.log_check(
  edit self,
  edit tx: Tx,
  id: Int,
  number: CheckNumber,
  take finding: Finding,
  minutes_ago: MinutesAgo,
) -> Logged {
  spec logged_before = (old @checks).count_under(id)
  spec given = report_as_given(old tx, old finding, minutes_ago)

  // An operator is only turned away for a time or a number that can't be right.
  claim succeeds
    == ((old self).takes_report(old tx, id, given) and number <= (old self).listed_number(id))

  claim if succeeds and (old @workarounds).row(id) is some(row) {
    result.is_counted == (old self).is_new_check(id, row, number, given.done_at)
  }

  claim if succeeds and not result.is_counted {
    @only_adds_remark(old self, id, Remark { report: given, kind: :repeat })
  }

  // One that counts is saved after the others, with the time and the finding that were given.
  claim if succeeds and result.is_counted {
    @checks.count_under(id) == logged_before + 1
      and @checks.row((id, logged_before + 1)) == result.check
      and result.check.report == given
      and result.check.number == (old self).listed_number(id)
      and @checks.differs_only_at(old @checks, (id, logged_before + 1))
      and identical(self, State { ..old self, checks: @checks })
  }

  claim if succeeds { @added_report(old self, id, result.is_counted) == given }

  // It leaves no gap in the checks. The store stops counting rows at 2^50.
  claim if succeeds and (old self).is_valid() and @checks.count_in(:under(id)) <= 1 << 50 {
    @is_valid()
  }

  // A check that's done and logged when it's due always counts, however old the operator's list is.
  claim if tx.role >= Role.operator.rank
      and minutes_ago == 0
      and number <= (old self).listed_number(id)
      and (old self).is_due(id, tx.now) {
    succeeds and result.is_counted
  }

  permit(tx, :log)
  workaround = @in_force(id)
  report = new_report(tx, workaround, finding, minutes_ago)
  Progress { count, next_number, .. } = @progress_of(id, workaround)
  if number > next_number {
    fail calls.invalid("That check isn't on the list. Open it again.")
  }

  if @repeated_by(id, workaround, number, report.done_at) is some(repeated) {
    @add_remark(id, report, :repeat)
    return Logged { is_counted: false, check: repeated }
  }

  minutes = workaround.details.timing.minutes
  check = Check { serial: tx.new_id(), report, minutes, number: next_number }
  @checks.insert((id, count + 1), check)

  // It's in the last position, so the checks still have no gaps.
  prove @checks.count_in(:under(id)) == count + 1
  prove every other: Int {
    if other != id {
      @checks.count_in(:under(other)) == (old @checks).count_in(:under(other))
    }
  }

  Logged { is_counted: true, check }
}

pub fn State.add_note(edit self, tx: Tx, id: Int, take finding: Finding) {
  spec given = report_as_given(tx, old finding, 0)
  claim succeeds == ((old self).takes_report(tx, id, given) and not given.finding.note.is_blank())
  claim if succeeds {
    @only_adds_remark(old self, id, Remark { report: given, kind: :note })
  }

  permit(tx, :log)
  workaround = @in_force(id)
  if finding.note.is_blank() { fail calls.invalid("Write a note first.", field: "note") }
  @add_remark(id, new_report(tx, workaround, finding, 0), :note)
}

// Takes back the check that was logged last. `serial` says which one is meant, since another may
// have taken its place.
pub fn State.strike_check(edit self, tx: Tx, id: Int, serial: Str) {
  spec position = (old @checks).count_under(id)
  claim succeeds == ((old self).serial_to_strike(id, tx.user_id, tx.role, tx.now) == serial)
  claim if succeeds {
    @checks.row((id, position)) is none and @checks.differs_only_at(old @checks, (id, position))
  }

  // The list's number doesn't go back. The store stops counting an index's rows at 2^50.
  claim if succeeds and (old self).listed_number(id) < 1 << 50 {
    @listed_number(id) == (old self).listed_number(id)
  }

  permit(tx, :log)
  _ = @in_force(id)
  check = @last_logged(id) else fail calls.invalid(not_latest)
  if check.serial != serial { fail calls.invalid(not_latest) }
  if not may_strike(tx.user_id, tx.role, check, tx.now) {
    fail calls.forbidden(
      "Ask a supervisor. You can only strike out your own check, within 12 hours, if nothing was abnormal."
    )
  }

  @checks.remove((id, @checks.count_under(id)))
  @add_remark(id, check.report, :struck(signature(tx)))
}

const not_latest = "That's no longer the latest check to be logged, so it can't be struck out."

fn new_report(
  tx: Tx,
  workaround: Workaround,
  take finding: Finding,
  minutes_ago: MinutesAgo,
) -> Report {
  logged = signature(tx)
  done_at = logged.at - 1m * minutes_ago
  if done_at < workaround.recorded.at {
    fail calls.invalid("That's before the workaround was recorded.", field: "minutes_ago")
  }

  Report { done_at, finding, logged }
}

fn State.add_remark(edit self, id: Int, take report: Report, take kind: RemarkKind) {
  @remarks.insert((id, @remarks.count_under(id) + 1), Remark { report, kind })
}

// ## The harm that those claims are for

// Two people answer the same item, in any roles and at any times. Returns false if both count,
// which takes a whole interval between their checks.
pub fn counts_once(
  edit db: State,
  edit first: Tx,
  edit second: Tx,
  id: Int,
  number: CheckNumber,
  findings: (Finding, Finding),
  minutes_ago: (MinutesAgo, MinutesAgo),
) -> Bool fails nothing {
  spec first_done = (old first).now.round_down(1m) - 1m * minutes_ago.0
  spec second_done = (old second).now.round_down(1m) - 1m * minutes_ago.1
  spec gap = max(second_done - first_done, first_done - second_done)
  claim if not result {
    (old db).workarounds.row(id) is some(workaround)
      and spans_an_interval(gap, workaround, second_done)
  }

  one = db.log_check(edit first, id, number, findings.0, minutes_ago.0) catch _ { return true }

  // The first is now the last to be logged, and its number is what gives the second away.
  if not one.is_counted { return true }
  prove one.check.number >= number and one.check.report.done_at == first_done

  other = db.log_check(edit second, id, number, findings.1, minutes_ago.1) catch _ { return true }
  not other.is_counted
}

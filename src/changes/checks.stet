// Logging a check, adding a note, and striking out a check.
part of state

// `check` is the one that counts. That's the entry itself, or else the check that it repeats.
pub data Logged { is_counted: Bool, check: Check }

// `number` is the one that the list showed. A repeat is kept as a remark, since the second operator
// may have seen something that the first didn't.
pub fn State.log_check(
  edit self,
  edit tx: Tx,
  id: Int,
  number: CheckNumber,
  take finding: Finding,
  minutes_ago: MinutesAgo,
) -> Logged {
  spec logged_before = (old @checks).count_under(id)
  spec given = report_as_given(old tx, old finding, minutes_ago)

  // An operator is only turned away for a time or a number that can't be right.
  claim succeeds
    == ((old self).takes_report(old tx, id, given) and number <= (old self).listed_number(id))

  claim if succeeds and (old @workarounds).row(id) is some(row) {
    result.is_counted == (old self).is_new_check(id, row, number, given.done_at)
  }

  claim if succeeds and not result.is_counted {
    @only_adds_remark(old self, id, Remark { report: given, kind: :repeat })
  }

  // One that counts is saved after the others, with the time and the finding that were given.
  claim if succeeds and result.is_counted {
    @checks.count_under(id) == logged_before + 1
      and @checks.row((id, logged_before + 1)) == result.check
      and result.check.report == given
      and result.check.number == (old self).listed_number(id)
      and @checks.differs_only_at(old @checks, (id, logged_before + 1))
      and identical(self, State { ..old self, checks: @checks })
  }

  claim if succeeds { @added_report(old self, id, result.is_counted) == given }

  // It leaves no gap in the checks.
  claim if succeeds
      and (old self).is_valid()
      and @checks.count_in(:under(id)) <= most_rows_counted {
    @is_valid()
  }

  // A check that's done and logged when it's due always counts, however old the operator's list is.
  claim if tx.role >= Role.operator.rank
      and minutes_ago == 0
      and number <= (old self).listed_number(id)
      and (old self).is_due(id, tx.now) {
    succeeds and result.is_counted
  }

  permit(tx, :log)
  workaround = @in_force(id)
  report = new_report(tx, workaround, finding, minutes_ago)
  Progress { count, next_number, .. } = @progress_of(id, workaround)
  if number > next_number {
    fail calls.invalid("That check isn't on the list. Open it again.")
  }

  if @repeated_by(id, workaround, number, report.done_at) is some(repeated) {
    @add_remark(id, report, :repeat)
    return Logged { is_counted: false, check: repeated }
  }

  minutes = workaround.details.timing.minutes
  check = Check { serial: tx.new_id(), report, minutes, number: next_number }
  @checks.insert((id, count + 1), check)

  // It's in the last position, so the checks still have no gaps.
  prove @checks.count_in(:under(id)) == count + 1
  prove every other: Int {
    if other != id {
      @checks.count_in(:under(other)) == (old @checks).count_in(:under(other))
    }
  }

  Logged { is_counted: true, check }
}

pub fn State.add_note(edit self, tx: Tx, id: Int, take finding: Finding) {
  spec given = report_as_given(tx, old finding, 0)
  claim succeeds == ((old self).takes_report(tx, id, given) and not given.finding.note.is_blank())
  claim if succeeds {
    @only_adds_remark(old self, id, Remark { report: given, kind: :note })
  }

  permit(tx, :log)
  workaround = @in_force(id)
  if finding.note.is_blank() { fail calls.invalid("Write a note first.", field: "note") }
  @add_remark(id, new_report(tx, workaround, finding, 0), :note)
}

// Takes back the check that was logged last. `serial` says which one is meant, since another may
// have taken its place.
pub fn State.strike_check(edit self, tx: Tx, id: Int, serial: Str) {
  spec position = (old @checks).count_under(id)
  claim succeeds == ((old self).serial_to_strike(id, tx.user_id, tx.role, tx.now) == serial)
  claim if succeeds {
    @checks.row((id, position)) is none and @checks.differs_only_at(old @checks, (id, position))
  }

  // The list's number doesn't go back.
  claim if succeeds and (old self).listed_number(id) < most_rows_counted {
    @listed_number(id) == (old self).listed_number(id)
  }

  permit(tx, :log)
  _ = @in_force(id)
  check = @last_logged(id) else fail calls.invalid(not_latest)
  if check.serial != serial { fail calls.invalid(not_latest) }
  if not may_strike(tx.user_id, tx.role, check, tx.now) {
    fail calls.forbidden(
      "Ask a supervisor. You can only strike out your own check, within 12 hours, if nothing was abnormal."
    )
  }

  @checks.remove((id, @checks.count_under(id)))
  @add_remark(id, check.report, :struck(signature(tx)))
}

const not_latest = "That's no longer the latest check to be logged, so it can't be struck out."

fn new_report(
  tx: Tx,
  workaround: Workaround,
  take finding: Finding,
  minutes_ago: MinutesAgo,
) -> Report {
  logged = signature(tx)
  done_at = logged.at - 1m * minutes_ago
  if done_at < workaround.recorded.at {
    fail calls.invalid("That's before the workaround was recorded.", field: "minutes_ago")
  }

  Report { done_at, finding, logged }
}

fn State.add_remark(edit self, id: Int, take report: Report, take kind: RemarkKind) {
  @remarks.insert((id, @remarks.count_under(id) + 1), Remark { report, kind })
}

// ## The harm that those claims are for

// Two people answer the same item, in any roles and at any times. Both count only if a whole
// interval lies between their checks. This is a lemma, so it's proved and never run.
pub proof fn counts_once(
  db: State,
  first: Tx,
  second: Tx,
  id: Int,
  number: CheckNumber,
  findings: (Finding, Finding),
  minutes_ago: (MinutesAgo, MinutesAgo),
) {
  spec first_done = first.now.round_down(1m) - 1m * minutes_ago.0
  spec second_done = second.now.round_down(1m) - 1m * minutes_ago.1
  spec gap = max(second_done - first_done, first_done - second_done)
  claim if after_counting(db, first, id, number, findings.0, minutes_ago.0) is some(next)
      and after_counting(next, second, id, number, findings.1, minutes_ago.1) is not none {
    db.workarounds.row(id) is some(workaround) and spans_an_interval(gap, workaround, second_done)
  }
}

// The rows once `log_check` has counted an entry, or none if it's refused or is a repeat.
spec fn after_counting(
  db: State,
  tx: Tx,
  id: Int,
  number: CheckNumber,
  finding: Finding,
  minutes_ago: MinutesAgo,
) -> State? {
  var after = db, caller = tx
  logged = after.log_check(edit caller, id, number, finding, minutes_ago) catch _ { return none }
  if logged.is_counted { after } else { none }
}

// Every change to the station's rows. Each tests the caller first, and refuses in words that the
// page can show.
part of state

// The app keeps time to the minute, so that a due time is exactly what the screen shows.
fn signature(tx: Tx) -> Signature { Signature { user_id: tx.user_id, at: tx.now.round_down(1m) } }

fn State.find_workaround(self, id: Int) -> Workaround {
  @workarounds.get(id) else fail calls.not_found("There's no such workaround.")
}

fn State.in_force(self, id: Int) -> Workaround {
  workaround = @find_workaround(id)
  if workaround.ending is not none {
    fail calls.invalid("A supervisor has already ended this workaround, so nothing was saved.")
  }

  workaround
}

// ## The station

pub fn State.set_up_station(edit self, tx: Tx, change: Edit<Station>) -> Station {
  // New shifts leave every workaround's clock alone.
  claim identical(self, State { ..old self, station: @station })
  claim if succeeds {
    change.over(old @station) returns wanted and @station == wanted
  }

  permit(tx, :set_up)
  station = change.over(@station)
  if station.zone is some(name) and tzdata.load(name) is none {
    fail calls.invalid("Choose a time zone from the list.", field: "zone")
  }

  @station = station
  station
}

// ## Workarounds

// Returns the new workaround's number.
pub fn State.record_workaround(edit self, tx: Tx, take details: Details) -> Int {
  claim succeeds
    == (tx.role >= Role.supervisor.rank
      and not (old self).has_check_like(old details, besides: none))
  claim if succeeds {
    (old @workarounds).row(result) is none
      and @workarounds.row(result)?.details == old details
      and @workarounds.differs_only_at(old @workarounds, result)
  }

  permit(tx, :record)
  id = @workarounds.size() + 1
  @refuse_duplicate(id, details)
  @workarounds.insert(id, Workaround { details, recorded: signature(tx) })
  id
}

pub fn State.revise_workaround(edit self, tx: Tx, id: Int, change: Edit<Details>) -> Details {
  claim if succeeds {
    @workarounds.row(id)?.details == result
      and @is_in_force(id)
      and not (old self).has_check_like(result, besides: id)
      and @workarounds.differs_only_at(old @workarounds, id)
  }

  // What's saved is what was typed, over details that the supervisor had seen.
  claim if succeeds {
    (old @workarounds).row(id) is some(before_edit)
      and change.over(before_edit.details) returns wanted
      and result == wanted
  }

  claim if succeeds { @keeps_the_past(old self, id, tx.now.round_down(1m)) }

  permit(tx, :revise)
  var workaround = @in_force(id)
  details = change.over(workaround.details)
  @refuse_duplicate(id, details)
  (was, now) = (copy workaround.details.timing, copy details.timing)
  if now != was {
    workaround.retimings.push(Retiming { was, now, signed: signature(tx) })
  }

  workaround.details = details
  @workarounds.put(id, workaround)
  details
}

// `seen` is what the supervisor was looking at, so they can't end a check that they haven't read.
pub fn State.end_workaround(
  edit self,
  tx: Tx,
  id: Int,
  seen: Seen<Details>,
  reason: Reason,
  take note: Note,
) {
  // A supervisor who is looking at a workaround as it stands can always end it.
  claim if tx.role >= Role.supervisor.rank
      and (old self).is_in_force(id)
      and (old @workarounds).row(id) is some(was)
      and seen.check_unchanged(was.details) returns _ {
    succeeds
  }

  // Nobody ends one that has changed since they read it, and ending it doesn't edit it.
  claim if succeeds {
    (old @workarounds).row(id) is some(was)
      and seen.check_unchanged(was.details) returns _
      and @workarounds.row(id)?.details == was.details
  }

  claim if succeeds {
    @workarounds.row(id)?.ending is some(ending)
      and (ending.reason, ending.note) == (reason, old note)
      and @workarounds.differs_only_at(old @workarounds, id)
  }

  claim if succeeds { @keeps_the_past(old self, id, tx.now.round_down(1m)) }

  permit(tx, :end)
  var workaround = @in_force(id)
  seen.check_unchanged(workaround.details)
  workaround.ending = Ending { reason, note, signed: signature(tx) }
  @workarounds.put(id, workaround)
}

// If two supervisors recorded the same check, it would be done twice and counted twice.
fn State.refuse_duplicate(self, id: Int, details: Details) {
  claim fails == @has_check_like(details, besides: id)

  for row in @workarounds.all() {
    Workaround { details: other, ending, .. } = row.value()
    if other.check_key() == details.check_key() and ending is none and row.key() != id {
      fail calls.invalid("{other.tag} already has this check on the shift list.")
    }
  }
}

// ## Checks

// `number` is the one that the list showed, and this returns whether the check counts. If another
// has been logged since then, this report is kept as a repeat, since the second operator may have
// seen something that the first didn't.
pub fn State.log_check(
  edit self,
  edit tx: Tx,
  id: Int,
  number: CheckNumber,
  take finding: Finding,
  minutes_ago: MinutesAgo,
) -> Bool {
  spec logged_before = (old @checks).count_under(id)
  spec given = report_as_given(old tx, old finding, minutes_ago)

  // An operator is only turned away for a time or a number that can't be right.
  claim succeeds
    == ((old self).takes_report(old tx, id, given) and number <= (old self).listed_number(id))

  claim if succeeds { result == (old self).is_new_check(id, number, given.done_at) }

  // A check that has been logged isn't counted again, and the second report is kept.
  claim if succeeds and number <= logged_before { not result }
  claim if succeeds and (old self).is_valid() and (old self).has_check_since(id, number) {
    not result
  }

  claim if succeeds and not result {
    @only_adds_remark(old self, id, Remark { report: given, kind: :repeat })
  }

  // One that counts is the latest from then on, with the time and the finding that were given.
  claim if succeeds and result {
    @checks.count_under(id) == logged_before + 1
      and @checks.row((id, logged_before + 1)) is some(saved)
      and saved.report == given
      and saved.number == (old self).listed_number(id)
      and @checks.differs_only_at(old @checks, (id, logged_before + 1))
      and identical(self, State { ..old self, checks: @checks })
  }

  // An operator who has just done a check that's due is never turned away.
  claim if tx.role >= Role.operator.rank
      and minutes_ago == 0
      and (old self).is_due(id, number, tx.now) {
    succeeds and result
  }

  proof if @is_valid() { @latest_is_last(id) }
  permit(tx, :log)
  workaround = @in_force(id)
  timing = workaround.details.timing
  report = new_report(tx, workaround, finding, minutes_ago)
  Progress { count, last, next_number, .. } = @progress_of(id, workaround)
  if number > next_number {
    fail calls.invalid("That check isn't on the list. Open it again.")
  }

  is_logged = number <= max(count, last?.number else 0)
  is_too_soon =
    last is some(previous) and schedule.is_repeat(timing, previous.report.done_at, report.done_at)
  if is_logged or is_too_soon {
    @add_remark(id, report, :repeat)
    return false
  }

  @checks.insert((id, count + 1), Check {
    serial: tx.new_id(),
    report,
    minutes: timing.minutes,
    number: next_number,
  })

  // It's in the last position, so the checks still have no gaps.
  prove @checks.count_in(:under(id)) == count + 1
  true
}

pub fn State.add_note(edit self, tx: Tx, id: Int, take finding: Finding) {
  spec given = report_as_given(tx, old finding, 0)
  claim succeeds == ((old self).takes_report(tx, id, given) and not given.finding.note.is_blank())
  claim if succeeds {
    @only_adds_remark(old self, id, Remark { report: given, kind: :note })
  }

  permit(tx, :log)
  workaround = @in_force(id)
  if finding.note.is_blank() { fail calls.invalid("Write a note first.", field: "note") }
  @add_remark(id, new_report(tx, workaround, finding, 0), :note)
}

// Takes back the latest check, which is then due again. `serial` says which one is meant, since
// another may have taken its place.
pub fn State.strike_check(edit self, tx: Tx, id: Int, serial: Str) {
  spec position = (old @checks).count_under(id)
  claim succeeds
    == ((old self).is_in_force(id)
      and (old @checks).row((id, position)) is some(latest)
      and latest.serial == serial
      and (tx.role >= Role.supervisor.rank
        or tx.role >= Role.operator.rank and latest.report.logged.user_id == tx.user_id))
  claim if succeeds {
    @checks.row((id, position)) is none and @checks.differs_only_at(old @checks, (id, position))
  }

  // The list's number doesn't go back. The store stops counting an index's rows at 2^50.
  claim if succeeds and (old self).listed_number(id) < 1 << 50 {
    @listed_number(id) == (old self).listed_number(id)
  }

  permit(tx, :log)
  Progress { count, last, .. } = @progress_of(id, @in_force(id))
  check = last else fail calls.invalid(not_latest)
  if check.serial != serial { fail calls.invalid(not_latest) }
  if not may_strike(tx.user_id, tx.role, check) {
    fail calls.forbidden("Only whoever logged a check, or a supervisor, can strike it out.")
  }

  @checks.remove((id, count))
  @add_remark(id, check.report, :struck(signature(tx)))
}

const not_latest = "That's no longer the latest check, so it can't be struck out."

fn new_report(
  tx: Tx,
  workaround: Workaround,
  take finding: Finding,
  minutes_ago: MinutesAgo,
) -> Report {
  logged = signature(tx)
  done_at = logged.at - 1m * minutes_ago
  if done_at < workaround.recorded.at {
    fail calls.invalid("That's before the workaround was recorded.", field: "minutes_ago")
  }

  Report { done_at, finding, logged }
}

fn State.add_remark(edit self, id: Int, take report: Report, take kind: RemarkKind) {
  @remarks.insert((id, @remarks.count_under(id) + 1), Remark { report, kind })
}

// ## The harm that those claims are for

// Two people answer the same item, in any roles and at any times. Returns false if both count.
pub fn counts_once(
  edit db: State,
  edit first: Tx,
  edit second: Tx,
  id: Int,
  number: CheckNumber,
  findings: (Finding, Finding),
  minutes_ago: (MinutesAgo, MinutesAgo),
) -> Bool fails nothing {
  claim result

  is_counted = db.log_check(edit first, id, number, findings.0, minutes_ago.0) catch _ {
    return true
  }

  // The first is now the latest check, and its number is what gives the second away.
  if not is_counted { return true }
  latest = db.checks.get((id, db.checks.count_under(id)))
  prove latest is some(last) and last.number >= number

  is_counted_again = db.log_check(edit second, id, number, findings.1, minutes_ago.1) catch _ {
    return true
  }

  not is_counted_again
}

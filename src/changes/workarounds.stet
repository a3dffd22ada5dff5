// Recording, editing and ending a workaround.
part of state

// Returns the new workaround's number.
pub fn State.record_workaround(edit self, tx: Tx, take details: Details) -> Int {
  claim succeeds
    == (tx.role >= Role.supervisor.rank
      and not (old self).has_check_like(old details, besides: none))
  claim if succeeds {
    (old @workarounds).row(result) is none
      and @workarounds.row(result)?.details == old details
      and @workarounds.differs_only_at(old @workarounds, result)
  }

  permit(tx, :record)
  id = @workarounds.size() + 1
  @refuse_duplicate(id, details)
  @workarounds.insert(id, Workaround { details, recorded: signature(tx) })
  id
}

pub fn State.revise_workaround(edit self, tx: Tx, id: Int, change: Edit<Details>) -> Details {
  claim if succeeds {
    @workarounds.row(id)?.details == result
      and @is_in_force(id)
      and @workarounds.differs_only_at(old @workarounds, id)
  }

  // No edit makes a duplicate. One that's in force already can still be edited.
  claim if succeeds and (old self).has_check_like(result, besides: id) {
    (old @workarounds).row(id) is some(before_edit) and is_same_check(before_edit.details, result)
  }

  // What's saved is what was typed, over details that the supervisor had seen.
  claim if succeeds {
    (old @workarounds).row(id) is some(before_edit)
      and change.over(before_edit.details) returns wanted
      and result == wanted
  }

  claim if succeeds { @keeps_the_past(old self, id, tx.now.round_down(1m)) }

  permit(tx, :revise)
  var workaround = @in_force(id)
  details = change.over(workaround.details)
  if details.check_key() != workaround.details.check_key() { @refuse_duplicate(id, details) }
  (was, now) = (copy workaround.details.timing, copy details.timing)
  if now != was {
    workaround.retimings.push(Retiming { was, now, signed: signature(tx) })
  }

  if Details { ..workaround.details, timing: details.timing } != details {
    rewording = Rewording { was: workaround.details, now: details, signed: signature(tx) }
    @rewordings.insert((id, @rewordings.count_under(id) + 1), rewording)
  }

  workaround.details = details
  @workarounds.put(id, workaround)
  details
}

// `seen` is what the supervisor was looking at, so they can't end a check that they haven't read.
pub fn State.end_workaround(
  edit self,
  tx: Tx,
  id: Int,
  seen: Seen<Details>,
  reason: Reason,
  take note: Note,
  minutes_ago: MinutesAgo,
) {
  spec ended_at = tx.now.round_down(1m) - 1m * minutes_ago

  // A supervisor who is looking at a workaround as it stands is only turned away for a time that
  // can't be right.
  claim if tx.role >= Role.supervisor.rank
      and (old self).is_in_force(id)
      and (old @workarounds).row(id) is some(was)
      and seen.check_unchanged(was.details) returns _ {
    succeeds == (old self).could_have_ended(id, tx.now, minutes_ago)
  }

  // Nobody ends one that has changed since they read it, and ending it doesn't edit it.
  claim if succeeds {
    (old @workarounds).row(id) is some(was)
      and seen.check_unchanged(was.details) returns _
      and @workarounds.row(id)?.details == was.details
  }

  claim if succeeds {
    @workarounds.row(id)?.ending is some(ending)
      and (ending.reason, ending.note, ending.at()) == (reason, old note, ended_at)
      and @workarounds.differs_only_at(old @workarounds, id)
  }

  claim if succeeds {
    @keeps_the_past(old self, id, ended_at) and @is_gone_after(id, ended_at)
  }

  permit(tx, :end)
  var workaround = @in_force(id)
  seen.check_unchanged(workaround.details)
  ending = Ending { reason, note, signed: signature(tx), minutes_ago }
  @refuse_too_early(id, workaround, ending)
  workaround.ending = ending
  @workarounds.put(id, workaround)
}

// An ending can't be put back past a check or an edit, or the record would have one on a workaround
// that had ended. The refusal names the latest of them, which is the earliest time that will do.
fn State.refuse_too_early(self, id: Int, workaround: Workaround, ending: Ending) {
  claim fails == not @allows_ending(id, workaround, ending.at(), ending.minutes_ago)

  var earliest = workaround.recorded.at, event = "recorded"
  if ending.minutes_ago > 0 {
    if @last_edited(id, workaround) is some(at) and at > earliest {
      (earliest, event) = (at, "edited")
    }

    if @last_checked(id) is some(at) and at > earliest { (earliest, event) = (at, "checked") }
  }

  if ending.at() >= earliest { return }
  (calendar, now) = (Calendar(@station), ending.signed.at)
  (given, limit) = (calendar.near(ending.at(), now), calendar.near(earliest, now))
  fail calls.invalid(
    "{workaround.details.tag} can't have ended at {given}, since it was {event} at {limit}.",
    field: "minutes_ago",
  )
}

// If two supervisors recorded the same check, it would be done twice and counted twice.
fn State.refuse_duplicate(self, id: Int, details: Details) {
  claim fails == @has_check_like(details, besides: id)

  for row in @workarounds.all() {
    Workaround { details: other, ending, .. } = row.value()
    if other.check_key() == details.check_key() and ending is none and row.key() != id {
      fail calls.invalid("{other.tag} already has this check on the shift list.")
    }
  }
}

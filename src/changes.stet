// Every change to the station's rows. Each tests the caller first, and refuses in words that the
// page can show.
part of state

// The app keeps time to the minute, so that a due time is exactly what the screen shows.
fn signature(tx: Tx) -> Signature { Signature { user_id: tx.user_id, at: tx.now.round_down(1m) } }

// Returns the new workaround's number.
pub fn State.record_workaround(edit self, tx: Tx, take details: Details) -> Int {
  permit(tx, :record)
  id = @workarounds.size() + 1
  @refuse_duplicate(id, details)
  @workarounds.insert(id, Workaround { details, recorded: signature(tx) })
  id
}

// If two supervisors recorded the same check, it would be done twice and counted twice.
fn State.refuse_duplicate(self, id: Int, details: Details) {
  for row in @workarounds.all() {
    other = row.value().details
    is_same = unicode.name_key(other.tag) == unicode.name_key(details.tag)
      and unicode.name_key(other.task) == unicode.name_key(details.task)
    if is_same and row.key() != id {
      fail calls.invalid("{other.tag} already has this check, as workaround {row.key()}.")
    }
  }
}

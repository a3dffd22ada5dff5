// The register of workarounds, which supervisors keep.
import calls { Edit, Seen }
import server/backend { Tx, User }
import ./rows
import ./state { State }

pub type Details = rows.Details
pub type Note = rows.Note
pub type Reason = rows.Reason

pub data Listed { key id: Int, details: Details, ended_as: Reason? }

export query list(user: User, db: State) -> List<Listed> {
  db.all_workarounds(user).map(((id, workaround)) => Listed {
    id,
    details: workaround.details,
    ended_as: workaround.ending?.reason,
  })
}

export mutation record(edit db: State, edit tx: Tx, details: Details) -> Int {
  db.record_workaround(tx, details)
}

export mutation revise(edit db: State, edit tx: Tx, id: Int, change: Edit<Details>) -> Details {
  db.revise_workaround(tx, id, change)
}

export mutation end(
  edit db: State,
  edit tx: Tx,
  id: Int,
  seen: Seen<Details>,
  reason: Reason,
  note: Note,
) {
  db.end_workaround(tx, id, seen, reason, note)
}

// The register of workarounds, which supervisors keep.
import server/backend { Tx, User }
import ./rows
import ./state { State }

pub type Details = rows.Details

pub data Listed { key id: Int, details: Details }

export query list(user: User, db: State) -> List<Listed> {
  db.all_workarounds(user).map(((id, workaround)) => Listed { id, details: workaround.details })
}

export mutation record(edit db: State, edit tx: Tx, details: Details) -> Int {
  db.record_workaround(tx, details)
}

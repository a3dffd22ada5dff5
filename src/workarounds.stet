// The register of workarounds, which supervisors keep.
import calls { Edit, Seen }
import fields
import server/backend { Tx, User }
import ./rows { Workaround }
import ./state { State }

pub type Details = rows.Details
pub type Note = rows.Note
pub type Reason = rows.Reason

pub data Listed {
  key id: Int,
  tag: Text,
  defect: Text,
  task: Text,
  location: Text,
  work_order: Text,
  timing: Text,
  status: Text,
  is_in_force: Bool,
}

pub Listed is fields.Fields

// Those in force come first, and then the newest.
export query list(user: User, db: State) -> List<Listed> {
  all = db.all_workarounds(user).map(((id, workaround)) => listed(id, workaround))
  all.sorted_by(row => (not row.is_in_force, -row.id))
}

fn listed(id: Int, workaround: Workaround) -> Listed {
  Details { tag, defect, task, location, work_order, timing } = workaround.details
  Listed {
    id,
    tag,
    defect,
    task,
    location,
    work_order,
    timing: timing.summary(),
    status: workaround.ending?.reason.title else "In force",
    is_in_force: workaround.ending is none,
  }
}

export mutation record(edit db: State, edit tx: Tx, details: Details) -> Int {
  db.record_workaround(tx, details)
}

export mutation revise(edit db: State, edit tx: Tx, id: Int, change: Edit<Details>) -> Details {
  db.revise_workaround(tx, id, change)
}

export mutation end(
  edit db: State,
  edit tx: Tx,
  id: Int,
  seen: Seen<Details>,
  reason: Reason,
  note: Note,
) {
  db.end_workaround(tx, id, seen, reason, note)
}

// The register of workarounds, which supervisors keep.
import calls { Edit, Seen }
import fields
import server/backend { Now, Tx, User }
import ../share/saving { Saving }
import ./account
import ./presses
import ./ranking
import ./rows { Workaround }
import ./shifts { Present }
import ./state { State }

pub type Details = rows.Details
pub type MinutesAgo = rows.MinutesAgo
pub type Note = rows.Note
pub type Reason = rows.Reason

pub data Listed {
  key id: Int,
  tag: Text,
  defect: Text,
  task: Text,
  location: Text,
  work_order: Text,
  timing: Text,
  status: Text,
  is_in_force: Bool,
}

pub Listed is fields.Fields

// Those in force come first, and then the newest.
export query list(user: User, db: State) -> List<Listed> {
  all = db.all_workarounds(user).map(((id, workaround)) => listed(id, workaround))
  all.sorted_by(row => (not row.is_in_force, -row.id))
}

fn listed(id: Int, workaround: Workaround) -> Listed {
  Details { tag, defect, task, location, work_order, timing } = workaround.details
  Listed {
    id,
    tag,
    defect,
    task,
    location,
    work_order,
    timing: timing.summary(),
    status: workaround.ending?.reason.title else "In force",
    is_in_force: workaround.ending is none,
  }
}

// `signed` says when it ended, which may be before that was saved, and who ended it.
pub data Ended { reason: Reason, note: Text, signed: Text }
pub type Standing = in_force(due_at: Text, minutes_left: Int) | ended(Ended)

pub data WholeRepair { workaround_count: Int, seconds_a_week: Int }

// `repair` is there while it's in force under a work order.
pub data Overview {
  details: Details,
  recorded: Text,
  standing: Standing,
  has_work_order: Bool,
  repair: WholeRepair?,
  check_count: Int,
  minutes_spent: Int,
}

export query one(user: User, db: State, now: Now, id: Int) -> Overview {
  (workaround, progress) = (db.workaround(user, id), db.progress(user, id))
  present = Present(db.settings(user), now)
  standing: Standing = if workaround.ending is some(ending) {
    :ended(Ended {
      reason: ending.reason,
      note: ending.note,
      signed: when_and_who(db, present, ending.at(), ending.signed.user_id),
    })
  } else {
    :in_force(present.near(progress.next_due), present.minutes_until(progress.next_due))
  }

  Overview {
    details: workaround.details,
    recorded: when_and_who(db, present, workaround.recorded.at, workaround.recorded.user_id),
    standing,
    has_work_order: workaround.details.order_key() is not none,
    repair: whole_repair(db, user, workaround),
    check_count: progress.count,
    minutes_spent: db.minutes_spent(user, id),
  }
}

fn whole_repair(db: State, user: User, workaround: Workaround) -> WholeRepair? {
  if workaround.ending is not none { return none }
  timings = ranking.timings(db.workarounds_under(user, workaround.details.work_order))
  if timings.is_empty() { return none }
  WholeRepair {
    workaround_count: timings.size,
    seconds_a_week: Saving.of(timings).seconds_a_week(),
  }
}

fn when_and_who(db: State, present: Present, at: Moment, user_id: Str) -> Text {
  "{present.calendar.stamp(at)} by {account.name_of(db, user_id)}"
}

export mutation record(edit db: State, edit tx: Tx, details: Details) -> Int {
  db.record_workaround(tx, details)
}

export mutation revise(edit db: State, edit tx: Tx, id: Int, change: Edit<Details>) -> Details {
  db.revise_workaround(tx, id, change)
}

export mutation end(
  edit db: State,
  edit tx: Tx,
  id: Int,
  seen: Seen<Details>,
  reason: Reason,
  note: Note,
  minutes_ago: MinutesAgo = 0,
  pressed_at: Moment? = none,
) {
  claim if succeeds {
    db.saved_workaround(id)?.ending is some(ending)
      and ending.at() == presses.minute_given((old tx).now, pressed_at, minutes_ago)
  }

  ago = presses.minutes_ago(tx.now, pressed_at, minutes_ago)
  db.end_workaround(tx, id, seen, reason, note, ago)
}

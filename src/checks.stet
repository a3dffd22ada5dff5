// What operators log.
import server/backend { Tx, User }
import ./account
import ./presses
import ./rows
import ./shifts { Calendar }
import ./state { Logged, State }

pub type CheckNumber = rows.CheckNumber
pub type Finding = rows.Finding
pub type MinutesAgo = rows.MinutesAgo

// `is_counted` is false if the check had been logged already. Either way, `serial` and `done_by`
// are those of the one that counts.
pub data Receipt { serial: Text, is_counted: Bool, done_by: Text, next_due: Text, may_undo: Bool }

// `number` says which of the workaround's checks the operator saw as due.
export mutation log(
  user: User,
  edit db: State,
  edit tx: Tx,
  id: Int,
  number: CheckNumber,
  finding: Finding,
  minutes_ago: MinutesAgo = 0,
  pressed_at: Moment? = none,
) -> Receipt {
  // It's saved with the minute that was given, whether it counts or is a repeat.
  claim if succeeds {
    db.added_report(old db, id, result.is_counted)?.done_at
      == presses.minute_given((old tx).now, pressed_at, minutes_ago)
  }

  ago = presses.minutes_ago(tx.now, pressed_at, minutes_ago)
  Logged { is_counted, check } = db.log_check(edit tx, id, number, finding, ago)
  progress = db.progress(user, id)
  Receipt {
    serial: check.serial,
    is_counted,
    done_by: account.name_of(db, check.report.logged.user_id),
    next_due: Calendar(db.settings(user)).near(progress.next_due, tx.now),
    may_undo: is_counted and db.strikable_check(user, id, tx.now) == check.serial,
  }
}

export mutation add_note(edit db: State, edit tx: Tx, id: Int, finding: Finding) {
  db.add_note(tx, id, finding)
}

export mutation strike(edit db: State, edit tx: Tx, id: Int, serial: Text) {
  db.strike_check(tx, id, serial)
}

// One work order, and the repair that's waiting under it.
import calls { Edit, Seen }
import fields
import server/backend { Now, Tx, User }
import ../share/wording
import ./account
import ./plans { Planned }
import ./presses
import ./ranking
import ./repairs { Member, Repair }
import ./rows { Replanning }
import ./shifts { Calendar, Present }
import ./state { State }

pub type Label = rows.Label
pub type Lineup = state.Lineup
pub type MinutesAgo = rows.MinutesAgo
pub type Note = rows.Note
pub type Planning = state.Planning

// `repair` is none while no workaround is in force under this work order.
pub data Overview {
  work_order: Text,
  repair: Repair?,
  lineup: Lineup,
  shifts_a_week: Int,
  planning: Planning,
  planned: Planned?,
}

export query one(user: User, db: State, now: Now, work_order: Label) -> Overview {
  order_key = state.find_order_key(work_order)
  (station, planning) = (db.settings(user), db.planning(user, work_order))
  present = Present(station, now)
  best_first = ranking.ranked(db.workarounds_in_force(user))
  repair = best_first
    .find_where(candidate => candidate.repair_key == :work_order(order_key))
    .map(index => repairs.repair(db, user, present, best_first[index], index + 1))
  Overview {
    work_order: repair?.work_order else work_order,
    repair,
    lineup: db.lineup(user, work_order),
    shifts_a_week: 7 * station.pattern.per_day,
    planned: plans.planned(present, planning.plan),
    planning,
  }
}

// The workarounds that one would join if it had this work order, the oldest first.
export query members(user: User, db: State, work_order: Label) -> List<Member> {
  db.workarounds_under(user, work_order).map(repairs.member)
}

export mutation finish(
  edit db: State,
  edit tx: Tx,
  work_order: Label,
  seen: Seen<Lineup>,
  ticked: List<Int>,
  note: Note,
  minutes_ago: MinutesAgo = 0,
  pressed_at: Moment? = none,
) {
  claim if succeeds {
    every id in ticked {
      db.saved_workaround(id)?.ending is some(ending)
        and ending.at() == presses.minute_given((old tx).now, pressed_at, minutes_ago)
    }
  }

  ago = presses.minutes_ago(tx.now, pressed_at, minutes_ago)
  db.finish_repair(tx, work_order, seen, ticked, note, ago)
}

// ## The plan

// `estimate` and `date` each say how that changed, if it did.
pub data PlanChange { key revision: Int, time: Text, who: Text, estimate: Text, date: Text }

pub PlanChange is fields.Fields

// The latest is first. A query that takes the time is run every few seconds, so this is kept apart.
export query plan_changes(user: User, db: State, work_order: Label) -> List<PlanChange> {
  calendar = Calendar(db.settings(user))
  var changes = List<PlanChange>()
  for index, Replanning { was, now, signed } in reverse db.replannings_of(user, work_order) {
    changes.push(PlanChange {
      revision: index + 1,
      time: calendar.stamp(signed.at),
      who: account.name_of(db, signed.user_id),
      estimate: change(was.hours.map(wording.hours), now.hours.map(wording.hours)),
      date: change(was.date.map(shifts.date_text), now.date.map(shifts.date_text)),
    })
  }

  changes
}

fn change(was: Text?, now: Text?) -> Text {
  if was == now { "" } else { "From {was else "nothing"} to {now else "nothing"}" }
}

export mutation change_plan(
  edit db: State,
  edit tx: Tx,
  work_order: Label,
  planning: Edit<Planning>,
) -> Planning {
  db.change_plan(tx, work_order, planning)
}

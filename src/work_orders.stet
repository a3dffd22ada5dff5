// One work order, and the repair that's waiting under it.
import calls
import server/backend { Now, User }
import ./ranking
import ./repairs { Member, Repair }
import ./rows
import ./state { State }

pub type Label = rows.Label

// `repair` is none while no workaround is in force under this work order.
pub data Overview { work_order: Text, repair: Repair?, shifts_a_week: Int }

export query one(user: User, db: State, now: Now, work_order: Label) -> Overview {
  order_key = rows.words_key(work_order)
  if order_key.is_empty() { fail calls.not_found("There's no such work order.") }
  best_first = ranking.ranked(db.workarounds_in_force(user))
  repair = best_first
    .find_where(candidate => candidate.repair_key == :work_order(order_key))
    .map(index => repairs.repair(db, user, now, best_first[index], index + 1))
  Overview {
    work_order: repair?.work_order else work_order,
    repair,
    shifts_a_week: 7 * db.settings(user).pattern.per_day,
  }
}

// The workarounds that one would join if it had this work order, the oldest first.
export query members(user: User, db: State, work_order: Label) -> List<Member> {
  db.workarounds_under(user, work_order).map(repairs.member)
}

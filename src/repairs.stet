// The repairs that are waiting, with the one that would free the most time first.
import fields
import server/backend { Now, User }
import ../share/saving { Saving }
import ../share/timing { Timing }
import ./plans { Planned }
import ./ranking { Candidate }
import ./rows { Workaround }
import ./shifts { Present }
import ./state { State }

// One of the workarounds that a repair would end.
pub data Member { key id: Int, tag: Text, defect: Text, task: Text, timing: Timing }

// `id` stays with a work order, whichever workarounds come and go. `workarounds` has the oldest
// first, and `tag`, `work_order` and `days_waiting` are that one's.
pub data Repair {
  key id: Text,
  rank: Int,
  tag: Text,
  work_order: Text?,
  workarounds: List<Member>,
  seconds_a_week: Int,
  minutes_spent: Int,
  days_waiting: Int,
  estimate: Int?,
  planned: Planned?,
  payback_days: Int?,
}

pub Repair is fields.Fields

// `seconds_freed` is what the repairs that have lasted give back each week.
pub data Repairs {
  waiting: List<Repair>,
  shifts_a_week: Int,
  repaired_count: Int,
  seconds_freed: Int,
}

export query ranked(user: User, db: State, now: Now) -> Repairs {
  // Each workaround that's in force is in exactly one repair.
  claim succeeds and every row in db.saved_in_force() {
    any line in result.waiting { line.lists(row.0) }
  }

  claim succeeds and every i, line in result.waiting {
    every j in 0..i {
      every member in line.workarounds { not result.waiting[j].lists(member.id) }
    }
  }

  claim succeeds and every i, line in result.waiting { line.rank == i + 1 and line.is_true_of(db) }

  // None is below one that would free less, exactly or by the figures that are shown.
  claim succeeds and every i, line in result.waiting {
    every j in i..result.waiting.size {
      saving.frees_at_least(line.timings(), result.waiting[j].timings())
    }
  }

  claim succeeds and every i in 1..result.waiting.size {
    result.waiting[i - 1].seconds_a_week >= result.waiting[i].seconds_a_week
  }

  present = Present(db.settings(user), now)
  in_force = db.workarounds_in_force(user)
  best_first = ranking.ranked(in_force)
  var waiting = List<Repair>()
  for index, candidate in best_first {
    invariant waiting.size == index
    invariant every i, line in waiting { line.rank == i + 1 and line.shows(best_first[i]) }

    waiting.push(repair(db, user, present, candidate, index + 1))
  }

  prove every i in 0..waiting.size { waiting[i].is_true_of(db) } by {
    shows_what_is_saved(waiting[i], best_first[i], db)
  }

  prove every i in 0..waiting.size {
    every row in in_force {
      waiting[i].lists(row.0) == (ranking.repair_key(row) == best_first[i].repair_key)
    }
  } by {
    lists_its_own(waiting[i], best_first[i], db, row)
  }

  prove every i in 0..waiting.size {
    every j in 0..i {
      every k in 0..waiting[i].workarounds.size {
        not waiting[j].lists(waiting[i].workarounds[k].id)
      }
    }
  } by {
    row = best_first[i].workarounds[k]
    prove in_force.has(row) and ranking.repair_key(row) == best_first[i].repair_key
    lists_its_own(waiting[j], best_first[j], db, row)
  }

  prove every i in 0..waiting.size {
    every j in i..waiting.size {
      saving.frees_at_least(waiting[i].timings(), waiting[j].timings())
    }
  }

  prove every i in 1..waiting.size {
    waiting[i - 1].seconds_a_week >= waiting[i].seconds_a_week
  } by {
    saving.rounding_keeps_order(waiting[i - 1].timings(), waiting[i].timings())
  }

  repaired = lasting_repairs(db.all_workarounds(user))
  Repairs {
    waiting,
    shifts_a_week: 7 * db.settings(user).pattern.per_day,
    repaired_count: Set.of(repaired.map(ranking.repair_key)).size,
    seconds_freed: Saving.of(ranking.timings(repaired)).seconds_a_week(),
  }
}

// The workarounds that repairs have done away with. A defect that has come back counts for nothing
// while it's in force, and then once, by its newest repair.
fn lasting_repairs(oldest_first: [(Int, Workaround)]) -> List<(Int, Workaround)> {
  var repaired = Map<(Text, Text), (Int, Workaround)>(), in_force = Set<(Text, Text)>()
  for (id, workaround) in oldest_first {
    details = workaround.details
    match workaround.ending?.reason {
      some(:repaired) => repaired[details.check_key()] = (id, workaround)
      some(:withdrawn) => {}
      none => _ = in_force.add(details.check_key())
    }
  }

  repaired.retain((key, _) => not in_force.has(key))
  repaired.values()
}

pub fn repair(db: State, user: User, present: Present, candidate: Candidate, rank: Int) -> Repair {
  claim result.rank == rank and result.shows(candidate)

  (_, oldest) = candidate.workarounds[0]
  plan = db.planning(user, oldest.details.work_order).plan
  Repair {
    id: match candidate.repair_key {
      :work_order(order_key) => "order {order_key}"
      :alone(id) => "workaround {id}"
    },
    rank,
    tag: oldest.details.tag,
    work_order: if candidate.repair_key is :alone(_) { none } else { oldest.details.work_order },
    workarounds: candidate.workarounds.map(member),
    seconds_a_week: candidate.saving.seconds_a_week(),
    minutes_spent: candidate.workarounds.sum(row => db.minutes_spent(user, row.0)),
    days_waiting: (present.now - oldest.recorded.at) / 24h,
    estimate: plan.hours,
    planned: plans.planned(present, plan),
    payback_days: plan.hours.map(hours => candidate.saving.days_to_free(hours)),
  }
}

pub fn member(row: (Int, Workaround)) -> Member {
  details = row.1.details
  Member {
    id: row.0,
    tag: details.tag,
    defect: details.defect,
    task: details.task,
    timing: details.timing,
  }
}

// ## The terms for those claims

spec fn Repair.lists(self, id: Int) -> Bool {
  any member in @workarounds { member.id == id }
}

spec fn Repair.timings(self) -> [Timing] { @workarounds.map(member => member.timing) }

// It has its first workaround and all that wait on the same repair, as they're saved, and no
// others.
spec fn Repair.is_true_of(self, db: State) -> Bool {
  first = @workarounds.first() else return false
  oldest = db.saved_workaround(first.id) else return false
  saved = db.saved_in_force()
    .filter(row => ranking.repair_key(row) == ranking.repair_key((first.id, oldest)))
  @workarounds.size == saved.size
    and (every i, member in @workarounds { member.is_true_of(saved[i]) })
    and @tag == oldest.details.tag
    and @seconds_a_week == saving.weekly_cost(@timings())
}

spec fn Member.is_true_of(self, row: (Int, Workaround)) -> Bool {
  details = row.1.details
  (@id, @tag, @defect, @task, @timing)
    == (row.0, details.tag, details.defect, details.task, details.timing)
}

spec fn Repair.shows(self, candidate: Candidate) -> Bool {
  @workarounds.size == candidate.workarounds.size
    and (every i, member in @workarounds { member.is_true_of(candidate.workarounds[i]) })
    and identical(@timings(), ranking.timings(candidate.workarounds))
    and @tag == candidate.workarounds.first()?.1.details.tag
    and @seconds_a_week == candidate.saving.weekly_cost()
}

proof fn shows_what_is_saved(line: Repair, candidate: Candidate, db: State) {
  require line.shows(candidate), candidate.is_true_of(db.saved_in_force())
  require every row in db.saved_in_force() { db.saved_workaround(row.0) == row.1 }
  claim line.is_true_of(db)
}

proof fn lists_its_own(line: Repair, candidate: Candidate, db: State, row: (Int, Workaround)) {
  require line.shows(candidate), candidate.is_true_of(db.saved_in_force())
  require every saved in db.saved_in_force() { db.saved_workaround(saved.0) == saved.1 }
  require db.saved_in_force().has(row)
  claim line.lists(row.0) == (ranking.repair_key(row) == candidate.repair_key)

  if candidate.workarounds.find(row) is some(i) { prove line.workarounds[i].id == row.0 }
}

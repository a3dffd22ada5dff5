// The repairs that are waiting, with the one that would free the most time first.
import fields
import server/backend { Now, User }
import ../share/timing { Timing }
import ./ranking { Candidate }
import ./rows { Workaround }
import ./state { State }

pub data Repair {
  key id: Int,
  rank: Int,
  tag: Text,
  defect: Text,
  work_order: Text,
  timing: Text,
  seconds_a_week: Int,
  minutes_spent: Int,
  days_waiting: Int,
}

pub Repair is fields.Fields

// `seconds_freed` is what the repairs that have lasted give back each week.
pub data Repairs {
  waiting: List<Repair>,
  shifts_a_week: Int,
  repaired_count: Int,
  seconds_freed: Int,
}

export query ranked(user: User, db: State, now: Now) -> Repairs {
  // It has each workaround that's in force once, with what its saved timing costs.
  claim succeeds
    and is_permutation(result.waiting.map(line => line.id), db.saved_in_force().map(row => row.0))
  claim succeeds and every i, line in result.waiting {
    line.rank == i + 1
      and db.saved_workaround(line.id) is some(saved)
      and line.tag == saved.details.tag
      and line.seconds_a_week == weekly_cost(saved.details.timing)
  }

  // None is below one that would free less, exactly or by the figures that are shown.
  claim succeeds and every i, line in result.waiting {
    every j in i..result.waiting.size {
      db.saved_workaround(line.id) is some(higher)
        and db.saved_workaround(result.waiting[j].id) is some(lower)
        and ranking.frees_at_least(higher.details.timing, lower.details.timing)
    }
  }

  claim succeeds and every i in 1..result.waiting.size {
    result.waiting[i - 1].seconds_a_week >= result.waiting[i].seconds_a_week
  }

  candidates = db.workarounds_in_force(user)
    .map(((id, workaround)) => { Candidate { id, timing: workaround.details.timing } })

  best_first = ranking.ranked(candidates)
  prove every candidate in best_first {
    db.saved_workaround(candidate.id)?.details.timing == candidate.timing
  }

  var waiting = List<Repair>()
  for index, candidate in best_first {
    invariant waiting.size == index
    invariant every i, line in waiting {
      line.id == best_first[i].id
        and line.rank == i + 1
        and db.saved_workaround(line.id)?.details.tag == line.tag
        and line.seconds_a_week == weekly_cost(best_first[i].timing)
    }

    waiting.push(repair(db, user, now, candidate.id, index + 1))
  }

  prove waiting.map(line => line.id) == best_first.map(candidate => candidate.id)
  prove candidates.map(candidate => candidate.id) == db.saved_in_force().map(row => row.0)
  proof permutation_map(best_first, candidates, candidate => candidate.id)
  prove every i in 1..best_first.size {
    weekly_cost(best_first[i - 1].timing) >= weekly_cost(best_first[i].timing)
  } by {
    rounding_keeps_order(best_first[i - 1].timing, best_first[i].timing)
  }

  repaired = lasting_repairs(db.all_workarounds(user))
  Repairs {
    waiting,
    shifts_a_week: 7 * db.settings(user).pattern.per_day,
    repaired_count: repaired.size,
    seconds_freed: repaired.sum(timing => timing.seconds_a_week()),
  }
}

// The timings of the checks that repairs have done away with. A defect that has come back counts
// for nothing while it's in force, and then once, by its newest repair.
fn lasting_repairs(oldest_first: [(Int, Workaround)]) -> List<Timing> {
  var repaired = Map<(Text, Text), Timing>(), in_force = Set<(Text, Text)>()
  for (_, workaround) in oldest_first {
    details = workaround.details
    match workaround.ending?.reason {
      some(:repaired) => repaired[details.check_key()] = details.timing
      some(:withdrawn) => {}
      none => _ = in_force.add(details.check_key())
    }
  }

  repaired.retain((key, _) => not in_force.has(key))
  repaired.values()
}

// In seconds, rounded down.
spec fn weekly_cost(timing: Timing) -> Int {
  timing.minutes * 60 * (7 * 24 * 60) / (timing.every * timing.unit.length)
}

proof fn rounding_keeps_order(a: Timing, b: Timing) {
  claim if ranking.frees_at_least(a, b) { weekly_cost(a) >= weekly_cost(b) }

  quotients_in_order(
    a.minutes * 60 * (7 * 24 * 60),
    a.every * a.unit.length,
    b.minutes * 60 * (7 * 24 * 60),
    b.every * b.unit.length,
  )
}

proof fn quotients_in_order(a: Int, x: Int, b: Int, y: Int) {
  require a >= 0 and b >= 0 and x > 0 and y > 0
  claim if a * y >= b * x { a / x >= b / y }

  if a * y >= b * x {
    prove b / y * y * x <= b * x
    prove b / y * x <= a
  }
}

fn repair(db: State, user: User, now: Moment, id: Int, rank: Int) -> Repair {
  workaround = db.workaround(user, id)
  details = workaround.details
  Repair {
    id,
    rank,
    tag: details.tag,
    defect: details.defect,
    work_order: details.work_order,
    timing: details.timing.summary(),
    seconds_a_week: details.timing.seconds_a_week(),
    minutes_spent: db.minutes_spent(user, id),
    days_waiting: (now - workaround.recorded.at) / 24h,
  }
}

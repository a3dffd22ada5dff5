// The repairs that are waiting, with the one that would free the most time first.
import fields
import server/backend { Now, User }
import ./ranking { Candidate }
import ./state { State }

pub data Repair {
  key id: Int,
  rank: Int,
  tag: Text,
  defect: Text,
  work_order: Text,
  timing: Text,
  seconds_a_week: Int,
  minutes_spent: Int,
  days_waiting: Int,
}

pub Repair is fields.Fields

// `seconds_freed` is what the repairs that have been made give back each week.
pub data Repairs {
  waiting: List<Repair>,
  shifts_a_week: Int,
  repaired_count: Int,
  seconds_freed: Int,
}

export query ranked(user: User, db: State, now: Now) -> Repairs {
  candidates = db.workarounds_in_force(user)
    .map(((id, workaround)) => { Candidate { id, timing: workaround.details.timing } })

  var waiting = List<Repair>()
  for index, candidate in ranking.ranked(candidates) {
    waiting.push(repair(db, user, now, candidate.id, index + 1))
  }

  repaired =
    db.all_workarounds(user).filter(((_, workaround)) => workaround.ending?.reason == :repaired)
  Repairs {
    waiting,
    shifts_a_week: 7 * db.settings(user).pattern.per_day,
    repaired_count: repaired.size,
    seconds_freed: repaired.sum(((_, workaround)) => workaround.details.timing.seconds_a_week()),
  }
}

fn repair(db: State, user: User, now: Moment, id: Int, rank: Int) -> Repair {
  workaround = db.workaround(user, id)
  details = workaround.details
  Repair {
    id,
    rank,
    tag: details.tag,
    defect: details.defect,
    work_order: details.work_order,
    timing: details.timing.summary(),
    seconds_a_week: details.timing.seconds_a_week(),
    minutes_spent: db.minutes_spent(user, id),
    days_waiting: (now - workaround.recorded.at) / 24h,
  }
}

// How much of a shift the checks take.
import ../share/timing { Count, Timing }

// A check that has been done, or is expected to be, on the workaround `id`.
pub data Job { id: Int, at: Moment, minutes: Count }

pub data Load { checks: Int, minutes: Int }

// The checks that one workaround needs before `until`, if each is done when it falls due. One
// that's overdue is taken to be done now, and just once, since the clock restarts from it.
pub fn forecast(id: Int, timing: Timing, due_at: Moment, now: Moment, until: Moment) -> List<Job> {
  claim every job in result {
    job.id == id and job.minutes == timing.minutes and now <= job.at < until
  }

  claim if max(due_at, now) < until {
    result.first()?.at == max(due_at, now)
  } else {
    result.is_empty()
  }

  claim every i in 1..result.size { result[i].at == result[i - 1].at + timing.interval() }
  claim if result.last() is some(job) { job.at + timing.interval() >= until }
  claim every period: Period {
    if period.until <= until {
      count_in(result, period) == times_due(max(due_at, now), timing, period)
        and minutes_in(result, period) == minutes_due(max(due_at, now), timing, period)
    }
  }

  var jobs = List<Job>(), at = max(due_at, now)
  while at < until {
    invariant every period: Period {
      if period.until <= until {
        count_in(jobs, period) + times_due(at, timing, period)
            == times_due(max(due_at, now), timing, period)
          and minutes_in(jobs, period) + minutes_due(at, timing, period)
            == minutes_due(max(due_at, now), timing, period)
      }
    }

    jobs.push(Job { id, at, minutes: timing.minutes })
    at += timing.interval()
  }

  jobs
}

// A check belongs to the shift in which it's done. One that's on the dot belongs to the new shift.
pub fn load(jobs: [Job], from: Moment, until: Moment) -> Load {
  claim result.checks == jobs.count(job => from <= job.at < until)
  claim result.minutes == jobs.sum(job => if from <= job.at < until { job.minutes } else { 0 })

  var total = Load { checks: 0, minutes: 0 }
  for job in jobs {
    if job.at < from or job.at >= until { continue }
    total.checks += 1
    total.minutes += job.minutes
  }

  total
}

// Wherever a shift change falls, no minute is lost at it, or counted on both sides.
pub proof fn handover_loses_nothing(jobs: [Job], start: Moment, handover: Moment, end: Moment) {
  require start <= handover <= end
  claim load(jobs, start, handover).minutes + load(jobs, handover, end).minutes
    == load(jobs, start, end).minutes
}

pub type Available = Int where it >= 1

// To the nearest whole percent.
pub fn percent_of(minutes: Int, available: Available) -> Int {
  (200 * minutes + available) / (2 * available)
}

// ## The terms of the claims

pub spec data Period { from: Moment, until: Moment }

pub spec fn Period.has(self, at: Moment) -> Bool { @from <= at < @until }

pub spec fn count_in(jobs: [Job], period: Period) -> Int { jobs.count(job => period.has(job.at)) }

pub spec fn minutes_in(jobs: [Job], period: Period) -> Int {
  jobs.sum(job => if period.has(job.at) { job.minutes } else { 0 })
}

// How many checks fall in the period, if one is done at `first` and another every interval after.
pub spec fn times_due(first: Moment, timing: Timing, period: Period) -> Int {
  decreases period.until.micros() - first.micros()

  if first >= period.until { return 0 }
  Int(period.has(first))
    + times_due(first + 1m * (timing.every * timing.unit.length), timing, period)
}

pub spec fn minutes_due(first: Moment, timing: Timing, period: Period) -> Int {
  timing.minutes * times_due(first, timing, period)
}

// Which repairs would free the most time.
import ../share/timing { Timing }

pub data Candidate { id: Int, timing: Timing }

// A repair frees its check's minutes once in every interval. These are compared as exact fractions,
// so rounding can't swap two of them. Ties stay in the order that they're given.
pub fn ranked(candidates: [Candidate]) -> List<Candidate> {
  claim is_permutation(result, candidates)
  claim every i in 0..result.size {
    every j in i..result.size { frees_at_least(result[i].timing, result[j].timing) }
  }

  var ranking: List<Candidate> = copy candidates
  prove every a in candidates {
    every b in candidates {
      every c in candidates {
        if frees_more(a.timing, c.timing) {
          frees_more(a.timing, b.timing) or frees_more(b.timing, c.timing)
        }
      }
    }
  } by {
    is_an_order(a.timing, b.timing, c.timing)
  }

  ranking.sort_with((a, b) => frees_more(a.timing, b.timing))
  ranking
}

fn frees_more(a: Timing, b: Timing) -> Bool {
  a.minutes * b.interval_minutes() > b.minutes * a.interval_minutes()
}

// A sort needs to know that the comparison can't go round in a circle.
proof fn is_an_order(a: Timing, b: Timing, c: Timing) {
  claim if frees_more(a, c) { frees_more(a, b) or frees_more(b, c) }

  fractions_chain(
    a.minutes,
    a.interval_minutes(),
    b.minutes,
    b.interval_minutes(),
    c.minutes,
    c.interval_minutes(),
  )
}

// If a/x <= b/y and b/y <= c/z, then a/x <= c/z.
proof fn fractions_chain(a: Int, x: Int, b: Int, y: Int, c: Int, z: Int) {
  require x > 0 and y > 0 and z > 0
  claim if a * y <= b * x and b * z <= c * y { a * z <= c * x }

  if a * y <= b * x and b * z <= c * y {
    prove a * y * z <= b * x * z
    prove b * z * x <= c * y * x
    prove (a * z) * y <= (c * x) * y
  }
}

// In a stretch of time that's both intervals multiplied, each check is done a whole number of
// times.
pub spec fn frees_at_least(a: Timing, b: Timing) -> Bool {
  (times_a, times_b) = (b.every * b.unit.length, a.every * a.unit.length)
  times_a * a.minutes >= times_b * b.minutes
}

// Which workarounds are one repair, and which repairs would free the most time.
import ../share/saving { Saving }
import ../share/timing { Timing }
import ./rows { Workaround }
import ./state

// Workarounds with the same key are one repair.
pub type RepairKey = work_order(Text) | alone(id: Int)

pub fn repair_key(row: (Int, Workaround)) -> RepairKey {
  if row.1.details.order_key() is some(order_key) { :work_order(order_key) } else { :alone(row.0) }
}

// The ranking's claims share that function with the code, so this holds it to the rule.
pub proof fn keys_say_what_is_one_repair(a: (Int, Workaround), b: (Int, Workaround)) {
  claim (repair_key(a) == repair_key(b)) == state.is_one_repair(a, b)
}

pub data Candidate { repair_key: RepairKey, workarounds: List<(Int, Workaround)>, saving: Saving }

pub spec fn Candidate.is_true_of(self, in_force: [(Int, Workaround)]) -> Bool {
  @workarounds.size > 0
    and identical(@workarounds, in_force.filter(row => repair_key(row) == @repair_key))
    and @saving.is_sum_of(timings(@workarounds))
}

// Savings are compared exactly, so rounding can't swap two of them. Repairs that tie stay in the
// order of their first workarounds.
pub fn ranked(in_force: [(Int, Workaround)]) -> List<Candidate> {
  claim every row in in_force {
    any candidate in result { candidate.repair_key == repair_key(row) }
  }

  claim result.all_distinct(candidate => candidate.repair_key)
  claim every candidate in result { candidate.is_true_of(in_force) }
  claim every i in 0..result.size {
    every j in i..result.size {
      saving.frees_at_least(timings(result[i].workarounds), timings(result[j].workarounds))
    }
  }

  var ranking = List<Candidate>()
  for key, workarounds in in_force.group_by(repair_key) {
    ranking.push(Candidate {
      repair_key: key,
      workarounds,
      saving: Saving.of(timings(workarounds)),
    })
  }

  ranking.sort_with((a, b) => a.saving.is_more_than(b.saving))
  ranking
}

pub fn timings(workarounds: [(Int, Workaround)]) -> List<Timing> {
  workarounds.map(row => row.1.details.timing)
}

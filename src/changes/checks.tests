// Plays random days on one workaround, and compares its clock with a plain model.
import ../../share/timing { Timing }
import ../fixtures { gauge, minute }

type Wait = Int where 0 <= it <= 200
type Ago = Int where 0 <= it <= 300
type Interval = Int where 11 <= it <= 180

// `look` is an operator reading the list, whose later `log` is for the check that they saw then.
type Step =
  | wait(Wait)
  | look(is_ann: Bool)
  | log(is_ann: Bool, ago: Ago)
  | strike
  | retime(Interval)
  | change_shifts

// Times are minutes since the workaround was recorded. The model has no numbers for its checks, and
// goes by whether each operator has looked at the list since one was logged.
data Done { at: Int, is_news_to_ann: Bool = true, is_news_to_bo: Bool = true }

// `done` is in the order of logging, and `retimings` has each new interval after its time.
data Model {
  now: Int = 0,
  interval: Int = 60,
  retimings: List<(Int, Int)> = [],
  done: List<Done> = [],
}

fn Model.apply(edit self, step: Step) {
  match step {
    :wait(minutes) => @now += minutes
    :look(is_ann) => for edit done in @done {
      if is_ann { done.is_news_to_ann = false } else { done.is_news_to_bo = false }
    }
    :log(is_ann, ago) => {
      at = @now - ago
      shorter = min(@interval, @retimings.last_where(it => it.0 < at)?.1 else 60)
      is_new = @done.all(done => {
        is_news = if is_ann { done.is_news_to_ann } else { done.is_news_to_bo }
        (at - done.at).abs() * (if is_news { 1 } else { 2 }) >= shorter
      })

      if is_new and at >= 0 { @done.push(Done { at }) }
    }
    :strike => _ = @done.pop()
    :retime(interval) => {
      @interval = interval
      @retimings.push((@now, interval))
    }
    :change_shifts => {}
  }
}

// Each step is taken partway through its minute.
fn supervisor_at(now: Int) -> Tx {
  saved_state.fake_tx("sue", minute(now) + 40s, Role.supervisor.rank)
}

// `shown` has the number that each operator's list showed when they last looked.
fn take_step(edit db: State, edit shown: Map<Bool, Int>, model: Model, step: Step) {
  var tx = supervisor_at(model.now)
  workaround = db.find_workaround(1)
  match step {
    :wait(_) => {}
    :look(is_ann) => shown[is_ann] = db.progress_of(1, workaround).next_number
    :log(is_ann, ago) => {
      _ = db.log_check(edit tx, 1, shown.get(is_ann) else 1, Finding {}, ago) catch e {
        expect ago > model.now and e.field == "minutes_ago"
        return
      }
    }
    :strike => if db.last_logged(1) is some(check) { db.strike_check(tx, 1, check.serial) }
    :retime(every) => {
      retimed = Details {
        ..workaround.details,
        timing: Timing { every, unit: :minutes, minutes: 10 },
      }

      _ = db.revise_workaround(tx, 1, Edit.of(workaround.details, retimed))
    }
    :change_shifts => _ = db.set_up_station(tx, Edit.of(db.station, Station { pattern: :three }))
  }
}

test "the clock and the minutes spent follow a plain model" (steps: List<Step>) {
  var db = State {}, shown = Map<Bool, Int>(), model = Model {}
  _ = db.record_workaround(supervisor_at(0), gauge("LT-1"))
  for step in steps {
    take_step(edit db, edit shown, model, step)
    model.apply(step)
    due = model.done.map(done => done.at + model.interval).max() else 0
    expect db.progress_of(1, db.find_workaround(1)).next_due == minute(due)
    expect db.checks.sum_by(it => it.minutes, 1) == 10 * model.done.size
  }
}

// `turn` decides the order in which they're logged.
data RealCheck { delay: u8, turn: u8, looks_first: Bool }
type RealChecks = List<RealCheck> where 1 <= it.size <= 8

test "checks that were each done once they were due all count, in any order, and only once" (
  real: RealChecks,
) {
  var db = State {}, tx = supervisor_at(720), timed = List<(Int, RealCheck)>(), due = 0
  _ = db.record_workaround(supervisor_at(0), gauge("LT-1"))
  for check in real {
    at = due + check.delay % 30
    timed.push((at, check))
    due = at + 60
  }

  var number = 1
  for (at, check) in timed.sorted_by(it => it.1.turn) {
    if check.looks_first {
      number = db.progress_of(1, db.find_workaround(1)).next_number
    }

    for _ in 0..2 { _ = db.log_check(edit tx, 1, number, Finding {}, 720 - at) }
  }

  progress = db.progress_of(1, db.find_workaround(1))
  expect (progress.count, progress.next_due) == (real.size, minute(due))
}

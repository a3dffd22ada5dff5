// The terms that claims about the station's rows are written in, and the lemmas about them. None of
// this is built, so the code that they judge can't share a slip with them.
part of state

// ## Workarounds

pub spec fn State.saved_workaround(self, id: Int) -> Workaround? { @workarounds.row(id) }
pub spec fn State.saved_workarounds(self) -> [(Int, Workaround)] { @workarounds.entries() }

pub spec fn State.saved_in_force(self) -> [(Int, Workaround)] {
  @workarounds.entries().filter(row => row.1.ending is none)
}

spec fn State.is_in_force(self, id: Int) -> Bool {
  @workarounds.row(id) is some(workaround) and workaround.ending is none
}

spec fn State.has_check_like(self, details: Details, besides: Int?) -> Bool {
  any id: Int {
    id != besides
      and @workarounds.row(id) is some(other)
      and other.ending is none
      and unicode.name_key(other.details.tag) == unicode.name_key(details.tag)
      and unicode.name_key(other.details.task) == unicode.name_key(details.task)
  }
}

// Whether every handover up to `now` still finds this workaround as it did before.
spec fn State.keeps_the_past(self, before: State, id: Int, now: Moment) -> Bool {
  was = before.workarounds.row(id) else return false
  workaround = @workarounds.row(id) else return false
  every handover: Moment {
    if handover <= now {
      workaround.timing_before(handover) == was.timing_before(handover)
        and workaround.was_in_force_before(handover) == was.was_in_force_before(handover)
    }
  }
}

// ## Checks

pub spec fn State.due_time(self, id: Int, workaround: Workaround) -> Moment {
  timing = workaround.details.timing
  last =
    @checks.row((id, min(@checks.count_in(:under(id)), 1 << 50))) else return workaround.recorded.at
  last.report.done_at + 1m * (timing.every * timing.unit.length)
}

pub spec fn State.saved_checks(self) -> [((Int, Int), Check)] { @checks.entries() }

pub spec fn State.listed_number(self, id: Int) -> Int {
  @checks.count_under(id) + @remarks.count_by(it => it.struck_from, id) + 1
}

// Whether a check stands that was logged after a list showed this number.
spec fn State.has_check_since(self, id: Int, number: Int) -> Bool {
  any position: Int {
    @checks.row((id, position)) is some(check) and check.number >= number
  }
}

spec fn State.is_new_check(self, id: Int, number: Int, done_at: Moment) -> Bool {
  timing = @workarounds.row(id)?.details.timing else return false
  count = @checks.count_under(id)
  last = @checks.row((id, count)) else return number > count
  gap = done_at - last.report.done_at
  number > max(count, last.number)
    and (gap >= 30m or gap * 2 >= 1m * (timing.every * timing.unit.length))
}

spec fn State.is_due(self, id: Int, number: Int, now: Moment) -> Bool {
  workaround = @workarounds.row(id) else return false
  (timing, minute) = (workaround.details.timing, now.round_down(1m))
  count = @checks.count_under(id)
  has_waited = if @checks.row((id, count)) is some(last) {
    last.number < number
      and minute - last.report.done_at >= 1m * (timing.every * timing.unit.length)
  }

  workaround.ending is none
    and workaround.recorded.at <= minute
    and count < number <= @listed_number(id)
    and has_waited
}

spec fn report_as_given(tx: Tx, finding: Finding, minutes_ago: MinutesAgo) -> Report {
  minute = tx.now.round_down(1m)
  Report {
    done_at: minute - 1m * minutes_ago,
    finding,
    logged: Signature { user_id: tx.user_id, at: minute },
  }
}

spec fn State.takes_report(self, tx: Tx, id: Int, report: Report) -> Bool {
  workaround = @workarounds.row(id) else return false
  tx.role >= Role.operator.rank
    and workaround.ending is none
    and workaround.recorded.at <= report.done_at
}

spec fn State.only_adds_remark(self, before: State, id: Int, remark: Remark) -> Bool {
  place = (id, before.remarks.count_under(id) + 1)
  @remarks.row(place) == remark
    and @remarks.differs_only_at(before.remarks, place)
    and identical(self, State { ..before, remarks: @remarks })
}

// ## Valid states

// True of every state that a server is ever in. The code takes the check in a workaround's last
// position for its latest, which rests on this.
pub spec fn State.is_valid(self) -> Bool {
  every key: (Int, Int) {
    if @checks.row(key) is some(check) { @fits_in(key, check) }
  }
}

spec fn State.fits_in(self, key: (Int, Int), check: Check) -> Bool {
  count = @checks.count_in(:under(key.0))
  if not (1 <= key.1 <= min(count, 1 << 50)) { return false }
  next = @checks.row((key.0, key.1 + 1)) else return key.1 == count
  key.1 == count or check.report.done_at < next.report.done_at and check.number <= next.number
}

pub proof fn new_state_is_valid() { claim State {}.is_valid() }

// No check that stands was done or logged after the one in the last position.
spec fn State.has_latest_last(self, id: Int) -> Bool {
  every position: Int { @is_before_last(id, position) }
}

spec fn State.is_before_last(self, id: Int, position: Int) -> Bool {
  check = @checks.row((id, position)) else return true
  count = @checks.count_in(:under(id))
  if not (1 <= count <= 1 << 50) { return false }
  last = @checks.row((id, count)) else return false
  check.report.done_at <= last.report.done_at and check.number <= last.number
}

proof fn State.latest_is_last(self, id: Int) {
  require @is_valid()
  claim @has_latest_last(id)

  prove every position: Int { @is_before_last(id, position) } by { @leads_to_last(id, position) }
}

proof fn State.leads_to_last(self, id: Int, position: Int) {
  require @is_valid()
  claim @is_before_last(id, position)
  decreases (1 << 50) - position

  if 1 <= position < 1 << 50 { @leads_to_last(id, position + 1) }
}

// ## Lists

proof fn same_members<T: Exact>(a: [T], b: [T]) {
  require a.all_distinct(x => x), b.all_distinct(x => x)
  require every x in a { b.has(x) }
  require every x in b { a.has(x) }
  claim is_permutation(a, b)

  prove every x in a + b { a.count_of(x) == b.count_of(x) } by {
    at_most_once(a, x)
    at_most_once(b, x)
    count_of_positive(a, x)
    count_of_positive(b, x)
  }
}

proof fn at_most_once<T: Exact>(items: [T], x: T) {
  require items.all_distinct(item => item)
  claim items.count_of(x) <= 1

  if items.size > 0 {
    at_most_once(items[..items.size - 1], x)
    count_of_last(items, x)
    count_of_positive(items[..items.size - 1], x)
  }
}

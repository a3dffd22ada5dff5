// The terms that claims about the station's rows are written in, and the lemmas about them. None of
// this is built, so the code that they judge can't share a slip with them.
part of state

// The store only promises to count up to this many rows, so claims that go by a count stop there.
const most_rows_counted = 1 << 50

// ## Workarounds

pub spec fn State.saved_workaround(self, id: Int) -> Workaround? { @workarounds.row(id) }
pub spec fn State.saved_workarounds(self) -> [(Int, Workaround)] { @workarounds.entries() }

pub spec fn State.saved_in_force(self) -> [(Int, Workaround)] {
  @workarounds.entries().filter(row => row.1.ending is none)
}

spec fn State.is_in_force(self, id: Int) -> Bool {
  @workarounds.row(id) is some(workaround) and workaround.ending is none
}

spec fn State.has_check_like(self, details: Details, besides: Int?) -> Bool {
  any id: Int {
    id != besides
      and @workarounds.row(id) is some(other)
      and other.ending is none
      and is_same_check(other.details, details)
  }
}

spec fn is_same_check(a: Details, b: Details) -> Bool {
  rows.words_key(a.tag) == rows.words_key(b.tag)
    and rows.words_key(a.task) == rows.words_key(b.task)
}

pub spec fn is_one_repair(a: (Int, Workaround), b: (Int, Workaround)) -> Bool {
  a.1.details.order_key() == b.1.details.order_key()
    and (a.1.details.order_key() is not none or a.0 == b.0)
}

spec fn State.waits_on(self, id: Int, order_key: Text) -> Bool {
  workaround = @workarounds.row(id) else return false
  workaround.ending is none and workaround.details.order_key() == order_key
}

// By the rules, every edit adds one of these records, and none is ever dropped.
spec fn State.edit_count(self, id: Int) -> Int {
  (@workarounds.row(id)?.retimings.size else 0) + @rewordings.count_under(id)
}

// Whether every handover up to `now` still finds this workaround as it did before.
spec fn State.keeps_the_past(self, before: State, id: Int, now: Moment) -> Bool {
  was = before.workarounds.row(id) else return false
  workaround = @workarounds.row(id) else return false
  every handover: Moment {
    if handover <= now {
      workaround.timing_before(handover) == was.timing_before(handover)
        and workaround.was_in_force_before(handover) == was.was_in_force_before(handover)
    }
  }
}

// Whether no handover after `ended_at` carries this workaround over.
spec fn State.is_gone_after(self, id: Int, ended_at: Moment) -> Bool {
  workaround = @workarounds.row(id) else return false
  every handover: Moment {
    if handover > ended_at { not workaround.was_in_force_before(handover) }
  }
}

spec fn State.could_have_ended(self, id: Int, now: Moment, minutes_ago: Int) -> Bool {
  workaround = @workarounds.row(id) else return false
  @allows_ending(id, workaround, now.round_down(1m) - 1m * minutes_ago, minutes_ago)
}

// What was saved while the server's clock was fast doesn't stop an ending in the present minute.
spec fn State.allows_ending(
  self,
  id: Int,
  workaround: Workaround,
  at: Moment,
  minutes_ago: Int,
) -> Bool {
  workaround.recorded.at <= at
    and (minutes_ago == 0 or @is_unchecked_after(id, at) and @is_unedited_after(id, workaround, at))
}

spec fn State.is_unchecked_after(self, id: Int, at: Moment) -> Bool {
  @is_unrepeated_after(id, at) and every key: (Int, Int) {
    if key.0 == id and @checks.row(key) is some(check) { check.report.done_at <= at }
  }
}

spec fn State.is_unrepeated_after(self, id: Int, at: Moment) -> Bool {
  every key: (Int, Int) {
    if key.0 == id and @remarks.row(key) is some(remark) and remark.kind is :repeat {
      remark.report.done_at <= at
    }
  }
}

spec fn State.is_unedited_after(self, id: Int, workaround: Workaround, at: Moment) -> Bool {
  (every retiming in workaround.retimings { retiming.signed.at <= at }) and every key: (Int, Int) {
    if key.0 == id and @rewordings.row(key) is some(rewording) { rewording.signed.at <= at }
  }
}

// ## Plans

pub spec fn State.saved_planning(self, order_key: Text) -> Planning {
  revision = min(@replannings.count_in(:under(order_key)), most_rows_counted)
  latest = @replannings.row((order_key, revision)) else return Planning { revision }
  Planning { plan: latest.now, revision }
}

// ## Checks

pub spec fn State.due_time(self, id: Int, workaround: Workaround) -> Moment {
  last = latest_time(@checks.entries(), id) else return workaround.recorded.at
  last + interval_of(workaround.details.timing)
}

// When one workaround's check was last done.
spec fn latest_time(saved: [((Int, Int), Check)], id: Int) -> Moment? {
  claim every row in saved {
    if row.0.0 == id { result is some(latest) and row.1.report.done_at <= latest }
  }

  claim if result is some(latest) {
    any row in saved { row.0.0 == id and row.1.report.done_at == latest }
  }

  (key, check) = saved.last() else return none
  others = latest_time(saved[..saved.size - 1], id)
  if key.0 != id { return others }
  max(check.report.done_at, others else check.report.done_at)
}

spec fn interval_of(timing: Timing) -> Duration { 1m * (timing.every * timing.unit.length) }

pub spec fn State.saved_checks(self) -> [((Int, Int), Check)] { @checks.entries() }

// The check that follows those that the workaround had before, or else the remark that does.
pub spec fn State.added_report(self, before: State, id: Int, is_counted: Bool) -> Report? {
  if is_counted {
    @checks.row((id, before.checks.count_under(id) + 1))?.report
  } else {
    @remarks.row((id, before.remarks.count_under(id) + 1))?.report
  }
}

pub spec fn State.listed_number(self, id: Int) -> Int {
  @checks.count_under(id) + @remarks.count_by(it => it.struck_from, id) + 1
}

spec fn State.is_new_check(
  self,
  id: Int,
  workaround: Workaround,
  number: Int,
  done_at: Moment,
) -> Bool {
  every position: Int {
    if @checks.row((id, position)) is some(check) {
      gap = max(done_at - check.report.done_at, check.report.done_at - done_at)
      was_seen = position < number and check.number < number
      spans_an_interval(if was_seen { gap * 2 } else { gap }, workaround, done_at)
    }
  }
}

// Either its present interval will do, or the one that it had when a check was done.
spec fn spans_an_interval(span: Duration, workaround: Workaround, done_at: Moment) -> Bool {
  span >= interval_of(workaround.details.timing)
    or span >= interval_of(workaround.timing_before(done_at))
}

spec fn State.is_due(self, id: Int, now: Moment) -> Bool {
  workaround = @workarounds.row(id) else return false
  minute = now.round_down(1m)
  has_waited = every position: Int {
    if @checks.row((id, position)) is some(check) {
      minute - check.report.done_at >= interval_of(workaround.details.timing)
    }
  }

  workaround.ending is none and workaround.recorded.at <= minute and has_waited
}

spec fn State.serial_to_strike(self, id: Int, user_id: Str, rank: Int, now: Moment) -> Text? {
  latest = @checks.row((id, @checks.count_under(id))) else return none
  is_own_slip = rank >= Role.operator.rank
    and latest.report.logged.user_id == user_id
    and now.round_down(1m) - latest.report.logged.at <= 12h
    and not latest.report.finding.is_abnormal
  if @is_in_force(id) and (rank >= Role.supervisor.rank or is_own_slip) {
    latest.serial
  } else {
    none
  }
}

spec fn report_as_given(tx: Tx, finding: Finding, minutes_ago: MinutesAgo) -> Report {
  minute = tx.now.round_down(1m)
  Report {
    done_at: minute - 1m * minutes_ago,
    finding,
    logged: Signature { user_id: tx.user_id, at: minute },
  }
}

spec fn State.takes_report(self, tx: Tx, id: Int, report: Report) -> Bool {
  workaround = @workarounds.row(id) else return false
  tx.role >= Role.operator.rank
    and workaround.ending is none
    and workaround.recorded.at <= report.done_at
}

spec fn State.only_adds_remark(self, before: State, id: Int, remark: Remark) -> Bool {
  place = (id, before.remarks.count_under(id) + 1)
  @remarks.row(place) == remark
    and @remarks.differs_only_at(before.remarks, place)
    and identical(self, State { ..before, remarks: @remarks })
}

// ## Valid states

// True of every state that a server is ever in. The code takes the check in a workaround's last
// position for the one that was logged last, which rests on this.
pub spec fn State.is_valid(self) -> Bool {
  every key: (Int, Int) {
    if @checks.row(key) is not none { @fits_in(key) }
  }
}

spec fn State.fits_in(self, key: (Int, Int)) -> Bool {
  count = @checks.count_in(:under(key.0))
  if not (1 <= key.1 <= min(count, most_rows_counted)) { return false }
  key.1 == count or @checks.row((key.0, key.1 + 1)) is not none
}

pub proof fn new_state_is_valid() { claim State {}.is_valid() }

// ## Lists

proof fn same_members<T: Exact>(a: [T], b: [T]) {
  require a.all_distinct(x => x), b.all_distinct(x => x)
  require every x in a { b.has(x) }
  require every x in b { a.has(x) }
  claim is_permutation(a, b)

  prove every x in a + b { a.count_of(x) == b.count_of(x) } by {
    at_most_once(a, x)
    at_most_once(b, x)
    count_of_positive(a, x)
    count_of_positive(b, x)
  }
}

proof fn at_most_once<T: Exact>(items: [T], x: T) {
  require items.all_distinct(item => item)
  claim items.count_of(x) <= 1

  if items.size > 0 {
    at_most_once(items[..items.size - 1], x)
    count_of_last(items, x)
    count_of_positive(items[..items.size - 1], x)
  }
}

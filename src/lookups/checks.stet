// Works out a workaround's clock from its checks, and which of them an entry would repeat.
part of state

// Where a workaround's clock stands. It's worked out from the checks each time, and never saved.
// `last` is the check that was done most recently, whenever it was logged. `next_number` never goes
// back, so it tells which checks a screen that shows it can't have seen.
pub data Progress { count: Int, last: Check?, next_due: Moment, next_number: Int }

fn State.progress_of(self, id: Int, workaround: Workaround) -> Progress {
  claim result.count == @checks.count_under(id) and result.next_number == @listed_number(id)
  claim result.next_due == @due_time(id, workaround)

  count = @checks.count_under(id)
  last = @last_done(id)
  next_due =
    schedule.next_due(workaround.recorded.at, workaround.details.timing, last?.report.done_at)
  struck_count = @remarks.count_by(it => it.struck_from, id)
  Progress { count, last, next_due, next_number: count + struck_count + 1 }
}

fn State.last_done(self, id: Int) -> Check? {
  claim result?.report.done_at == latest_time(@checks.entries(), id)

  latest = @checks.all_by(it => it.workaround_and_time).under(id).reversed().limit(1).to_list()
  prove every row in latest { row.0.0 == id and @checks.row(row.0) == row.1 }
  prove every key: (Int, Int) {
    if key.0 == id and @checks.row(key) is not none { latest.size > 0 }
  }

  prove every key: (Int, Int) {
    if key.0 == id and @checks.row(key) is some(check) {
      latest.size > 0 and check.report.done_at <= latest[0].1.report.done_at
    }
  }

  latest.first()?.1
}

fn State.last_logged(self, id: Int) -> Check? { @checks.get((id, @checks.count_under(id))) }

// When anyone last did the check, whether that counted or was a repeat.
fn State.last_checked(self, id: Int) -> Moment? {
  claim every at: Moment { @is_unchecked_after(id, at) == ((result else at) <= at) }

  (counted, repeated) = (@last_done(id)?.report.done_at, @last_repeated(id))
  if counted is some(one) and repeated is some(other) {
    max(one, other)
  } else {
    counted else repeated
  }
}

fn State.last_repeated(self, id: Int) -> Moment? {
  claim every at: Moment { @is_unrepeated_after(id, at) == ((result else at) <= at) }

  repeats = @remarks.all().under(id).to_list().filter(row => row.1.kind is :repeat)
  prove every row in repeats {
    row.0.0 == id and @remarks.row(row.0) == row.1 and row.1.kind is :repeat
  }

  prove every key: (Int, Int) {
    if key.0 == id and @remarks.row(key) is some(remark) and remark.kind is :repeat {
      any row in repeats { row.0 == key }
    }
  }

  repeats.map(row => row.1.report.done_at).max()
}

// Returns the check that an entry would repeat, or the nearest if there are several. `number` is
// the one that the list showed when the operator opened the item.
fn State.repeated_by(
  self,
  id: Int,
  workaround: Workaround,
  number: Int,
  done_at: Moment,
) -> Check? {
  claim (result is none) == @is_new_check(id, workaround, number, done_at)

  // The interval may have been changed between doing the check and logging it.
  interval = min(workaround.timing_before(done_at).interval(), workaround.details.timing.interval())
  nearby = @checks_between(id, done_at - interval, done_at + interval)
  repeated = nearby.filter((((_, position), check)) => {
    // A check that was saved with no number goes by its position.
    is_news = number <= max(position, check.number)
    schedule.is_repeat(interval, check.report.done_at, done_at, is_news)
  })

  repeated.min_by(((_, check)) => (check.report.done_at - done_at).abs())?.1
}

fn State.checks_between(self, id: Int, from: Moment, through: Moment) -> List<((Int, Int), Check)> {
  claim every row in result { row.0.0 == id and @checks.row(row.0) == row.1 }
  claim every key: (Int, Int) {
    if key.0 == id and @checks.row(key) is some(check) and from <= check.report.done_at <= through {
      any row in result { row.0 == key }
    }
  }

  by_time = @checks.all_by(it => it.workaround_and_time)
  found = by_time.from((id, from)).through((id, through)).to_list()
  prove every key: (Int, Int) {
    if key.0 == id and @checks.row(key) is some(check) and from <= check.report.done_at <= through {
      any row in found { row.0 == key }
    }
  }

  // They're all this workaround's, but a proof can't tell that from the two bounds.
  found.filter(row => row.0.0 == id)
}

// The terms that claims about the station's rows are written in. None of this is built, and the
// code that they judge uses none of it.
part of state

// ## Workarounds

spec fn State.is_in_force(self, id: Int) -> Bool {
  @workarounds.row(id) is some(workaround) and workaround.ending is none
}

spec fn State.has_check_like(self, details: Details, besides: Int?) -> Bool {
  any id: Int {
    id != besides
      and @workarounds.row(id) is some(other)
      and other.ending is none
      and unicode.name_key(other.details.tag) == unicode.name_key(details.tag)
      and unicode.name_key(other.details.task) == unicode.name_key(details.task)
  }
}

// ## Checks

spec fn State.listed_number(self, id: Int) -> Int {
  @checks.count_under(id) + @remarks.count_by(it => it.struck_from, id) + 1
}

spec fn State.is_due(self, id: Int, number: Int, now: Moment) -> Bool {
  workaround = @workarounds.row(id) else return false
  (timing, minute) = (workaround.details.timing, now.round_down(1m))
  count = @checks.count_under(id)
  has_waited = if @checks.row((id, count)) is some(last) {
    last.number < number
      and minute - last.report.done_at >= 1m * (timing.every * timing.unit.length)
  }

  workaround.ending is none
    and workaround.recorded.at <= minute
    and count < number <= @listed_number(id)
    and has_waited
}

spec fn report_as_given(tx: Tx, finding: Finding, minutes_ago: MinutesAgo) -> Report {
  minute = tx.now.round_down(1m)
  Report {
    done_at: minute - 1m * minutes_ago,
    finding,
    logged: Signature { user_id: tx.user_id, at: minute },
  }
}

spec fn State.takes_report(self, tx: Tx, id: Int, report: Report) -> Bool {
  workaround = @workarounds.row(id) else return false
  tx.role >= Role.operator.rank
    and workaround.ending is none
    and workaround.recorded.at <= report.done_at
}

spec fn State.only_adds_remark(self, before: State, id: Int, remark: Remark) -> Bool {
  place = (id, before.remarks.count_under(id) + 1)
  @remarks.row(place) == remark
    and @remarks.differs_only_at(before.remarks, place)
    and identical(self, State { ..before, remarks: @remarks })
}

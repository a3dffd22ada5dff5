// The rules that every change has to follow. They do their own arithmetic, so that a slip in the
// code that they judge can't change them too.
part of state

pub State is saved_state.Stored {
  keeps_members = true
  keeps_jobs = true
  staff_role = Role.supervisor.rank

  // This runs after every change, whichever mutation made it. If a rule is broken, nothing is
  // saved. Each `proved require` also has `stet prove` show that no mutation can break its rule.
  fn rules(before: State, after: State, edit tx: Tx) {
    // A new table won't compile until it's listed here.
    State {
      names,
      inviters,
      station,
      workarounds,
      checks: _,
      remarks: _,
      rewordings: _,
      replannings,
    } = after

    is_supervisor = tx.role >= Role.supervisor.rank

    // An operator who could change their own name could make their log read as another's.
    only_joins = names.all_changes(before.names, (member_id, old_name, _) => {
      member_id == tx.user_id and old_name is none
    })

    kept_names = tx.keeps_rule("only a supervisor can rename anyone", only_joins or is_supervisor)
    proved require kept_names

    own_invitations = inviters.all_changes(before.inviters, (_, _, inviter) => {
      is_supervisor and (inviter is none or inviter == tx.user_id)
    })

    kept_inviters = tx.keeps_rule("a supervisor invites people in their own name", own_invitations)
    proved require kept_inviters

    // Only a supervisor can change an account, so nobody else's work waits on this, or fails by it.
    tx.guard_rule(
      "an invitation lasts only while its sender is a supervisor",
      not is_supervisor or after.has_no_stray_invitation(tx),
    )

    kept_station = tx.keeps_rule(
      "only a supervisor can set the shifts",
      station == before.station or is_supervisor,
    )
    proved require kept_station

    supervised = workarounds.all_changes(before.workarounds, (_, _, _) => is_supervisor)
    kept_supervised =
      tx.keeps_rule("only a supervisor can record, edit or end a workaround", supervised)
    proved require kept_supervised

    kept_on_record = tx.keeps_rule(
      "a workaround stays on record, and is final once it ends",
      stays_on_record(before, after),
    )
    proved require kept_on_record

    kept_endings = tx.keeps_rule(
      "a workaround doesn't end ahead of time, or before it was recorded, checked or edited",
      ends_in_time(before, after, tx),
    )
    proved require kept_endings

    kept_timings = tx.keeps_rule(
      "each new timing is recorded, and earlier ones are kept",
      keeps_timings(before, after),
    )
    proved require kept_timings

    kept_words = tx.keeps_rule(
      "each change of words is recorded, and those records are kept",
      keeps_words(before, after),
    )
    proved require kept_words

    planned = replannings.all_changes(before.replannings, (_, _, _) => is_supervisor)
    kept_planned = tx.keeps_rule("only a supervisor can change a plan", planned)
    proved require kept_planned

    kept_plans = tx.keeps_rule(
      "each change of plan is recorded, and those records are kept",
      keeps_plans(before, after),
    )
    proved require kept_plans

    kept_signed = tx.keeps_rule(
      "whatever is put on record is signed by the caller, in the present minute",
      is_signed_now(before, after, tx),
    )
    proved require kept_signed

    kept_own_work = tx.keeps_rule(
      "operators log their own work, on a workaround in force",
      is_own_work(before, after, tx),
    )
    proved require kept_own_work

    kept_time =
      tx.keeps_rule("a check is logged in its turn, and counts once", keeps_time(before, after))
    proved require kept_time

    kept_history = tx.keeps_rule(
      "only the check logged last is struck out, and nothing is rewritten",
      keeps_history(before, after),
    )
    proved require kept_history
  }

  // A start runs this with an empty `before`, on rows that another release may have saved. After
  // that, the rules above guard each change.
  fn invariants(before: State, after: State, edit checks: saved_state.Checks) {
    in_line = before.checks.size() > 0 or after.has_checks_in_line()
    checks.guard_rule("a workaround's checks are in the order of logging, with no gaps", in_line)
    proved require if before.is_valid() and in_line and checks.have_passed() { after.is_valid() }
  }
}

fn State.has_checks_in_line(self) -> Bool {
  claim if result { @is_valid() }

  @checks.all().keys().all(key => @is_in_line(key))
}

fn State.is_in_line(self, key: (Int, Int)) -> Bool {
  claim if result { @fits_in(key) }

  (id, position) = key
  count = @checks.count_under(id)
  check = @checks.get(key) else return false
  if position < 1 or position > count { return false }
  next = @checks.get((id, position + 1)) else return position == count
  check.number <= next.number
}

fn State.has_no_stray_invitation(self, tx: Tx) -> Bool {
  @inviters.all().to_list().all(((id, inviter_id)) => {
    if tx.members.get(id)?.invited == false { return true }
    inviter = tx.members.get(inviter_id) else return false
    inviter.role >= Role.supervisor.rank and not inviter.disabled
  })
}

fn stays_on_record(before: State, after: State) -> Bool {
  after.workarounds.all_changes(before.workarounds, (_, old_row, new_row) => {
    was = old_row else return true
    was.ending is none and new_row?.recorded == was.recorded
  })
}

fn ends_in_time(before: State, after: State, tx: Tx) -> Bool {
  after.workarounds.all_changes(before.workarounds, (id, _, new_row) => {
    workaround = new_row else return true
    ending = workaround.ending else return true
    at = ending.signed.at - 1m * ending.minutes_ago
    workaround.recorded.at <= at <= tx.now
      and (ending.minutes_ago == 0 or after.has_nothing_after(id, workaround, at))
  })
}

fn State.has_nothing_after(self, id: Int, workaround: Workaround, at: Moment) -> Bool {
  claim result == (@is_unchecked_after(id, at) and @is_unedited_after(id, workaround, at))

  remarks = @remarks.all().under(id).to_list()
  (@last_done(id)?.report.done_at else at) <= at
    and remarks.all(((_, remark)) => remark.kind is not :repeat or remark.report.done_at <= at)
    and @rewordings.all().under(id).to_list().all(((_, rewording)) => rewording.signed.at <= at)
    and workaround.retimings.all(retiming => retiming.signed.at <= at)
}

// Past handovers are worked out from a workaround's retimings.
fn keeps_timings(before: State, after: State) -> Bool {
  after.workarounds.all_changes(before.workarounds, (_, old_row, new_row) => {
    workaround = new_row else return true
    was = old_row else return workaround.retimings.is_empty()
    if workaround.details.timing == was.details.timing {
      return workaround.retimings == was.retimings
    }

    added = workaround.retimings.last() else return false
    workaround.retimings[..workaround.retimings.size - 1] == was.retimings
      and added.was == was.details.timing
      and added.now == workaround.details.timing
  })
}

fn keeps_words(before: State, after: State) -> Bool {
  all_recorded = after.workarounds.all_changes(before.workarounds, (id, old_row, new_row) => {
    was = old_row?.details else return true
    now = new_row?.details else return true
    if has_same_words(was, now) { return true }
    place = (id, before.rewordings.count_under(id) + 1)
    after.rewordings.has(place) and not before.rewordings.has(place)
  })

  all_true = after.rewordings.all_changes(before.rewordings, (key, old_row, new_row) => {
    added = new_row else return false
    old_row is none
      and key.1 == before.rewordings.count_under(key.0) + 1
      and before.workarounds.get(key.0)?.details == added.was
      and after.workarounds.get(key.0)?.details == added.now
      and not has_same_words(added.was, added.now)
  })

  all_recorded and all_true
}

fn has_same_words(was: Details, now: Details) -> Bool {
  // A new field won't compile until it's listed here.
  Details { tag, defect, task, location, work_order, timing: _ } = was
  tag == now.tag
    and defect == now.defect
    and task == now.task
    and location == now.location
    and work_order == now.work_order
}

// A plan is its last record, so it can only change by another that says what it was before.
fn keeps_plans(before: State, after: State) -> Bool {
  after.replannings.all_changes(before.replannings, (key, old_row, new_row) => {
    added = new_row else return false
    count = before.replannings.count_under(key.0)
    old_row is none
      and key.1 == count + 1
      and added.was == (before.replannings.get((key.0, count))?.now else Plan {})
      and added.now != added.was
  })
}

fn is_signed_now(before: State, after: State, tx: Tx) -> Bool {
  caller = Signature { user_id: tx.user_id, at: tx.now.round_down(1m) }
  decisions = after.workarounds.all_changes(before.workarounds, (_, old_row, new_row) => {
    workaround = new_row else return true
    is_retimed = workaround.retimings.size > (old_row?.retimings.size else 0)
    (old_row is not none or workaround.recorded == caller)
      and (not is_retimed or workaround.retimings.last()?.signed == caller)
      and (workaround.ending is none or workaround.ending?.signed == caller)
  })

  checks = after.checks.all_new_values(before.checks, it => it.report.logged, by => by == caller)
  remarks = after.remarks.all_changes(before.remarks, (_, _, new_row) => {
    remark = new_row else return true
    if remark.kind is :struck(signed) { signed == caller } else { remark.report.logged == caller }
  })

  edits = after.rewordings.all_new_values(before.rewordings, it => it.signed, by => by == caller)
  plans = after.replannings.all_new_values(before.replannings, it => it.signed, by => by == caller)
  decisions and checks and remarks and edits and plans
}

fn is_own_work(before: State, after: State, tx: Tx) -> Bool {
  own_checks = after.checks.all_changes(before.checks, (key, _, new_row) => {
    check = new_row else return true
    before.is_own_report(tx, key.0, check.report)
  })

  own_remarks = after.remarks.all_changes(before.remarks, (key, _, new_row) => {
    remark = new_row else return true
    :struck(signed) = remark.kind else return before.is_own_report(tx, key.0, remark.report)
    signed.user_id == tx.user_id and before.may_take_back(tx, key.0, remark.report)
  })

  own_checks and own_remarks
}

fn keeps_time(before: State, after: State) -> Bool {
  after.checks.all_changes(before.checks, (key, _, new_row) => {
    check = new_row else return true
    before.is_next_check(key.0, key.1, check)
  })
}

// The only change to a check is that the one logged last is moved among the remarks, as struck out.
fn keeps_history(before: State, after: State) -> Bool {
  only_struck = after.checks.all_changes(before.checks, (key, old_row, new_row) => {
    check = old_row else return true
    struck = after.remarks.get((key.0, before.remarks.count_under(key.0) + 1)) else return false
    new_row is none
      and key.1 == before.checks.count_under(key.0)
      and struck.kind is :struck(_)
      and struck.report == check.report
  })

  // A remark goes at the end, and only says that a check is struck out if that check has gone.
  only_added = after.remarks.all_changes(before.remarks, (key, old_row, new_row) => {
    is_gone = not after.checks.has((key.0, before.checks.count_under(key.0)))
    old_row is none
      and key.1 == before.remarks.count_under(key.0) + 1
      and (is_gone or new_row?.kind is not some(:struck(_)))
  })

  only_struck and only_added
}

fn State.is_own_report(self, tx: Tx, id: Int, report: Report) -> Bool {
  workaround = @workarounds.get(id) else return false
  tx.role >= Role.operator.rank
    and report.logged.user_id == tx.user_id
    and workaround.ending is none
    and workaround.recorded.at <= report.done_at <= tx.now
    and report.logged.at - 12h <= report.done_at <= report.logged.at
}

fn State.may_take_back(self, tx: Tx, id: Int, report: Report) -> Bool {
  workaround = @workarounds.get(id) else return false
  latest = @checks.get((id, @checks.count_under(id))) else return false
  is_author = tx.role >= Role.operator.rank and report.logged.user_id == tx.user_id
  is_recent = tx.now.round_down(1m) - report.logged.at <= 12h
  workaround.ending is none
    and latest.report == report
    and (is_author and is_recent and not report.finding.is_abnormal
      or tx.role >= Role.supervisor.rank)
}

fn State.is_next_check(self, id: Int, position: Int, check: Check) -> Bool {
  workaround = @workarounds.get(id) else return false
  timing = workaround.details.timing
  if position != @checks.count_under(id) + 1 or check.minutes != timing.minutes { return false }
  if check.number != position + @remarks.count_by(it => it.struck_from, id) { return false }
  @is_half_an_interval_from_others(id, workaround, check.report.done_at)
}

// This goes by the shorter of its intervals, then and now.
fn State.is_half_an_interval_from_others(
  self,
  id: Int,
  workaround: Workaround,
  done_at: Moment,
) -> Bool {
  claim every number: Int {
    if @is_new_check(id, workaround, number, done_at) { result }
  }

  (then, now) = (workaround.timing_before(done_at), workaround.details.timing)
  interval = 1m * min(then.every * then.unit.length, now.every * now.unit.length)
  nearby = @checks_between(id, done_at - interval, done_at + interval)
  nearby.all(((_, other)) => (done_at - other.report.done_at).abs() * 2 >= interval)
}

// The rules that every change has to follow. They do their own arithmetic, so that a slip in the
// code that they judge can't change them too.
part of state

pub State is saved_state.Stored {
  keeps_members = true
  keeps_jobs = true
  staff_role = Role.supervisor.rank

  // This runs after every change, whichever mutation made it. If a rule is broken, nothing is
  // saved. Each `proved require` also has `stet prove` show that no mutation can break its rule.
  fn rules(before: State, after: State, edit tx: Tx) {
    State { names, workarounds, checks, remarks } = after
    is_supervisor = tx.role >= Role.supervisor.rank

    only_own_name = names.all_changes(before.names, (member_id, _, _) => member_id == tx.user_id)
    tx.guard_rule("only a supervisor can set someone else's name", only_own_name or is_supervisor)

    supervised = workarounds.all_changes(before.workarounds, (_, _, _) => is_supervisor)
    kept_supervised =
      tx.keeps_rule("only a supervisor can record, edit or end a workaround", supervised)
    proved require kept_supervised

    stays_on_record = workarounds.all_changes(before.workarounds, (_, old_row, new_row) => {
      was = old_row else return true
      was.ending is none and new_row?.recorded == was.recorded
    })

    kept_on_record =
      tx.keeps_rule("a workaround stays on record, and is final once it ends", stays_on_record)
    proved require kept_on_record

    is_own_work = checks.all_changes(before.checks, (key, _, new_row) => {
      check = new_row else return true
      before.is_own_report(tx, key.0, check.report)
    })
      and remarks.all_changes(before.remarks, (key, _, new_row) => {
        remark = new_row else return true
        before.is_own_report(tx, key.0, remark.report)
      })

    kept_own_work =
      tx.keeps_rule("operators log their own work, on a workaround in force", is_own_work)
    proved require kept_own_work

    keeps_time = checks.all_changes(before.checks, (key, _, new_row) => {
      check = new_row else return true
      before.is_next_check(key.0, key.1, check)
    })

    kept_time =
      tx.keeps_rule("a check falls due an interval after the last, and counts once", keeps_time)
    proved require kept_time

    is_fixed = checks.all_old_rows(before.checks, _ => false)
      and remarks.all_old_rows(before.remarks, _ => false)
    kept_fixed = tx.keeps_rule("what's logged is never rewritten", is_fixed)
    proved require kept_fixed
  }
}

fn State.is_own_report(self, tx: Tx, id: Int, report: Report) -> Bool {
  workaround = @workarounds.get(id) else return false
  tx.role >= Role.operator.rank
    and report.logged.user_id == tx.user_id
    and workaround.ending is none
    and workaround.recorded.at <= report.done_at <= tx.now
}

fn State.is_next_check(self, id: Int, number: Int, check: Check) -> Bool {
  workaround = @workarounds.get(id) else return false
  timing = workaround.details.timing
  if number != @checks.count_under(id) + 1 or check.minutes != timing.minutes { return false }
  last = @checks.get((id, number - 1)) else return check.due_at == workaround.recorded.at
  interval = 1m * (timing.every * timing.unit.length)
  gap = check.report.done_at - last.report.done_at
  check.due_at == last.report.done_at + interval and (gap >= 30m or gap * 2 >= interval)
}

// Changing a repair's plan, and marking it repaired.
part of state

pub fn State.change_plan(edit self, tx: Tx, work_order: Str, change: Edit<Planning>) -> Planning {
  spec key = rows.order_key(work_order) else ""
  spec shown = (old self).saved_planning(key)

  // A plan never ends a workaround, moves a clock or changes a burden, or another work order's
  // plan.
  claim identical(self, State { ..old self, replannings: @replannings })
  claim @replannings.differs_only_at(old @replannings, (key, shown.revision + 1))

  // What's saved is what was typed, over a plan that the supervisor had seen.
  claim if succeeds {
    change.over(shown) returns wanted
      and result.plan == wanted.plan
      and result == @saved_planning(key)
  }

  permit(tx, :plan)
  order_key = find_order_key(work_order)
  current = @planning_of(order_key)
  plan = change.over(current).plan
  if plan != current.plan {
    replanning = Replanning { was: current.plan, now: plan, signed: signature(tx) }
    @replannings.insert((order_key, current.revision + 1), replanning)
  }

  @planning_of(order_key)
}

// `seen` is the repair as the supervisor's dialog had it.
pub fn State.finish_repair(
  edit self,
  tx: Tx,
  work_order: Str,
  seen: Seen<Lineup>,
  ticked: [Int],
  note: Note,
  minutes_ago: MinutesAgo,
) {
  spec key = rows.order_key(work_order) else ""
  spec signed = Signature { user_id: tx.user_id, at: tx.now.round_down(1m) }
  spec ended_at = signed.at - 1m * minutes_ago

  // It goes through just when a supervisor has seen the repair as it stands, ticked some of it, and
  // given a time that can be right for those.
  claim succeeds
    == (tx.role >= Role.supervisor.rank
      and rows.order_key(work_order) is not none
      and seen.check_unchanged((old self).lineup_of(key)) returns _
      and ticked.size > 0
      and every id in ticked {
        (old self).waits_on(id, key) and (old self).could_have_ended(id, tx.now, minutes_ago)
      })

  // They saw each workaround that the repair has and no other, and none has been edited since.
  claim if succeeds {
    every id: Int {
      if (old self).waits_on(id, key) { seen.value.edits.has((id, (old self).edit_count(id))) }
    }
  }

  claim if succeeds {
    every row in seen.value.edits { (old self).waits_on(row.0, key) }
  }

  // It ends exactly the ticked ones, or none, and changes nothing else.
  claim if fails { identical(self, old self) }
  claim identical(self, State { ..old self, workarounds: @workarounds })
  claim if succeeds {
    every id: Int {
      if ticked.has(id) {
        (old @workarounds).row(id) is some(was)
          and @workarounds.row(id)
            == Workaround { ..was, ending: Ending { reason: :repaired, note, signed, minutes_ago } }
      } else {
        @workarounds.row(id) == (old @workarounds).row(id)
      }
    }
  }

  claim if succeeds {
    every id in ticked {
      @keeps_the_past(old self, id, ended_at) and @is_gone_after(id, ended_at)
    }
  }

  permit(tx, :end)
  order_key = find_order_key(work_order)
  seen.check_unchanged(@lineup_of(order_key))
  if ticked.is_empty() { fail calls.invalid("Tick at least one workaround.") }
  ending = Ending { reason: :repaired, note, signed: signature(tx), minutes_ago }
  for done, id in ticked {
    invariant every i in 0..done {
      @waits_on(ticked[i], order_key) and @could_have_ended(ticked[i], tx.now, minutes_ago)
    }

    workaround = @workarounds.get(id) else fail calls.invalid(not_a_member)
    if workaround.ending is not none or workaround.details.order_key() != order_key {
      fail calls.invalid(not_a_member)
    }

    @refuse_too_early(id, workaround, ending)
  }

  spec before = @workarounds
  for done, id in ticked {
    invariant every other: Int {
      @workarounds.row(other)
        == if ticked[..done].has(other) {
          before.row(other).map(was => Workaround { ..was, ending })
        } else {
          before.row(other)
        }
    }

    _ = @workarounds.update(id, workaround => { workaround.ending = ending })
  }
}

const not_a_member = "One of those workarounds isn't part of this repair."

// Finds what a work order has: its workarounds, their lineup and its plan.
part of state

pub fn find_order_key(work_order: Str) -> Text {
  rows.order_key(work_order) else fail calls.not_found("There's no such work order.")
}

// The workarounds that are one repair, the oldest first.
fn State.in_force_under(self, order_key: Text) -> List<(Int, Workaround)> {
  claim every row in result {
    @workarounds.row(row.0) == row.1 and @waits_on(row.0, order_key)
  }

  claim every id: Int {
    if @waits_on(id, order_key) {
      any row in result { row.0 == id }
    }
  }

  all = @workarounds.all().to_list()
  all.filter(row => row.1.ending is none and row.1.details.order_key() == order_key)
}

// What a supervisor goes by when they mark a repair. `edits` has each of its workarounds' numbers,
// with how many records of an edit it has. `departures` counts those that have ended or moved away.
// Those counts never go back, so a change is noticed even if it has been undone.
pub data Lineup { edits: List<(Int, Int)>, departures: Int }

fn State.lineup_of(self, order_key: Text) -> Lineup {
  ended = @workarounds.all()
    .values()
    .count(it => it.ending is not none and it.details.order_key() == order_key)
  Lineup {
    edits: @in_force_under(order_key)
      .map(row => (row.0, row.1.retimings.size + @rewordings.count_under(row.0))),
    departures: ended + @rewordings.count_by(it => it.moved_from, order_key),
  }
}

// `revision` counts a plan's changes, so that one that was changed and changed back is noticed.
pub data Planning { plan: Plan = Plan {}, revision: Int = 0 }

fn State.planning_of(self, order_key: Text) -> Planning {
  revision = @replannings.count_under(order_key)
  Planning { plan: @replannings.get((order_key, revision))?.now else Plan {}, revision }
}

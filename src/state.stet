// What the server saves. Rows are held in memory, and each change is synced to a log on disk before
// the reply is sent.
//
// The station's tables are private to this module. Other code reads them through access.stet, and
// writes them through changes.stet. Every change has to pass the rules in rules.stet.
part access
part changes
part rules
part terms

import calls { Edit, Seen }
import tzdata
import unicode
import server/backend { User }
import server/members
import server/saved_state { Tx }
import server/store
import ./roles { Role }
import ./rows {
  Check, CheckNumber, Details, Ending, Finding, MinutesAgo, Note, Reason, Remark, RemarkKind,
  Report, Retiming, Signature, Station, UserName, Workaround,
}
import ./schedule

pub type State {
  // By user id. Others are shown these, and not email addresses.
  pub names: store.Table<Text, UserName> = store.Table(),

  station: Station = Station {},

  // By number, from 1.
  workarounds: store.Table<Int, Workaround> = store.Table(),

  // By the workaround's number and then their position, which counts from 1 for each workaround.
  checks: store.Table<(Int, Int), Check, store.InMemory, CheckIndexes> = store.Table(),
  remarks: store.Table<(Int, Int), Remark, store.InMemory, RemarkIndexes> = store.Table(),
}

pub State is store.Tables

pub data CheckIndexes {
  done_at: store.Index<Moment>,
  workaround_and_time: store.Index<(Int, Moment)>,
  minutes: store.Index<Int>,
}

pub CheckIndexes is store.Indexes<(Int, Int), Check> {
  fn add_keys(edit self, key: (Int, Int), check: Check) {
    @done_at.add(check.report.done_at)
    @workaround_and_time.add((key.0, check.report.done_at))
    @minutes.add_amount(key.0, check.minutes)
  }
}

pub data RemarkIndexes { done_at: store.Index<Moment>, struck_from: store.Index<Int> }

pub RemarkIndexes is store.Indexes<(Int, Int), Remark> {
  fn add_keys(edit self, key: (Int, Int), remark: Remark) {
    @done_at.add(remark.report.done_at)
    if remark.kind is :struck(_) { @struck_from.add(key.0) }
  }
}

pub const database = saved_state.Database<State>.new()

// Users sign in with an email address that they've shown is theirs. Their session is in a cookie.
pub const store_options: saved_state.Options = saved_state.Options {
  members: members.Options {
    token_transport: :cookie,
    names: :confirmed_emails,
    top_role: Role.supervisor.rank,  // so that a supervisor who leaves can be removed by another
  },
}

// Where a workaround's clock stands. It's worked out from the checks each time, and never saved.
// `next_number` never goes back, so it tells which checks a screen that shows it can't have seen.
pub data Progress { count: Int, last: Check?, next_due: Moment, next_number: Int }

fn State.progress_of(self, id: Int, workaround: Workaround) -> Progress {
  spec timing = workaround.details.timing
  claim result.count == @checks.count_under(id) and result.next_number == @listed_number(id)
  claim if @checks.row((id, result.count)) is some(latest) {
    result.next_due == latest.report.done_at + 1m * (timing.every * timing.unit.length)
  } else {
    result.next_due == workaround.recorded.at
  }

  // Whatever has been struck out, the clock runs from the check that was done most recently.
  claim if @is_valid() {
    every position: Int {
      if @checks.row((id, position)) is some(check) {
        result.next_due >= check.report.done_at + 1m * (timing.every * timing.unit.length)
      }
    }
  }

  proof if @is_valid() { @latest_is_last(id) }
  count = @checks.count_under(id)
  last = @checks.get((id, count))
  next_due =
    schedule.next_due(workaround.recorded.at, workaround.details.timing, last?.report.done_at)
  struck_count = @remarks.count_by(it => it.struck_from, id)
  Progress { count, last, next_due, next_number: count + struck_count + 1 }
}

// What the server saves. Rows are held in memory, and each change is synced to a log on disk before
// the reply is sent.
//
// The station's tables are private to this module, whose parts each have a job:
// - access.stet says who may do what, and gives queries their rows.
// - changes/ has every change. Each tests the caller first, and refuses in words that the page can
//   show.
// - lookups/ works out what both of those need from the rows.
// - rules.stet has the rules that every change has to pass.
// - terms.stet has the terms that the claims are written in.
part access
part changes/checks, changes/repairs, changes/station, changes/workarounds
part lookups/checks, lookups/repairs, lookups/workarounds
part rules
part terms

import calls { Edit, Seen }
import tzdata
import server/backend { User }
import server/members
import server/saved_state { Tx }
import server/store
import ../share/timing { Timing }
import ./roles { Role }
import ./rows {
  Check, CheckNumber, Details, Ending, Finding, MinutesAgo, Note, Plan, Reason, Remark, RemarkKind,
  Replanning, Report, Retiming, Rewording, Signature, Station, UserName, Workaround,
}
import ./schedule
import ./shifts { Calendar }

pub type State {
  // By user id. Others are shown these, and not email addresses.
  pub names: store.Table<Text, UserName> = store.Table(),

  // By user id, the supervisor who invited them last. Older invitations have no row.
  pub inviters: store.Table<Text, Text> = store.Table(),

  station: Station = Station {},

  // By number, from 1.
  workarounds: store.Table<Int, Workaround> = store.Table(),

  // By the workaround's number and then their position, which counts from 1 for each workaround.
  checks: store.Table<(Int, Int), Check, store.InMemory, CheckIndexes> = store.Table(),
  remarks: store.Table<(Int, Int), Remark, store.InMemory, RemarkIndexes> = store.Table(),
  rewordings: store.Table<(Int, Int), Rewording, store.InMemory, RewordingIndexes> = store.Table(),

  // By the work order's key and then their position, which counts from 1 for each work order.
  replannings: store.Table<(Text, Int), Replanning> = store.Table(),
}

pub State is store.Tables

pub data CheckIndexes {
  done_at: store.Index<Moment>,
  workaround_and_time: store.Index<(Int, Moment)>,
  minutes: store.Index<Int>,
}

pub CheckIndexes is store.Indexes<(Int, Int), Check> {
  fn add_keys(edit self, key: (Int, Int), check: Check) {
    @done_at.add(check.report.done_at)
    @workaround_and_time.add((key.0, check.report.done_at))
    @minutes.add_amount(key.0, check.minutes)
  }
}

pub data RemarkIndexes { done_at: store.Index<Moment>, struck_from: store.Index<Int> }

pub RemarkIndexes is store.Indexes<(Int, Int), Remark> {
  fn add_keys(edit self, key: (Int, Int), remark: Remark) {
    @done_at.add(remark.report.done_at)
    if remark.kind is :struck(_) { @struck_from.add(key.0) }
  }
}

pub data RewordingIndexes { made_at: store.Index<Moment>, moved_from: store.Index<Text> }

pub RewordingIndexes is store.Indexes<(Int, Int), Rewording> {
  fn add_keys(edit self, _key: (Int, Int), rewording: Rewording) {
    @made_at.add(rewording.signed.at)
    order_key = rewording.was.order_key() else return
    if rewording.now.order_key() != order_key { @moved_from.add(order_key) }
  }
}

pub const database = saved_state.Database<State>.new()

// Users sign in with an email address that they've shown is theirs. Their session is in a cookie.
pub const store_options: saved_state.Options = saved_state.Options {
  members: members.Options {
    token_transport: :cookie,
    names: :confirmed_emails,
    top_role: Role.supervisor.rank,  // so that a supervisor who leaves can be removed by another
  },
}

// What the server saves. Rows are held in memory, and each change is synced to a log on disk before
// the reply is sent.
//
// The station's tables are private to this module. Other code reads them through access.stet, and
// writes them through changes.stet. Every change has to pass the rules in rules.stet.
part access
part changes
part rules
part terms

import calls { Edit, Seen }
import tzdata
import server/backend { User }
import server/members
import server/saved_state { Tx }
import server/store
import ../share/timing { Timing }
import ./roles { Role }
import ./rows {
  Check, CheckNumber, Details, Ending, Finding, MinutesAgo, Note, Plan, Reason, Remark, RemarkKind,
  Replanning, Report, Retiming, Rewording, Signature, Station, UserName, Workaround,
}
import ./schedule
import ./shifts { Calendar }

pub type State {
  // By user id. Others are shown these, and not email addresses.
  pub names: store.Table<Text, UserName> = store.Table(),

  // By user id, the supervisor who invited them last. Older invitations have no row.
  pub inviters: store.Table<Text, Text> = store.Table(),

  station: Station = Station {},

  // By number, from 1.
  workarounds: store.Table<Int, Workaround> = store.Table(),

  // By the workaround's number and then their position, which counts from 1 for each workaround.
  checks: store.Table<(Int, Int), Check, store.InMemory, CheckIndexes> = store.Table(),
  remarks: store.Table<(Int, Int), Remark, store.InMemory, RemarkIndexes> = store.Table(),
  rewordings: store.Table<(Int, Int), Rewording, store.InMemory, RewordingIndexes> = store.Table(),

  // By the work order's key and then their position, which counts from 1 for each work order.
  replannings: store.Table<(Text, Int), Replanning> = store.Table(),
}

pub State is store.Tables

pub data CheckIndexes {
  done_at: store.Index<Moment>,
  workaround_and_time: store.Index<(Int, Moment)>,
  minutes: store.Index<Int>,
}

pub CheckIndexes is store.Indexes<(Int, Int), Check> {
  fn add_keys(edit self, key: (Int, Int), check: Check) {
    @done_at.add(check.report.done_at)
    @workaround_and_time.add((key.0, check.report.done_at))
    @minutes.add_amount(key.0, check.minutes)
  }
}

pub data RemarkIndexes { done_at: store.Index<Moment>, struck_from: store.Index<Int> }

pub RemarkIndexes is store.Indexes<(Int, Int), Remark> {
  fn add_keys(edit self, key: (Int, Int), remark: Remark) {
    @done_at.add(remark.report.done_at)
    if remark.kind is :struck(_) { @struck_from.add(key.0) }
  }
}

pub data RewordingIndexes { made_at: store.Index<Moment>, moved_from: store.Index<Text> }

pub RewordingIndexes is store.Indexes<(Int, Int), Rewording> {
  fn add_keys(edit self, _key: (Int, Int), rewording: Rewording) {
    @made_at.add(rewording.signed.at)
    order_key = rewording.was.order_key() else return
    if rewording.now.order_key() != order_key { @moved_from.add(order_key) }
  }
}

pub const database = saved_state.Database<State>.new()

// Users sign in with an email address that they've shown is theirs. Their session is in a cookie.
pub const store_options: saved_state.Options = saved_state.Options {
  members: members.Options {
    token_transport: :cookie,
    names: :confirmed_emails,
    top_role: Role.supervisor.rank,  // so that a supervisor who leaves can be removed by another
  },
}

// The workarounds that are one repair, the oldest first.
fn State.in_force_under(self, order_key: Text) -> List<(Int, Workaround)> {
  claim every row in result {
    @workarounds.row(row.0) == row.1 and @waits_on(row.0, order_key)
  }

  claim every id: Int {
    if @waits_on(id, order_key) {
      any row in result { row.0 == id }
    }
  }

  all = @workarounds.all().to_list()
  all.filter(row => row.1.ending is none and row.1.details.order_key() == order_key)
}

// What a supervisor goes by when they mark a repair. `edits` has each of its workarounds' numbers,
// with how many records of an edit it has. `departures` counts those that have ended or moved away.
// Those counts never go back, so a change is noticed even if it has been undone.
pub data Lineup { edits: List<(Int, Int)>, departures: Int }

fn State.lineup_of(self, order_key: Text) -> Lineup {
  ended = @workarounds.all()
    .values()
    .count(it => it.ending is not none and it.details.order_key() == order_key)
  Lineup {
    edits: @in_force_under(order_key)
      .map(row => (row.0, row.1.retimings.size + @rewordings.count_under(row.0))),
    departures: ended + @rewordings.count_by(it => it.moved_from, order_key),
  }
}

// `revision` counts a plan's changes, so that one that was changed and changed back is noticed.
pub data Planning { plan: Plan = Plan {}, revision: Int = 0 }

fn State.planning_of(self, order_key: Text) -> Planning {
  revision = @replannings.count_under(order_key)
  Planning { plan: @replannings.get((order_key, revision))?.now else Plan {}, revision }
}

// Where a workaround's clock stands. It's worked out from the checks each time, and never saved.
// `last` is the check that was done most recently, whenever it was logged. `next_number` never goes
// back, so it tells which checks a screen that shows it can't have seen.
pub data Progress { count: Int, last: Check?, next_due: Moment, next_number: Int }

fn State.progress_of(self, id: Int, workaround: Workaround) -> Progress {
  claim result.count == @checks.count_under(id) and result.next_number == @listed_number(id)
  claim result.next_due == @due_time(id, workaround)

  count = @checks.count_under(id)
  last = @last_done(id)
  next_due =
    schedule.next_due(workaround.recorded.at, workaround.details.timing, last?.report.done_at)
  struck_count = @remarks.count_by(it => it.struck_from, id)
  Progress { count, last, next_due, next_number: count + struck_count + 1 }
}

fn State.last_done(self, id: Int) -> Check? {
  claim result?.report.done_at == latest_time(@checks.entries(), id)

  latest = @checks.all_by(it => it.workaround_and_time).under(id).reversed().limit(1).to_list()
  prove every row in latest { row.0.0 == id and @checks.row(row.0) == row.1 }
  prove every key: (Int, Int) {
    if key.0 == id and @checks.row(key) is not none { latest.size > 0 }
  }

  prove every key: (Int, Int) {
    if key.0 == id and @checks.row(key) is some(check) {
      latest.size > 0 and check.report.done_at <= latest[0].1.report.done_at
    }
  }

  latest.first()?.1
}

fn State.last_logged(self, id: Int) -> Check? { @checks.get((id, @checks.count_under(id))) }

// When anyone last did the check, whether that counted or was a repeat.
fn State.last_checked(self, id: Int) -> Moment? {
  claim every at: Moment { @is_unchecked_after(id, at) == ((result else at) <= at) }

  (counted, repeated) = (@last_done(id)?.report.done_at, @last_repeated(id))
  if counted is some(one) and repeated is some(other) {
    max(one, other)
  } else {
    counted else repeated
  }
}

fn State.last_repeated(self, id: Int) -> Moment? {
  claim every at: Moment { @is_unrepeated_after(id, at) == ((result else at) <= at) }

  repeats = @remarks.all().under(id).to_list().filter(row => row.1.kind is :repeat)
  prove every row in repeats {
    row.0.0 == id and @remarks.row(row.0) == row.1 and row.1.kind is :repeat
  }

  prove every key: (Int, Int) {
    if key.0 == id and @remarks.row(key) is some(remark) and remark.kind is :repeat {
      any row in repeats { row.0 == key }
    }
  }

  repeats.map(row => row.1.report.done_at).max()
}

fn State.last_edited(self, id: Int, workaround: Workaround) -> Moment? {
  claim every at: Moment {
    @is_unedited_after(id, workaround, at) == ((result else at) <= at)
  }

  reworded = @rewordings.all().under(id).values().map(rewording => rewording.signed.at)
  (reworded + workaround.retimings.map(retiming => retiming.signed.at)).max()
}

// Returns the check that an entry would repeat, or the nearest if there are several. `number` is
// the one that the list showed when the operator opened the item.
fn State.repeated_by(
  self,
  id: Int,
  workaround: Workaround,
  number: Int,
  done_at: Moment,
) -> Check? {
  claim (result is none) == @is_new_check(id, workaround, number, done_at)

  // The interval may have been changed between doing the check and logging it.
  interval = min(workaround.timing_before(done_at).interval(), workaround.details.timing.interval())
  nearby = @checks_between(id, done_at - interval, done_at + interval)
  repeated = nearby.filter((((_, position), check)) => {
    // A check that was saved with no number goes by its position.
    is_news = number <= max(position, check.number)
    schedule.is_repeat(interval, check.report.done_at, done_at, is_news)
  })

  repeated.min_by(((_, check)) => (check.report.done_at - done_at).abs())?.1
}

fn State.checks_between(self, id: Int, from: Moment, through: Moment) -> List<((Int, Int), Check)> {
  claim every row in result { row.0.0 == id and @checks.row(row.0) == row.1 }
  claim every key: (Int, Int) {
    if key.0 == id and @checks.row(key) is some(check) and from <= check.report.done_at <= through {
      any row in result { row.0 == key }
    }
  }

  by_time = @checks.all_by(it => it.workaround_and_time)
  found = by_time.from((id, from)).through((id, through)).to_list()
  prove every key: (Int, Int) {
    if key.0 == id and @checks.row(key) is some(check) and from <= check.report.done_at <= through {
      any row in found { row.0 == key }
    }
  }

  // They're all this workaround's, but a proof can't tell that from the two bounds.
  found.filter(row => row.0.0 == id)
}

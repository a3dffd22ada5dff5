// Plays random days at a station with several workarounds, through the exports that the page calls.
// After each step, the shift list, the handovers and the ranking have to match a plain model. The
// model is written from NOTES.md and README.md, and uses none of the app's own sums.
import calls { Edit, Seen }
import time { TimeOfDay }
import extra/data_table { Query }
import server/backend
import server/saved_state
import server/saved_state { Tx }
import ./board
import ./checks
import ./fixtures { gauge, march, minute, under }
import ./handover
import ./history
import ./plans
import ./repairs
import ./roles { Role }
import ./rows { Details, Finding, Pattern, Plan, Reason, Station }
import ./state { Lineup, Planning, State }
import ./station
import ./work_orders
import ./workarounds

// A and B would free the same time.
table Timing | every: Int | minutes: Int {
  a          | 40         | 4
  b          | 120        | 12
  c          | 90         | 25
  d          | 240        | 7
  e          | 900        | 45
}

table Wait  | minutes: Int {
  moment    | 1
  brief     | 20
  half_hour | 30
  hour      | 60
  long      | 250
}

// An entry arrives `minutes` after the time that it gives. The rest of those went by after the
// button was pressed.
table Ago      | minutes: Int | typed: Int {
  now          | 0            | 0
  brief        | 10           | 10
  hour         | 60           | 60
  hours        | 200          | 200
  longest      | 720          | 720
  resent       | 20           | 5
  too_long_ago | 721          | 715
}

// That's later in its minute than the arrival is in its own.
fn Ago.pressed_at(self, now: Int) -> Moment { minute(now - @minutes + @typed) + 55s }

// Work orders with the same number are the same one, and 0 is blank.
table Order | typed: Str | number: Int {
  blank     | ""         | 0
  space     | " "        | 0
  seven     | "WO-7"     | 7
  lower     | " wo-7"    | 7
  eight     | "WO-8"     | 8
}

type Person = ann | bo

// A `Pick` chooses among the workarounds that have been recorded.
type Pick = Int where 0 <= it <= 3

type Hours = Int where 1 <= it <= 40
type Day = Int where 1 <= it <= 2  // of March

// `answer` is for the item that they saw when they last looked, and `do_check` looks first. In the
// same way, `finish` is for the repair that was last opened, and opens one if there's none.
type Step =
  | wait(Wait)
  | wait_for_handover(is_on_the_dot: Bool)
  | look(Person)
  | answer(Person, Pick, Ago)
  | do_check(Person, Pick, Ago, is_abnormal: Bool)
  | note(Pick, is_abnormal: Bool)
  | strike(Pick)
  | record(Timing, Order)
  | fail_again(Pick, Timing)
  | retime(Pick, Timing)
  | move(Pick, Order)
  | plan(Order, hours: Hours?, day: Day?)
  | open_repair(Pick)
  | finish(spared: Pick?, ago: Ago)
  | end(Pick, Reason, Ago)
  | set_shifts(Pattern, starts_at_seven: Bool)

// ## The model
// Times are minutes since midnight on 1 March.

data Done { at: Int, minutes: Int, serial: Text = "", seen_by: Set<Person> = Set() }

data Said {
  at: Int,
  logged_at: Int,
  note: Text,
  is_abnormal: Bool,
  is_counted: Bool,
  is_note: Bool = false,
}

data Workaround {
  id: Int,
  tag: Text,
  order: Order,
  timings: List<(Int, Timing)>,  // each with the time that it was set
  edited_at: Int = 0,
  ended: (Int, Reason)? = none,
  done: List<Done> = [],  // in the order that they were logged
  said: List<Said> = [],  // everything reported that hasn't been struck out
}

data Model {
  now: Int = 540,
  first_start: Int = 360,
  length: Int = 720,
  workarounds: List<Workaround> = [],
  plans: Map<Int, (Hours?, Day?)> = Map(),
}

fn Workaround.recorded_at(self) -> Int { @timings[0].0 }
fn Workaround.timing(self) -> Timing { @timings[@timings.size - 1].1 }
fn Workaround.details(self) -> Details { details(@tag, @timing(), @order) }

fn Workaround.repair(self) -> Int {
  if @order.number == 0 { -@id } else { @order.number }
}

fn Workaround.due(self) -> Int { @due_as_of(Int.max_value()) }

fn Workaround.due_as_of(self, until: Int) -> Int {
  last = @done.filter(done => done.at < until).map(done => done.at).max() else return @recorded_at()
  last + @timing_until(until).every
}

fn Workaround.timing_until(self, until: Int) -> Timing {
  @timings.last_where(timing => timing.0 < until)?.1 else @timings[0].1
}

// Returns whether it counts, or none if it's refused.
fn Workaround.log(edit self, person: Person, now: Int, ago: Ago, finding: Finding) -> Bool? {
  (at, note, is_abnormal) = (now - ago.minutes, copy finding.note, finding.is_abnormal)
  if @ended is not none or at < @recorded_at() or now - at > 720 { return none }
  shorter = min(@timing().every, @timing_until(at).every)
  is_counted = @done.all(done => {
    gap = (at - done.at).abs()
    if done.seen_by.has(person) { 2 * gap >= shorter } else { gap >= shorter }
  })

  if is_counted { @done.push(Done { at, minutes: @timing().minutes }) }
  @said.push(Said { at, logged_at: now, note, is_abnormal, is_counted })
  is_counted
}

fn Workaround.could_end(self, at: Int) -> Bool {
  at >= @recorded_at() and at >= @edited_at and @said.all(said => said.is_note or said.at <= at)
}

fn Model.in_force(self) -> List<Workaround> {
  @workarounds.filter(workaround => workaround.ended is none)
}

fn Model.waiting_on(self, repair: Int) -> List<Workaround> {
  @in_force().filter(workaround => workaround.repair() == repair)
}

fn Model.details_under(self, repair: Int) -> List<Details> {
  @waiting_on(repair).map(workaround => workaround.details())
}

fn Model.plan_for(self, workaround: Workaround) -> (Hours?, Day?) {
  @plans.get(workaround.order.number) else (none, none)
}

fn Model.expect_date(self, shown: plans.Planned?, workaround: Workaround) {
  expect shown.map(it => (it.text, it.is_past))
    == @plan_for(workaround).1.map(day => ("{day} Mar 2027", @now >= day * 1440))
}

fn Model.is_checked_by_hand(self, tag: Str) -> Bool {
  @in_force().any(workaround => workaround.tag == tag)
}

fn Model.shift_start(self, shifts_ago: Int) -> Int {
  @now - (@now - @first_start).floor_mod(@length) - shifts_ago * @length
}

fn Model.done_in(self, start: Int) -> List<Done> {
  @workarounds
    .flat_map(workaround => workaround.done)
    .filter(done => start <= done.at < start + @length)
}

fn Model.said_in(self, from: Int, until: Int) -> List<Said> {
  @workarounds.flat_map(workaround => workaround.said).filter(said => from <= said.at < until)
}

// A perfect crew works on from now, minute by minute, and does whatever is due.
fn Model.to_come_in(self, start: Int) -> List<Int> {
  var minutes = List<Int>()
  for workaround in @in_force() {
    var due = workaround.due()
    for at in @now..start + @length {
      if at < due { continue }
      due = at + workaround.timing().every
      if at >= start { minutes.push(workaround.timing().minutes) }
    }
  }

  minutes
}

// ## Taking a step in both

// `shown` has the number that each person's list had for each workaround, when they last looked.
data Play {
  db: State,
  model: Model = Model {},
  shown: Map<(Person, Int), Int> = Map(),
  marking: OpenRepair? = none,
}

// The supervisor's Mark repaired. It's stale once a step has changed that repair's workarounds.
data OpenRepair { order: Order, lineup: Lineup, is_stale: Bool = false }

fn Play.clock(self) -> Moment { minute(@model.now) + 40s }

fn Play.tx(self, user_id: Str, role: Role) -> Tx {
  saved_state.fake_tx(user_id, @clock(), role.rank)
}

fn details(tag: Str, timing: Timing, order: Order) -> Details {
  under(order.typed, gauge(tag, minutes: timing.minutes, every: timing.every, unit: :minutes))
}

fn Play.look(edit self, person: Person) {
  for item in board.current(backend.fake_user(person.name), @db, @clock()).checks {
    @shown[(person, item.id)] = item.number
  }

  for edit workaround in @model.workarounds {
    for edit done in workaround.done { _ = done.seen_by.add(person) }
  }
}

fn Play.answer(edit self, edit tx: Tx, person: Person, index: Int, ago: Ago, finding: Finding) {
  (user, id) = (backend.fake_user(person.name), index + 1)
  expected = @model.workarounds[index].log(person, @model.now, ago, finding)
  number = @shown.get((person, id)) else 1
  pressed_at = ago.pressed_at(@model.now)
  receipt = checks.log(
    user,
    edit @db,
    edit tx,
    id,
    number,
    finding,
    ago.typed,
    pressed_at,
  ) catch _ {
    expect expected is none
    return
  }

  expect expected == receipt.is_counted
  edit done = @model.workarounds[index].done
  if receipt.is_counted { done[done.size - 1].serial = receipt.serial }
}

fn Play.record(edit self, edit tx: Tx, tag: Str, timing: Timing, order: Order) {
  id = @model.workarounds.size + 1
  if @model.is_checked_by_hand(tag) {
    expect workarounds.record(edit @db, edit tx, details(tag, timing, order)) fails calls.CallError(
      e
    ) and e.kind is :invalid
    return
  }

  expect workarounds.record(edit @db, edit tx, details(tag, timing, order)) == id
  @model.workarounds.push(Workaround { id, tag, order, timings: [(@model.now, timing)] })
}

fn Play.open_repair(edit self, index: Int) {
  order = @model.workarounds[index].order
  if order.number == 0 { return }
  lineup = work_orders.one(backend.fake_user("sue"), @db, @clock(), order.typed).lineup
  @marking = OpenRepair { order, lineup }
}

fn Play.finish(edit self, edit tx: Tx, spared: Pick?, ago: Ago) {
  if @marking is none { @open_repair(0) }
  OpenRepair { order, lineup, is_stale } = @marking.take() else return
  ticked = lineup.edits.map(row => row.0).filter(id => id - 1 != spared)
  at = @model.now - ago.minutes
  is_refused = is_stale
    or ago.minutes > 720
    or ticked.is_empty()
    or ticked.any(id => not @model.workarounds[id - 1].could_end(at))
  work_orders.finish(
    edit @db,
    edit tx,
    order.typed,
    Seen.of(lineup),
    ticked,
    "",
    ago.typed,
    ago.pressed_at(@model.now),
  ) catch _ {
    expect is_refused
    return
  }

  expect not is_refused
  for workaround in @model.waiting_on(order.number) {
    if workaround.id - 1 != spared {
      @model.workarounds[workaround.id - 1].ended = (at, :repaired)
    }
  }
}

fn Play.take_step(edit self, edit tx: Tx, step: Step, note: Str) {
  (now, count) = (@model.now, @model.workarounds.size)
  match step {
    :wait(wait) => @model.now += wait.minutes
    :wait_for_handover(is_on_the_dot) => {
      @model.now = @model.shift_start(-1) - if is_on_the_dot { 0 } else { 1 }
    }
    :look(person) => @look(person)
    :answer(person, pick, ago) => @answer(edit tx, person, pick % count, ago, Finding { note })
    :do_check(person, pick, ago, is_abnormal) => {
      @look(person)
      @answer(edit tx, person, pick % count, ago, Finding { note, is_abnormal })
    }
    :record(timing, order) => @record(edit tx, "LT-{count + 1}", timing, order)
    :fail_again(pick, timing) => {
      Workaround { tag, order, .. } = copy @model.workarounds[pick % count]
      @record(edit tx, tag, timing, order)
    }
    :plan(order, hours, day) => if order.number > 0 {
      seen = work_orders.one(backend.fake_user("sue"), @db, @clock(), order.typed).planning
      plan = Plan { hours, date: day.map(it => time.date(march(it, "12:00"))) }
      _ = work_orders.change_plan(edit @db, edit tx, order.typed, Edit.of(seen, Planning {
        ..seen,
        plan,
      }))

      @model.plans[order.number] = (hours, day)
    }
    :open_repair(pick) => @open_repair(pick % count)
    :finish(spared, ago) => @finish(edit tx, spared, ago)
    :set_shifts(pattern, starts_at_seven) => {
      hour = if starts_at_seven { 7 } else { 6 }
      first_start = TimeOfDay.of(hour, 0, 0) else panic("that isn't an hour")
      was = station.settings(backend.fake_user("sue"), @db)
      _ = station.change(edit @db, edit tx, Edit.of(was, Station { pattern, first_start }))
      @model.first_start = hour * 60
      @model.length = if pattern is :two { 720 } else { 480 }
    }
    :note(pick, _) | :strike(pick) | :retime(pick, _) | :move(pick, _) | :end(pick, _, _) => {
      edit workaround = @model.workarounds[pick % count]
      if workaround.ended is none {
        change_one(edit @db, edit tx, edit workaround, now, step, note)
      }
    }
  }
}

fn change_one(
  edit db: State,
  edit tx: Tx,
  edit workaround: Workaround,
  now: Int,
  step: Step,
  note: Str,
) {
  (id, was) = (workaround.id, workaround.details())
  match step {
    :note(_, is_abnormal) => {
      checks.add_note(edit db, edit tx, id, Finding { note, is_abnormal })
      workaround.said.push(Said {
        at: now,
        logged_at: now,
        note,
        is_abnormal,
        is_counted: false,
        is_note: true,
      })
    }
    :strike(_) => if workaround.done.pop() is some(done) {
      checks.strike(edit db, edit tx, id, done.serial)
      workaround.said.retain(said => not (said.is_counted and said.at == done.at))
    }
    :retime(_, timing) => {
      workaround.timings.push((now, timing))
      _ = workarounds.revise(edit db, edit tx, id, Edit.of(was, workaround.details()))
    }
    :move(_, order) => {
      workaround.order = order
      _ = workarounds.revise(edit db, edit tx, id, Edit.of(was, workaround.details()))
    }
    :end(_, reason, ago) => {
      at = now - ago.minutes
      workarounds.end(
        edit db,
        edit tx,
        id,
        Seen.of(was),
        reason,
        "",
        ago.typed,
        ago.pressed_at(now),
      ) catch calls.CallError(e) {
        if ago.minutes > 720 {
          expect e.message.contains("more than 12 hours ago")
        } else {
          expect not workaround.could_end(at) and e.message.starts_with("{workaround.tag} can't")
        }

        return
      }

      expect workaround.could_end(at) and ago.minutes <= 720
      workaround.ended = (at, reason)
    }
    else => {}
  }

  if workaround.details() != was { workaround.edited_at = now }
}

// ## Comparing the screens

fn Model.expect_burden(self, shown: board.Burden, start: Int) {
  (done, to_come) = (@done_in(start).map(done => done.minutes), @to_come_in(start))
  expect (shown.done.checks, shown.done.minutes) == (done.size, done.sum())
  expect (shown.to_come.checks, shown.to_come.minutes) == (to_come.size, to_come.sum())
  expect shown.minutes == done.sum() + to_come.sum()
  expect (F64(shown.percent) - F64(100 * shown.minutes) / F64(2 * @length)).abs() <= 0.5
}

fn Model.expect_list(self, list: board.Board) {
  (start, end) = (@shift_start(0), @shift_start(-1))
  @expect_burden(list.this_shift, start)
  @expect_burden(list.next_shift, end)

  waiting = @in_force().sorted_by(workaround => workaround.due())
  expect list.checks.map(item => (item.id, item.minutes_left))
    == waiting.map(workaround => (workaround.id, workaround.due() - @now))
  for index, item in list.checks {
    workaround = waiting[index]
    expect (item.urgency is :overdue) == (workaround.due() < @now)
    @expect_date(item.planned, workaround)
    expect item.is_after_handover == (workaround.due() >= end)
    expect item.marks.filter(mark => mark.is_done).map(mark => start + mark.offset)
      == workaround.done.map(done => done.at).filter(at => at >= start).sorted()
  }

  // Whenever it was found, the crew that's told of it and the next crew are both warned.
  warnings = @workarounds
    .flat_map(workaround => workaround.said)
    .filter(said => said.is_abnormal and said.logged_at >= @shift_start(1))
  expect list.findings.map(entry => entry.note).sorted() == warnings.map(said => said.note).sorted()
}

fn Model.expect_handover(self, report: handover.Handover, shifts_ago: Int) {
  (start, end) = (@shift_start(shifts_ago), @shift_start(shifts_ago - 1))
  @expect_burden(report.burden, start)
  column = report.trend[report.trend.size - 1 - shifts_ago]
  expect (column.done, column.to_come)
    == (report.burden.done.minutes, report.burden.to_come.minutes)

  carried = @workarounds
    .filter(workaround => workaround.recorded_at() < end <= (workaround.ended?.0 else end))
    .map(workaround => (workaround.id, workaround.due_as_of(end) - min(end, @now)))
  expect report.carried.map(row => (row.id, row.minutes_left)) == carried.sorted_by(row => row.1)

  said = @said_in(start, end)
  expect report.late_count == @workarounds.sum(workaround => {
    workaround.done.count(
      done => start <= done.at < end and done.at > workaround.due_as_of(done.at)
    )
  })

  expect report.abnormal_count == said.count(one => one.is_abnormal)
  logged = report.log.filter(entry => entry.kind is :check | :repeat | :note)
  expect logged.map(entry => (entry.note, entry.kind is :check)).sorted()
    == said.map(one => (one.note, one.is_counted)).sorted()

  ended = @workarounds.filter_map(workaround => {
    (at, _) = try workaround.ended
    if start <= at < end { (workaround.id, clock_text(at)) } else { none }
  })

  expect report.log
      .filter(entry => entry.kind is :ended)
      .map(entry => (entry.id, entry.time))
      .sorted()
    == ended
}

fn clock_text(at: Int) -> Text { "{(at % 1440 / 60).zero_pad(2)}:{(at % 60).zero_pad(2)}" }

fn Play.expect_ending(self, workaround: Workaround) {
  (at, _) = workaround.ended else return
  (user, stamp) = (backend.fake_user("vi"), "{1 + at / 1440} Mar 2027, {clock_text(at)}")
  expect workarounds.one(user, @db, @clock(), workaround.id).standing is :ended(status)
    and status.signed.starts_with(stamp)
  lines = history.of(user, @db, workaround.id, Query { page_size: 100 }).entries
  expect lines.filter(line => line.kind is :ended).map(line => line.time) == [stamp]
}

// Every timing's interval goes into five days a whole number of times.
fn minutes_in_five_days(workaround: Workaround) -> Int {
  7200 / workaround.timing().every * workaround.timing().minutes
}

fn seconds_a_week(workaround: Workaround) -> Int { minutes_in_five_days(workaround) * 60 * 7 / 5 }

fn Model.expect_ranking(self, shown: repairs.Repairs) {
  best_first = Set.of(@in_force().map(workaround => workaround.repair()))
    .keys()
    .map(repair => @waiting_on(repair))
    .sorted_by(workarounds => (-workarounds.sum(minutes_in_five_days), workarounds[0].id))
  expect shown.waiting.size == best_first.size
  for index, workarounds in best_first {
    (row, oldest) = (shown.waiting[index], workarounds[0])
    expect row.workarounds.map(member => member.id) == workarounds.map(workaround => workaround.id)
    expect row.work_order
      == if oldest.order.number > 0 { some(Text(oldest.order.typed)) } else { none }
    expect row.seconds_a_week == workarounds.sum(seconds_a_week)
    expect row.minutes_spent
      == workarounds.flat_map(workaround => workaround.done).sum(done => done.minutes)
    expect row.days_waiting == (@now - oldest.recorded_at()) / 1440
    @expect_date(row.planned, oldest)
    hours = @plan_for(oldest).0
    expect row.estimate == hours
    expect row.payback_days
      == hours.map(it => (it * 60 * 5).ceil_div(workarounds.sum(minutes_in_five_days)))
  }

  // A gauge gives its time back once, and only while nobody has to read it by hand.
  repaired = Set.of(@workarounds.map(workaround => workaround.tag))
    .keys()
    .filter(tag => not @is_checked_by_hand(tag))
    .filter_map(tag => @workarounds.last_where(it => it.tag == tag and it.ended?.1 == :repaired))
  expect (shown.repaired_count, shown.seconds_freed)
    == (Set.of(repaired.map(workaround => workaround.repair())).size, repaired.sum(seconds_a_week))
}

fn Play.expect_screens(self) {
  (user, now) = (backend.fake_user("vi"), @clock())
  @model.expect_list(board.current(user, @db, now))
  @model.expect_ranking(repairs.ranked(user, @db, now))
  for workaround in @model.workarounds { @expect_ending(workaround) }

  var report = handover.report(user, @db, now, none, 1)
  @model.expect_handover(report, 0)
  for shifts_ago in 1..=2 {
    report = handover.report(user, @db, now, report.earlier.day, report.earlier.number)
    @model.expect_handover(report, shifts_ago)
  }
}

fn play(steps: [Step]) {
  var both = Play { db: state.empty_state() }
  for index, step in steps {
    var tx = match step {
      :answer(person, _, _) | :do_check(person, _, _, _) => both.tx(person.name, :operator)
      else => both.tx("sue", :supervisor)
    }

    (before, model_before) = (copy both.db, copy both.model)
    both.take_step(edit tx, step, "Step {index}")
    if edit both.marking is some(marking) {
      number = marking.order.number
      if both.model.details_under(number) != model_before.details_under(number) {
        marking.is_stale = true
      }
    }

    saved_state.run_rules(before, both.db, edit tx)
    expect tx.broken_rule is none
    both.expect_screens()
  }
}

type Steps = List<Step> where 25 <= it.size <= 40

test "every screen agrees with a plain model of the station" (
  first: Timing,
  second: Timing,
  orders: (Order, Order),
  steps: Steps,
) {
  set_time_limit(5m)
  var all: List<Step> = [:record(first, orders.0), :record(second, orders.1)]
  all.extend(steps)
  play(all)
}

// Those days seldom have several entries on one workaround, so here every other step is one.
data Round { wait: Wait, person: Person, ago: Ago, looks_first: Bool, then: Step }
type Rounds = List<Round> where 8 <= it.size <= 12

test "so does every screen when one workaround gets many entries" (timing: Timing, rounds: Rounds) {
  set_time_limit(5m)
  var all: List<Step> = [:record(timing, :blank)]
  for Round { wait, person, ago, looks_first, then } in rounds {
    all.push(:wait(wait))
    if looks_first { all.push(:look(person)) }
    all.push(:answer(person, 0, ago))
    all.push(then)
  }

  play(all)
}

// Nor do they often change a repair while it's being marked, so here every round may.
data Attempt { added: Timing, order: Order, opened: Pick, meanwhile: Step, spared: Pick? }
type Attempts = List<Attempt> where 5 <= it.size <= 8

test "so does every screen when repairs are marked as they change" (attempts: Attempts) {
  set_time_limit(5m)
  var all = List<Step>()
  for Attempt { added, order, opened, meanwhile, spared } in attempts {
    all.extend([:record(added, order), :open_repair(opened), meanwhile, :finish(spared, :now)])
  }

  play(all)
}

// Nor do they often put an ending back past a handover, or close to a check or an edit.
data Closing {
  added: Timing,
  order: Order,
  first: Wait,
  meanwhile: Step,
  then: Wait,
  ago: Ago,
  is_whole_repair: Bool,
}

type Closings = List<Closing> where 3 <= it.size <= 4

test "so does every screen when endings are given some time afterward" (closings: Closings) {
  set_time_limit(5m)
  var all = List<Step>()
  for index, closing in closings {
    all.extend([:record(closing.added, closing.order), :wait(closing.first), closing.meanwhile])
    if index % 2 == 0 { all.push(:wait_for_handover(true)) }
    all.extend([:wait(closing.then), :open_repair(index)])
    all.push(
      if closing.is_whole_repair {
        :finish(none, closing.ago)
      } else {
        :end(index, :repaired, closing.ago)
      }
    )
  }

  play(all)
}

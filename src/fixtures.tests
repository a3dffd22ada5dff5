// What the tests share.
import calls { Edit, Seen }
import test_tabs { BrowserTab, css }
import time
import server/scenarios { TestClient, wait }
import ../share/timing { Timing, Unit }
import ./account { signed_in }
import ./board
import ./checks { CheckNumber, Receipt }
import ./people { invited }
import ./rows { Details, Finding, Plan }
import ./state { Lineup, Planning }
import ./work_orders
import ./workarounds

// ## People

pub fn supervisor() -> TestClient { signed_in("admin") }
pub fn operator(name: Str) -> TestClient { invited(name, :operator).0 }
pub fn viewer(name: Str) -> TestClient { invited(name, :viewer).0 }

// ## Workarounds

// A workaround whose check takes `minutes`, and is due every hour unless it says otherwise.
pub fn gauge(tag: Str, minutes: Int = 10, every: Int = 1, unit: Unit = :hours) -> Details {
  Details {
    tag,
    defect: "{tag} has failed",
    task: "Read the gauge at {tag}",
    timing: Timing { every, unit, minutes },
  }
}

pub fn under(work_order: Str, details: Details) -> Details { Details { ..details, work_order } }

// LT-1 and PT-2 wait on one repair, which frees more than TE-3's though each of them takes less.
pub const cabinet: List<Details> = [
  under("WO-7", gauge("LT-1")),
  gauge("TE-3", minutes: 15),
  under(" wo-7", gauge("PT-2")),
  gauge("FD-4", minutes: 5),
]

pub const wo_7 = "/repairs/work-order?number=WO-7"

pub fn record_cabinet() {
  for details in cabinet { _ = record(details) }
}

pub const three: List<Details> = [
  under("WO-7", gauge("LT-1")),
  under("WO-7", gauge("PT-2")),
  gauge("TE-3", minutes: 15),
]

pub fn record_three() {
  for details in three { _ = record(details) }
}

pub fn in_force() -> List<Text> {
  supervisor().send(Server.board.current()).checks.map(check => check.tag).sorted()
}

pub fn revise(client: TestClient, id: Int, was: Details, now: Details) {
  _ = client.send(Server.workarounds.revise(id, Edit.of(was, now)))
}

pub fn record(details: Details) -> Int { supervisor().send(Server.workarounds.record(details)) }

pub fn end_as_repaired(client: TestClient, id: Int, details: Details) {
  client.send(Server.workarounds.end(id, Seen.of(details), :repaired, "New transmitter"))
}

pub fn set_plan(client: TestClient, work_order: Str, plan: Plan) {
  seen = client.send(Server.work_orders.one(work_order)).planning
  _ = client.send(Server.work_orders.change_plan(work_order, Edit.of(seen, Planning {
    ..seen,
    plan,
  })))
}

// What a supervisor would go by, if they opened Mark repaired on WO-7 now.
pub fn seen_lineup(client: TestClient) -> Seen<Lineup> {
  Seen.of(client.send(Server.work_orders.one("WO-7")).lineup)
}

pub fn log(client: TestClient, id: Int, number: CheckNumber, minutes_ago: Int = 0) -> Receipt {
  client.send(Server.checks.log(id, number, Finding {}, minutes_ago))
}

// ## Times

// A time in March 2027, in UTC. Each scene starts just after 09:00 on Monday the 1st.
pub fn march(day: Int, clock: Str) -> Moment {
  time.parse("2027-03-{day.zero_pad(2)}T{clock}:00Z") else panic("that isn't a time")
}

// This counts from the start of 1 March.
pub fn minute(count: Int) -> Moment { march(1, "00:00") + 1m * count }

// ## Reading the screens

// Each figure on the screen, followed by the line under it.
pub fn figures(tab: BrowserTab) -> List<Text> { tab.texts(css(".stats dd")) }

pub fn style_of(tab: BrowserTab, selector: Str) -> Text {
  tab.attribute(css(selector), "style") else ""
}

// A handover has two tables, so these say which is meant.
pub const carried_table = "section[aria-label='Carried over']"
pub const log_table = "section[aria-label=Log]"

pub fn table_rows(tab: BrowserTab, within: Str = "main") -> List<Text> {
  tab.texts(css("{within} tbody tr"))
}

// Returns the rows that the table then has.
pub fn search(tab: BrowserTab, typed: Str, within: Str = "main") -> List<Text> {
  tab.type(css("{within} input[type=search]"), typed)
  wait(1s)
  table_rows(tab, within)
}

pub fn due_times(tab: BrowserTab) -> List<Text> { tab.texts(css(".when strong")) }

// This and the next go to the screen that they read.
pub fn status(tab: BrowserTab, id: Int) -> Text {
  tab.visit("/workarounds/{id}")
  figures(tab)[..2].join(" ")
}

pub fn given_back(tab: BrowserTab) -> List<Text> {
  tab.visit("/repairs")
  figures(tab)[4..]
}

import calls { Edit }
import tasks
import test_tabs { BrowserTab, css }
import server/scenarios { kill, start, wait }
import ./fixtures {
  cabinet, end_as_repaired, figures, gauge, march, operator, record, record_cabinet, revise,
  set_plan, supervisor, table_rows, under, viewer, wo_7,
}
import ./main { play }
import ./people { invited }
import ./state { Planning }
import ./work_orders
import ./station
import ./rows { Details, Station }

const hours_field = "Hours of work"
const date_field = "Planned date"

fn save(tab: BrowserTab, field: Str, typed: Str) {
  tab.type(field, typed)
  tab.click("Save the plan")
}

test "a plan is set, changed and cleared, and its screen keeps each change"
    with scenarios, test_tabs {
  play(() => {
    record_cabinet()
    tab = supervisor().open_tab(wo_7)
    expect tab.is_visible("It has never had a plan.")
    save(tab, hours_field, "20")
    wait(5m)
    save(tab, hours_field, "16")
    tab.click("Save the plan")
    save(tab, date_field, "2027-02-28")
    expect figures(tab)[4..] == ["16 h", "Pays back in 2 days", "28 Feb 2027", "Past its date"]

    tab.type(hours_field, "")
    save(tab, date_field, "")
    expect figures(tab)[4..] == ["–", "No estimate yet", "–", "No date yet"]
    kill()
    start([])
    expect table_rows(viewer("vi").open_tab("/repairs/work-order?number=wo-7")) == [
      "1 Mar 2027, 09:05 Supervisor From 16 h to nothing From 28 Feb 2027 to nothing",
      "1 Mar 2027, 09:05 Supervisor From nothing to 28 Feb 2027",
      "1 Mar 2027, 09:05 Supervisor From 20 h to 16 h",
      "1 Mar 2027, 09:00 Supervisor From nothing to 20 h",
    ]
  })
}

test "an estimate is from 1 to 9,999 whole hours" with scenarios, test_tabs {
  play(() => {
    record_cabinet()
    tab = supervisor().open_tab(wo_7)
    for typed in ["0", "10000", "-1", "1.5"] {
      save(tab, hours_field, typed)
      expect tab.attribute(hours_field, "aria-invalid") == "true"
      expect tab.is_visible("It has never had a plan.")
    }

    for typed in ["1", "9999"] { save(tab, hours_field, typed) }
    expect table_rows(tab).size == 2 and figures(tab)[4] == "9,999 h"
  })
}

test "only a supervisor is offered the plan's form, or may save it" with scenarios, test_tabs {
  play(() => {
    record_cabinet()
    for other in [operator("ann"), viewer("vi")] {
      tab = other.open_tab(wo_7)
      expect tab.texts(css("main h1")) == ["WO-7"] and tab.count(css("main form")) == 0
      expect set_plan(other, "WO-7", Plan { hours: 20 }) fails e
        and e.message == "Only a supervisor can change a repair's plan."
    }

    blank = Edit.of(Planning {}, Planning { plan: Plan { hours: 20 } })
    expect supervisor().send(Server.work_orders.change_plan(" ", blank)) fails e
      and e.kind is :not_found
  })
}

test "a save over someone else's unseen change is refused, even if they changed it back"
    with scenarios {
  play(() => {
    record_cabinet()
    (sue, sam) = (supervisor(), invited("sam", :supervisor).0)
    set_plan(sue, "WO-7", Plan { hours: 20 })
    seen = sue.send(Server.work_orders.one("WO-7")).planning
    late = Edit.of(seen, Planning { ..seen, plan: Plan { hours: 30 } })
    for hours in [16, 20] {
      set_plan(sam, "wo-7", Plan { hours })
      expect sue.send(Server.work_orders.change_plan("WO-7", late)) fails e
        and e.code == "changed_elsewhere"
    }

    expect sue.send(Server.work_orders.plan_changes("WO-7")).size == 3
  })
}

test "of three supervisors who save over the same plan at once, one gets through" with scenarios {
  play(() => {
    record_cabinet()
    crew = ["sam", "sal", "sid"].map(name => invited(name, :supervisor).0)
    racing = [0, 1, 2].map(i => {
      change = Edit.of(Planning {}, Planning { plan: Plan { hours: i + 1 } })
      crew[i].new_call(Server.work_orders.change_plan("WO-7", change))
    })

    simulate(only: [], () => {
      replies = tasks.map_index(3, i => racing[i].send())
      winner = replies.find_where(reply => reply.status() == 200)
      expect replies.count(reply => reply.contains(`"code":"changed_elsewhere"`)) == 2
      expect crew[0].send(Server.work_orders.one("WO-7")).planning
        == Planning { plan: Plan { hours: winner.map(i => i + 1) }, revision: 1 }
    })
  })
}

test "the form stops a save over a change that came while it was being filled in"
    with scenarios, test_tabs {
  play(() => {
    record_cabinet()
    (tab, sam) = (supervisor().open_tab(wo_7), invited("sam", :supervisor).0)
    tab.type(hours_field, "30")
    set_plan(sam, "WO-7", Plan { date: Date.parse("2027-03-05") })
    wait(each(0s, 3s))
    tab.click("Save the plan")
    expect table_rows(tab).size == 1 and tab.value(date_field) == "2027-03-05"

    tab.click("Save the plan")
    expect table_rows(tab).size == 2
      and figures(tab)[4] == "30 h"
      and figures(tab)[6] == "5 Mar 2027"
  })
}

test "a plan stays with its work order after all of its workarounds have gone"
    with scenarios, test_tabs {
  play(() => {
    record_cabinet()
    sue = supervisor()
    set_plan(sue, "WO-7", Plan { hours: 16 })
    for id in [1, 3] { end_as_repaired(sue, id, cabinet[id - 1]) }
    tab = sue.open_tab(wo_7)
    expect figures(tab)[0] == "16 h" and table_rows(tab).size == 1
    _ = record(cabinet[2])
    wait(3s)
    expect figures(tab)[4] == "16 h"
  })
}

// ## In the ranking and the shift list

// Each row's rank, work order, estimate, date and time to pay back.
fn plans_in(tab: BrowserTab) -> List<Text> {
  cells = tab.texts(css("tbody td:is(:nth-child(2), :nth-child(4), :nth-child(n+9))"))
  cells.chunks(5).map(row => row.filter(cell => not cell.is_empty()).join(", "))
}

test "the ranking says how soon a repair pays back, and still goes by the time it frees"
    with scenarios, test_tabs {
  play(() => {
    record_cabinet()
    (sue, tab) = (supervisor(), viewer("vi").open_tab("/repairs"))
    for (hours, row) in [
      (20, "1, WO-7, 20 h, 3 days"),
      (9999, "1, WO-7, 9,999 h, 1,250 days"),
      (16, "1, WO-7, 16 h, 2 days"),
    ] {
      set_plan(sue, "WO-7", Plan { hours })
      wait(3s)
      expect plans_in(tab) == [row, "2", "3"]
    }

    revise(sue, 3, cabinet[2], under("WO-8", cabinet[2]))
    wait(3s)
    expect plans_in(tab) == ["1", "2, WO-7, 16 h, 4 days", "3, WO-8", "4"]
  })
}

fn fits_across(tab: BrowserTab, width: Int) -> Bool {
  cells = ".ranking :is(th, td):not(:first-child)"
  not tab.overflows_horizontally(css("html, .ranking, .ranking tbody td:not(:first-child)"))
    and tab.bounding_boxes(css(cells)).all(box => box.x >= 0.0 and box.x + box.width <= F64(width))
}

test "a tablet shows the whole ranking without scrolling sideways" with scenarios, test_tabs {
  set_time_limit(2m)
  play(() => {
    record_cabinet()
    set_plan(supervisor(), "WO-7", Plan { hours: 16, date: Date.parse("2027-03-05") })
    tab = viewer("maximilian-featherstonehaugh-the-third").open_tab("/repairs")
    tab.resize(820, 1180)
    expect plans_in(tab)[0] == "1, WO-7, 16 h, 5 Mar 2027, 2 days" and fits_across(tab, 820)

    // This has the longest words and the widest figures.
    (work_order, slow) =
      ("W".repeat(80), gauge("T".repeat(40), minutes: 1, every: 999, unit: :days))
    _ = record(Details { ..slow, work_order, defect: "D".repeat(300) })
    set_plan(supervisor(), work_order, Plan { hours: 9999, date: Date.parse("2027-02-28") })
    wait(3s)
    expect plans_in(tab)[3].ends_with("9,999 h, 28 Feb 2027 Past its date, 599,340,060 days")
    for width in [769, 820, 900, 1024, 1180] {
      tab.resize(width, 1180)
      expect fits_across(tab, width)
    }
  })
}

test "the ranking can be sorted by payback or by date, with those that have none last"
    with scenarios, test_tabs {
  play(() => {
    for i in 1..=4 { _ = record(under("WO-{i}", gauge("LT-{i}"))) }
    sue = supervisor()
    set_plan(sue, "WO-2", Plan { hours: 40, date: Date.parse("2027-04-01") })
    set_plan(sue, "WO-3", Plan { hours: 36, date: Date.parse("2027-02-28") })
    set_plan(sue, "WO-4", Plan { hours: 1, date: Date.parse("2027-03-09") })
    rows: List<Text> = [
      "1, WO-1",
      "2, WO-2, 40 h, 1 Apr 2027, 10 days",
      "3, WO-3, 36 h, 28 Feb 2027 Past its date, 9 days",
      "4, WO-4, 1 h, 9 Mar 2027, 1 day",
    ]

    tab = sue.open_tab("/repairs")
    tab.click("Pays back in")
    expect plans_in(tab) == rows.reversed()
    tab.click("Planned for")
    expect plans_in(tab) == [rows[2], rows[3], rows[1], rows[0]]
  })
}

test "a date is past once that day is over at the station, and changes no check"
    with scenarios, test_tabs {
  play(() => {
    record_cabinet()
    sue = supervisor()
    _ = sue.send(Server.station.change(Edit.of(Station {}, Station { zone: "America/New_York" })))
    set_plan(sue, "WO-7", Plan { date: Date.parse("2027-03-05") })

    // New York is five hours behind.
    wait(march(6, "04:59") - Clock.now())
    for mark in ["", " Past its date"] {
      tab = supervisor().open_tab("/")
      expect tab.texts(css(".due-row:has(.planned) .tag")) == ["LT-1", "PT-2"]
      expect tab.texts(css(".planned")) == ["Repair planned for 5 Mar 2027{mark}"; 2]
      expect tab.count(css(".due-row")) == 4 and figures(tab)[6] == "8 h"
      tab.visit("/repairs")
      expect plans_in(tab)[0] == "1, WO-7, 5 Mar 2027{mark}"
      tab.visit(wo_7)
      expect figures(tab)[6..] == ["5 Mar 2027", mark.trim()]
      wait(1m)
    }
  })
}

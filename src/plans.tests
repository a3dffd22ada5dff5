import calls { Edit }
import test_tabs { BrowserTab, css }
import server/scenarios { kill, start, wait }
import ./fixtures {
  cabinet, end_as_repaired, figures, operator, record, record_cabinet, set_plan, supervisor, viewer,
  wo_7,
}
import ./main { play }
import ./people { invited }
import ./state { Planning }
import ./work_orders

const hours_field = "Hours of work (optional)"
const date_field = "Planned date (optional)"

fn save(tab: BrowserTab, field: Str, typed: Str) {
  tab.type(field, typed)
  tab.click("Save the plan")
}

fn rows_of(tab: BrowserTab) -> List<Text> { tab.texts(css("tbody tr")) }

test "a plan is set, changed and cleared, and its screen keeps each change"
    with scenarios, test_tabs {
  play(() => {
    record_cabinet()
    tab = supervisor().open_tab(wo_7)
    expect tab.is_visible("It has never had a plan.")
    save(tab, hours_field, "20")
    wait(5m)
    save(tab, hours_field, "16")
    tab.click("Save the plan")
    save(tab, date_field, "2027-02-28")
    expect figures(tab)[4..] == ["16 h", "of work", "28 Feb 2027", "Past its date"]

    tab.type(hours_field, "")
    save(tab, date_field, "")
    expect figures(tab)[4..] == ["–", "No estimate yet", "–", "No date yet"]
    kill()
    start([])
    expect rows_of(viewer("vi").open_tab("/repairs/work-order?number=wo-7")) == [
      "1 Mar 2027, 09:05 Supervisor From 16 h to nothing From 28 Feb 2027 to nothing",
      "1 Mar 2027, 09:05 Supervisor From nothing to 28 Feb 2027",
      "1 Mar 2027, 09:05 Supervisor From 20 h to 16 h",
      "1 Mar 2027, 09:00 Supervisor From nothing to 20 h",
    ]
  })
}

test "an estimate is from 1 to 9,999 whole hours" with scenarios, test_tabs {
  play(() => {
    record_cabinet()
    tab = supervisor().open_tab(wo_7)
    for typed in ["0", "10000", "-1", "1.5"] {
      save(tab, hours_field, typed)
      expect tab.attribute(hours_field, "aria-invalid") == "true"
      expect tab.is_visible("It has never had a plan.")
    }

    for typed in ["1", "9999"] { save(tab, hours_field, typed) }
    expect rows_of(tab).size == 2 and figures(tab)[4] == "9,999 h"
  })
}

test "only a supervisor is offered the plan's form, or may save it" with scenarios, test_tabs {
  play(() => {
    record_cabinet()
    for other in [operator("ann"), viewer("vi")] {
      tab = other.open_tab(wo_7)
      expect tab.texts(css("main h1")) == ["WO-7"] and tab.count(css("main form")) == 0
      expect set_plan(other, "WO-7", Plan { hours: 20 }) fails e
        and e.message == "Only a supervisor can change a repair's plan."
    }

    blank = Edit.of(Planning {}, Planning { plan: Plan { hours: 20 } })
    expect supervisor().send(Server.work_orders.change_plan(" ", blank)) fails e
      and e.kind is :not_found
  })
}

test "a save over someone else's unseen change is refused, even if they changed it back"
    with scenarios {
  play(() => {
    record_cabinet()
    (sue, sam) = (supervisor(), invited("sam", :supervisor).0)
    set_plan(sue, "WO-7", Plan { hours: 20 })
    seen = sue.send(Server.work_orders.one("WO-7")).planning
    late = Edit.of(seen, Planning { ..seen, plan: Plan { hours: 30 } })
    for hours in [16, 20] {
      set_plan(sam, "wo-7", Plan { hours })
      expect sue.send(Server.work_orders.change_plan("WO-7", late)) fails e
        and e.code == "changed_elsewhere"
    }

    expect sue.send(Server.work_orders.plan_changes("WO-7")).size == 3
  })
}

test "the form stops a save over a change that came while it was being filled in"
    with scenarios, test_tabs {
  play(() => {
    record_cabinet()
    (tab, sam) = (supervisor().open_tab(wo_7), invited("sam", :supervisor).0)
    tab.type(hours_field, "30")
    set_plan(sam, "WO-7", Plan { date: Date.parse("2027-03-05") })
    wait(each(0s, 3s))
    tab.click("Save the plan")
    expect rows_of(tab).size == 1 and tab.value(date_field) == "2027-03-05"

    tab.click("Save the plan")
    expect rows_of(tab).size == 2 and figures(tab)[4] == "30 h" and figures(tab)[6] == "5 Mar 2027"
  })
}

test "a plan stays with its work order after all of its workarounds have gone"
    with scenarios, test_tabs {
  play(() => {
    record_cabinet()
    sue = supervisor()
    set_plan(sue, "WO-7", Plan { hours: 16 })
    for id in [1, 3] { end_as_repaired(sue, id, cabinet[id - 1]) }
    tab = sue.open_tab(wo_7)
    expect figures(tab)[0] == "16 h" and rows_of(tab).size == 1
    _ = record(cabinet[2])
    wait(3s)
    expect figures(tab)[4] == "16 h"
  })
}

import test_tabs { css }
import server/scenarios { wait }
import ./fixtures {
  cabinet, end_as_repaired, figures, gauge, log, operator, record, record_cabinet, supervisor,
  under, viewer, wo_7,
}
import ./main { play }

test "a repair's screen is linked from the ranking and its workarounds" with scenarios, test_tabs {
  play(() => {
    record_cabinet()
    _ = log(operator("ann"), 3, 1)
    wait(25h)
    tab = viewer("vi").open_tab("/")
    for address in ["/", "/repairs", "/workarounds/1", "/workarounds/3"] {
      tab.visit(address)
      tab.click(css(`main a[href^="/repairs/work-order"]`))
      expect tab.texts(css("main hgroup > *")) == ["WO-7", "Number 1 in the ranking"]
      expect figures(tab)[..4] == ["4 h a shift", "56 h a week", "10 min", "in 1 day of waiting"]
      expect tab.texts(css("main li")) == [
        "LT-1 10 min every hour LT-1 has failed 28 h a week",
        "PT-2 10 min every hour PT-2 has failed 28 h a week",
      ]
    }
  })
}

test "a work order's link works however it's spelled" with scenarios, test_tabs {
  play(() => {
    work_order = each("..", "12/34?a=b&c#d", "50% + 1", "ß".repeat(80))
    _ = record(under(work_order, gauge("LT-1")))
    tab = supervisor().open_tab("/repairs")
    tab.click(work_order)
    expect tab.texts(css("main h1")) == [work_order] and tab.count(css("main li")) == 1
  })
}

test "a work order with nothing in force says so, and a blank one has no screen"
    with scenarios, test_tabs {
  play(() => {
    record_cabinet()
    for id in [1, 3] { end_as_repaired(supervisor(), id, cabinet[id - 1]) }
    tab = viewer("vi").open_tab("/workarounds/1")
    tab.click("WO-7")
    expect tab.is_visible("No workarounds are in force under this work order.")
    tab.visit("/repairs/work-order?number=%20")
    expect tab.texts(css("main h1")) == ["There's no such work order."]
  })
}

test "a workaround's screen has its own saving and the whole repair's" with scenarios, test_tabs {
  play(() => {
    record_cabinet()
    tab = viewer("vi").open_tab("/workarounds/1")
    expect figures(tab)[2..6]
      == ["28 h", "10 min every hour", "56 h", "a week, by ending 2 workarounds"]

    // With no work order, its own saving is the repair's.
    tab.visit("/workarounds/2")
    expect figures(tab)[2..] == ["42 h", "15 min every hour", "0 min", "0 checks"]
    end_as_repaired(supervisor(), 1, cabinet[0])
    tab.visit("/workarounds/3")
    expect figures(tab)[4..6] == ["28 h", "a week, by ending 1 workaround"]
    tab.visit("/workarounds/1")
    expect figures(tab)[2..] == ["28 h", "10 min every hour", "0 min", "0 checks"]
  })
}

test "the forms say which workarounds a work order would join" with scenarios, test_tabs {
  play(() => {
    record_cabinet()
    (sue, field, hint) = (supervisor(), "Work order (optional)", css(".joins"))
    tab = sue.open_tab("/workarounds/4/edit")
    expect tab.texts(hint) == [""]
    tab.type(field, "WO-7")
    expect tab.texts(hint) == ["It joins LT-1 and PT-2 as one repair."]
    tab.click("Save")
    tab.visit(wo_7)
    expect figures(tab)[0] == "5 h a shift"

    tab.visit("/workarounds/1/edit")
    expect tab.texts(hint) == ["It joins PT-2 and FD-4 as one repair."]
    end_as_repaired(sue, 3, cabinet[2])
    tab.visit("/workarounds/new")
    tab.type(field, "wo-7 ")
    expect tab.texts(hint) == ["It joins LT-1 and FD-4 as one repair."]
    tab.type(field, "WO-70")
    expect tab.texts(hint) == ["No other workaround in force has this work order."]
  })
}

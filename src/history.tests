import calls { Edit }
import test_tabs
import server/scenarios { wait }
import ./board
import ./checks
import ./fixtures {
  end_as_repaired, figures, gauge, log, operator, record, supervisor, table_rows, viewer,
}
import ./main { play }
import ./rows { Details, Finding }
import ./workarounds

test "the history has everything that happened, the latest first" with scenarios, test_tabs {
  play(() => {
    (sue, ann, bo, id) = (supervisor(), operator("ann"), operator("bo"), record(gauge("LT-1")))
    _ = log(ann, id, 1)
    wait(5m)
    _ = bo.send(Server.checks.log(id, 1, Finding { note: "Weeping", is_abnormal: true }))
    wait(75m)
    _ = log(bo, id, 2, minutes_ago: 8)
    wait(40m)
    sue.send(Server.checks.strike(id, log(ann, id, 3).serial))
    ann.send(Server.checks.add_note(id, Finding { note: "Wrong row" }))
    _ = sue.send(Server.workarounds.revise(id, Edit.of(gauge("LT-1"), gauge("LT-1", every: 2))))
    end_as_repaired(sue, id, gauge("LT-1", every: 2))

    tab = sue.open_tab("/workarounds/1")
    expect table_rows(tab) == [
      "1 Mar 2027, 11:00 Ended Repaired Supervisor New transmitter",
      "1 Mar 2027, 11:00 Timing changed From 10 min every hour to 10 min every 2 hours Supervisor",
      "1 Mar 2027, 11:00 Note ann Wrong row",
      "1 Mar 2027, 11:00 Struck out By Supervisor ann",
      "1 Mar 2027, 10:12 Check 12 min late, logged 8 min afterward bo 10",
      "1 Mar 2027, 09:05 Repeat Not counted again bo Abnormal Weeping",
      "1 Mar 2027, 09:00 Check On time ann 10",
      "1 Mar 2027, 09:00 Recorded Supervisor",
    ]
    expect figures(tab)[4..] == ["20 min", "2 checks"]
  })
}

test "only its author and a supervisor are offered Strike out, on the latest check"
    with scenarios, test_tabs {
  play(() => {
    (ann, bo, id) = (operator("ann"), operator("bo"), record(gauge("LT-1")))
    _ = log(bo, id, 1)
    wait(1h)
    _ = log(ann, id, 2)
    for (client, count) in [(bo, 0), (viewer("vi"), 0), (supervisor(), 1)] {
      tab = client.open_tab("/workarounds/1")
      expect tab.count("Strike out") == count
      tab.close()
    }

    tab = ann.open_tab("/workarounds/1")
    tab.click("Strike out")
    tab.click("Strike it out")
    expect figures(tab)[0] == "10:00" and tab.count("Strike out") == 0
  })
}

test "a long history comes in pages" with scenarios, test_tabs {
  play(() => {
    (ann, id) = (operator("ann"), record(gauge("LT-1")))
    for number in 1..=26 {
      ann.send(Server.checks.add_note(id, Finding { note: "No. {number}" }))
    }

    tab = ann.open_tab("/workarounds/1")
    expect table_rows(tab).size == 25 and table_rows(tab)[0].ends_with("No. 26")
    tab.click("Next page")
    expect table_rows(tab)
      == ["1 Mar 2027, 09:00 Note ann No. 1", "1 Mar 2027, 09:00 Recorded Supervisor"]
  })
}

test "a check is late or on time by the interval that it had when it was done"
    with scenarios, test_tabs {
  play(() => {
    (ann, id) = (operator("ann"), record(gauge("LT-1", every: 2)))
    _ = log(ann, id, 1)
    wait(2h + 5m)
    _ = supervisor()
      .send(Server.workarounds.revise(id, Edit.of(gauge("LT-1", every: 2), gauge("LT-1"))))
    expect log(ann, id, 2, minutes_ago: 5).next_due == "12:00"
    expect table_rows(ann.open_tab("/workarounds/1"))[1]
      == "1 Mar 2027, 11:00 Check On time, logged 5 min afterward ann 10 Strike out"
  })
}

test "the history says when a check was struck out, and when a late repeat came in"
    with scenarios, test_tabs {
  play(() => {
    (ann, bo, id) = (operator("ann"), operator("bo"), record(gauge("LT-1")))
    wait(8m)
    first = log(ann, id, 1, minutes_ago: 8)
    wait(3h)
    _ = log(bo, id, 1, minutes_ago: 180)
    wait(48h)
    supervisor().send(Server.checks.strike(id, first.serial))
    expect table_rows(ann.open_tab("/workarounds/1"))[..2] == [
      "1 Mar 2027, 09:08 Repeat Not counted again, logged 3 h afterward bo",
      "1 Mar 2027, 09:00 Struck out By Supervisor on 3 Mar 2027, 12:08, logged 8 min afterward ann",
    ]
  })
}

test "an operator can strike out their check for 12 hours, and a supervisor at any time"
    with scenarios, test_tabs {
  play(() => {
    ann = operator("ann")
    serials = ["A", "B"].map(tag => log(ann, record(gauge(tag)), 1).serial)
    wait(12h)
    ann.send(Server.checks.strike(1, serials[0]))
    tab = ann.open_tab("/workarounds/2")
    expect tab.count("Strike out") == 1

    wait(1m)
    expect ann.send(Server.checks.strike(2, serials[1])) fails e and e.kind is :forbidden
    expect tab.count("Strike out") == 0
    tab.close()

    wait(60h)
    supervisor().send(Server.checks.strike(2, serials[1]))
  })
}

test "only a supervisor can strike out an abnormal finding" with scenarios, test_tabs {
  play(() => {
    (ann, id) = (operator("ann"), record(gauge("LT-1")))
    tab = ann.open_tab("/")
    tab.click("Log check: LT-1")
    tab.type("Reading or note (optional)", "Leak")
    tab.click("Something was abnormal")
    tab.click("Log it")
    expect tab.is_visible("LT-1 is logged. Next due 10:00.") and tab.count("Undo") == 0
    tab.visit("/workarounds/1")
    expect tab.count("Strike out") == 0
    tab.close()
    serial = ann.send(Server.board.current()).findings[0].serial else panic("it didn't count")
    expect ann.send(Server.checks.strike(id, serial)) fails e and e.kind is :forbidden

    wait(72h)
    office = supervisor().open_tab("/workarounds/1")
    office.click("Strike out")
    office.click("Strike it out")
    expect table_rows(office)
      .has("1 Mar 2027, 09:00 Struck out By Supervisor on 4 Mar 2027, 09:00 ann Leak")
  })
}

test "Undo is taken away once another check is logged, on whichever screen it shows"
    with scenarios, test_tabs {
  play(() => {
    (bo, id, other_id) = (operator("bo"), record(gauge("LT-1")), record(gauge("LT-2")))
    wait(1h)
    tab = operator("ann").open_tab("/")
    tab.click("Log check: LT-1")
    tab.click("Log it")
    tab.click("Handover")
    _ = (log(bo, other_id, 1), log(bo, id, 1))
    wait(3s)
    expect tab.count("Undo") == 1

    expect log(bo, id, 2, minutes_ago: 60).is_counted
    wait(3s)
    expect tab.count("Undo") == 0
  })
}

test "an edit shows in the history and the handover, and the clock carries on"
    with scenarios, test_tabs {
  play(() => {
    _ = log(operator("ann"), record(Details { ..gauge("LT-1"), task: "Read the gauge" }), 1)
    wait(20m)
    tab = supervisor().open_tab("/workarounds/1/edit")
    tab.type("Equipment tag", "PT-9")
    tab.type("What to check", "Read the pressure")
    tab.click("Save")
    edited = "Edited Supervisor Tag from “LT-1” to “PT-9” Task from “Read the gauge” to “Read the pressure”"
    after_one = table_rows(tab)
    expect after_one[0] == "1 Mar 2027, 09:20 {edited}" and figures(tab)[0] == "10:00"

    tab.click("Edit")
    tab.click("Save")
    expect table_rows(tab) == after_one

    tab.click("Edit")
    tab.type("Equipment tag", "LT-1")
    tab.click("Save")
    expect table_rows(tab)[0] == "1 Mar 2027, 09:20 Edited Supervisor Tag from “PT-9” to “LT-1”"
    expect table_rows(tab)[1..] == after_one

    tab.click("Handover")
    expect table_rows(tab).has("09:20 LT-1 {edited}")
  })
}

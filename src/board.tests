import test_tabs { BrowserTab, css, role }
import server/scenarios { becomes_true, stored_rows, wait }
import ./fixtures { end_as_repaired, gauge, log, operator, record, supervisor, viewer }
import ./main { play }

fn due_times(tab: BrowserTab) -> List<Text> { tab.texts(css(".when strong")) }

fn tags_under(tab: BrowserTab, heading: Str) -> List<Text> {
  tab.texts(css(`section[aria-label="` + heading + `"] .tag`))
}

test "the list is in order of due time, and leaves out what has ended" with scenarios, test_tabs {
  play(() => {
    ann = operator("ann")
    for details in [gauge("A", unit: :days), gauge("B", every: 2), gauge("C"), gauge("D")] {
      _ = log(ann, record(details), 1)
    }

    end_as_repaired(supervisor(), 4, gauge("D"))
    wait(70m)
    _ = record(gauge("E"))
    tab = viewer("vi").open_tab("/")
    expect due_times(tab) == ["10:00", "10:10", "11:00", "Tue 09:00"]
    expect tab.texts(css(".when span")) == ["10 min overdue", "now", "in 50 min", "in 22 h 50 min"]
    expect tags_under(tab, "Overdue") == ["C"]
    expect tags_under(tab, "Due this shift") == ["E", "B"]
    expect tags_under(tab, "Due after the handover") == ["A"]
    expect tab.title() == "(1 overdue) Shift list"
    expect tab.count(css(".due-row button")) == 0
  })
}

test "a shift change resets nothing, and an overdue check stays overdue" with scenarios, test_tabs {
  play(() => {
    (ann, bo) = (operator("ann"), operator("bo"))
    _ = log(ann, record(gauge("Missed", every: 8)), 1)
    wait(8h + 59m)
    _ = log(ann, record(gauge("Done", every: 2)), 1)
    tab = bo.open_tab("/")
    expect tab.is_visible("Day shift") and due_times(tab) == ["17:00", "19:59"]
    expect tags_under(tab, "Due after the handover") == ["Done"]

    wait(70s)
    expect tab.is_visible("Night shift") and due_times(tab) == ["17:00", "19:59"]
    expect tab.texts(css(".when span")) == ["1 h overdue", "in 1 h 59 min"]
    expect tags_under(tab, "Due this shift") == ["Done"]
  })
}

test "an operator logs a check that they did a while ago, and can undo it"
    with scenarios, test_tabs {
  play(() => {
    (ann, _) = (operator("ann"), record(gauge("LT-1")))
    wait(20m)
    tab = ann.open_tab("/")
    tab.click("Log check: LT-1")
    tab.click("Something was abnormal")
    tab.click("Log it")
    expect tab.has_text(role(:dialog), "Say what was abnormal.")

    tab.type("Reading or note (optional)", "82%")
    tab.type("Minutes since you did it", "5")
    tab.click("Log it")
    expect tab.is_visible("LT-1 is logged. Next due 10:15.") and due_times(tab) == ["10:15"]
    expect tab.texts(css(".last")) == ["Last done 09:15 by ann Abnormal “82%”"]

    tab.click("Undo")
    expect due_times(tab) == ["09:00"] and tab.is_visible("Not done yet")
  })
}

test "of two operators with the same check open, the second is told that it counts once"
    with scenarios, test_tabs {
  play(() => {
    _ = record(gauge("LT-1"))
    (ann, bo) = (operator("ann").open_tab("/"), operator("bo").open_tab("/"))
    ann.click("Log check: LT-1")
    bo.click("Log check: LT-1")
    bo.type("Reading or note (optional)", "Slight weep")
    ann.click("Log it")
    expect becomes_true(5s, () => bo.has_text(role(:dialog), "ann has just logged this check."))

    bo.click("Log it")
    expect bo.has_text(css(".toast"), "ann had already logged LT-1, so it counts once.")
    expect stored_rows("checks").size == 1
    expect stored_rows("remarks")[0].value.contains("Slight weep")
  })
}

test "a check that was just done takes a note, and later can be done early"
    with scenarios, test_tabs {
  play(() => {
    ann = operator("ann")
    _ = log(ann, record(gauge("LT-1")), 1)
    wait(29m)
    tab = ann.open_tab("/")
    tab.click("Add note: LT-1")
    tab.click("Save note")
    expect tab.is_visible("Write a note first.")
    tab.type("Note", "Glass is dirty")
    tab.click("Save note")
    expect due_times(tab) == ["10:00"]

    wait(70s)
    tab.click("Log early: LT-1")
    expect tab.has_text(role(:dialog), "ann did this at 09:00, and it isn't due until 10:00.")
    tab.click("Log it")
    expect due_times(tab) == ["10:30"]
  })
}

test "a check is logged once, whatever the network does" with scenarios, test_tabs {
  play(() => {
    (tab, _) = (operator("ann").open_tab("/"), record(gauge("LT-1")))
    wait(3s)
    tab.click("Log check: LT-1")
    tab.set_network(each(:lost_request(1), :lost_reply(1), :repeat(5s)), only: "/_calls/checks/log")
    tab.click("Log it")
    wait(45s)
    expect stored_rows("checks").size == 1 and stored_rows("remarks").is_empty()
    expect due_times(tab) == ["10:00"] and not tab.is_visible("Log it")
  })
}

test "an operator keeps what they typed if the workaround ends under them"
    with scenarios, test_tabs {
  play(() => {
    id = record(gauge("LT-1"))
    tab = operator("ann").open_tab("/")
    tab.click("Log check: LT-1")
    tab.type("Reading or note (optional)", "82%")
    end_as_repaired(supervisor(), id, gauge("LT-1"))
    expect becomes_true(5s, () => tab.has_text(role(:dialog), "has just ended this workaround"))
    tab.click("Log it")
    expect tab.has_text(role(:dialog), "so nothing was saved")
    expect tab.value("Reading or note (optional)") == "82%"
    tab.click("Cancel")
    expect tab.is_visible("No workarounds are in force")
  })
}

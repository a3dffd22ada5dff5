import calls { Edit }
import test_tabs { BrowserTab, css, role }
import server/scenarios { becomes_true, stored_rows, wait }
import ./fixtures {
  due_times, end_as_repaired, figures, gauge, log, operator, record, style_of, supervisor, viewer,
}
import ./main { play }
import ./people { invited }
import ./rows { Finding, Station }
import ./checks
import ./station
import ./workarounds

fn tags_under(tab: BrowserTab, heading: Str) -> List<Text> {
  tab.texts(css(`section[aria-label="` + heading + `"] .tag`))
}

test "the list is in order of due time, and leaves out what has ended" with scenarios, test_tabs {
  play(() => {
    ann = operator("ann")
    for details in [gauge("A", unit: :days), gauge("B", every: 2), gauge("C"), gauge("D")] {
      _ = log(ann, record(details), 1)
    }

    end_as_repaired(supervisor(), 4, gauge("D"))
    wait(70m)
    _ = record(gauge("E"))
    tab = viewer("vi").open_tab("/")
    expect due_times(tab) == ["10:00", "10:10", "11:00", "Tue 09:00"]
    expect tab.texts(css(".when span")) == ["10 min overdue", "now", "in 50 min", "in 22 h 50 min"]
    expect tags_under(tab, "Overdue") == ["C"]
    expect tags_under(tab, "Due this shift") == ["E", "B"]
    expect tags_under(tab, "Due after the handover") == ["A"]
    expect tab.title() == "(1 overdue) Shift list"
    expect tab.count(css(".due-row button")) == 0
  })
}

test "a shift change resets nothing, and an overdue check stays overdue" with scenarios, test_tabs {
  play(() => {
    (ann, bo) = (operator("ann"), operator("bo"))
    _ = log(ann, record(gauge("Missed", every: 8)), 1)
    wait(8h + 59m)
    _ = log(ann, record(gauge("Done", every: 2)), 1)
    tab = bo.open_tab("/")
    expect tab.is_visible("Day shift") and due_times(tab) == ["17:00", "19:59"]
    expect tags_under(tab, "Due after the handover") == ["Done"]

    wait(70s)
    expect tab.is_visible("Night shift") and due_times(tab) == ["17:00", "19:59"]
    expect tab.texts(css(".when span")) == ["1 h overdue", "in 1 h 59 min"]
    expect tags_under(tab, "Due this shift") == ["Done"]
  })
}

test "a supervisor logs an abnormal check from a while ago, and can undo it"
    with scenarios, test_tabs {
  play(() => {
    (ann, _) = (invited("ann", :supervisor).0, record(gauge("LT-1")))
    wait(20m)
    tab = ann.open_tab("/")
    tab.click("Log check: LT-1")
    tab.click("Something was abnormal")
    tab.click("Log it")
    expect tab.has_text(role(:dialog), "Say what was abnormal.")

    tab.type("Reading or note (optional)", "82%")
    tab.type("Minutes since you did it", "5")
    tab.click("Log it")
    expect tab.is_visible("LT-1 is logged. Next due 10:15.") and due_times(tab) == ["10:15"]
    expect tab.texts(css(".last")) == ["Last done 09:15 by ann Abnormal “82%”"]

    tab.click("Undo")
    expect due_times(tab) == ["09:00"] and tab.is_visible("Not done yet")
  })
}

test "of two operators with the same check open, the second is told that it counts once"
    with scenarios, test_tabs {
  play(() => {
    _ = record(gauge("LT-1"))
    (ann, bo) = (operator("ann").open_tab("/"), operator("bo").open_tab("/"))
    ann.click("Log check: LT-1")
    bo.click("Log check: LT-1")
    bo.type("Reading or note (optional)", "Slight weep")
    ann.click("Log it")
    expect becomes_true(5s, () => bo.has_text(role(:dialog), "ann has just logged this check."))

    bo.click("Log it")
    expect bo.has_text(css(".toast"), "ann had already logged LT-1, so it counts once.")
    expect stored_rows("checks").size == 1
    expect stored_rows("remarks")[0].value.contains("Slight weep")
  })
}

test "an open dialog warns of a check that has replaced a struck one, but not of one that's undone"
    with scenarios, test_tabs {
  play(() => {
    (ann, id) = (operator("ann"), record(gauge("LT-1")))
    _ = log(ann, id, 1)
    wait(1h)
    mistake = log(ann, id, 2)
    wait(1h)
    bo = operator("bo").open_tab("/")
    bo.click("Log check: LT-1")
    ann.send(Server.checks.strike(id, mistake.serial))
    ann.send(Server.checks.strike(id, log(ann, id, 3).serial))
    wait(5s)
    expect not bo.has_text(role(:dialog), "has just logged this check.")

    _ = log(ann, id, 4)
    expect becomes_true(5s, () => bo.has_text(role(:dialog), "ann has just logged this check."))
    wait(40m)
    bo.click("Log it")
    expect bo.has_text(css(".toast"), "ann had already logged LT-1, so it counts once.")
  })
}

test "a check that was just done takes a note, and later can be done early"
    with scenarios, test_tabs {
  play(() => {
    ann = operator("ann")
    _ = log(ann, record(gauge("LT-1")), 1)
    wait(29m)
    tab = ann.open_tab("/")
    tab.click("Add note: LT-1")
    tab.click("Save note")
    expect tab.is_visible("Write a note first.")
    tab.type("Note", "Glass is dirty")
    tab.click("Save note")
    expect due_times(tab) == ["10:00"]

    wait(70s)
    tab.click("Log early: LT-1")
    expect tab.has_text(role(:dialog), "ann did this at 09:00, and it isn't due until 10:00.")
    tab.click("Log it")
    expect due_times(tab) == ["10:30"]
  })
}

test "minutes that are missing or out of range are refused" with scenarios, test_tabs {
  play(() => {
    _ = record(gauge("LT-1"))
    wait(13h)
    tab = operator("ann").open_tab("/")
    tab.click("Log check: LT-1")
    for typed in ["", "soon", "-1", "721"] {
      tab.type("Minutes since you did it", typed)
      tab.click("Log it")
      wait(2m)
      tab.click("Log it")
      expect stored_rows("checks").is_empty()
    }

    expect tab.has_text(role(:dialog), "Enter a number of minutes from 0 to 720.")
  })
}

test "an operator keeps what they typed if the workaround ends under them"
    with scenarios, test_tabs {
  play(() => {
    id = record(gauge("LT-1"))
    tab = operator("ann").open_tab("/")
    tab.click("Log check: LT-1")
    tab.type("Reading or note (optional)", "82%")
    end_as_repaired(supervisor(), id, gauge("LT-1"))
    expect becomes_true(5s, () => tab.has_text(role(:dialog), "has just ended this workaround"))
    tab.click("Log it")
    expect tab.has_text(role(:dialog), "so nothing was saved")
    expect tab.value("Reading or note (optional)") == "82%"
    tab.click("Cancel")
    expect tab.is_visible("No workarounds are in force")
  })
}

test "the burden is what has been done, and what falls due before the handover"
    with scenarios, test_tabs {
  play(() => {
    (ann, bo) = (operator("ann"), operator("bo"))

    // A is done at 09:00, by both of them. Then it's due at 12:00 and 15:00, and at 18:00 and three
    // more times on the night shift.
    a = record(gauge("A", minutes: 7, every: 3))
    _ = (log(ann, a, 1), log(bo, a, 1))

    // B's only check is struck out. It's overdue at 11:30, and so is expected then and at 15:30,
    // and at 19:30, 23:30 and 03:30.
    b = record(gauge("B", minutes: 20, every: 4))
    ann.send(Server.checks.strike(b, log(ann, b, 1).serial))

    // C is done once and then repaired. The time that it took still counts.
    _ = log(bo, record(gauge("C", minutes: 11)), 1)
    end_as_repaired(supervisor(), 3, gauge("C", minutes: 11))

    wait(150m)
    expect figures(ann.open_tab("/")) == [
      "1 h 12 min", "5% of the time of 2 operators",
      "18 min", "2 checks",
      "54 min", "4 checks",
      "1 h 28 min", "7 checks expected",
    ]
  })
}

test "a new shift starts with nothing done, and an edit doesn't reprice what was"
    with scenarios, test_tabs {
  play(() => {
    (ann, quick, slow) = (operator("ann"), gauge("A", 5, every: 6), gauge("A", 30, every: 6))
    _ = log(ann, record(quick), 1)
    wait(9h + 10m)
    _ = log(ann, 1, 2, minutes_ago: 11)
    expect ann.send(Server.board.current()).this_shift.done.checks == 0

    wait(3h)
    _ = log(ann, 1, 3)
    _ = supervisor().send(Server.workarounds.revise(1, Edit.of(quick, slow)))
    expect figures(ann.open_tab("/"))[..6]
      == ["35 min", "2% of the time of 2 operators", "5 min", "1 check", "30 min", "1 check"]
  })
}

test "a track shows where in the shift each check falls" with scenarios, test_tabs {
  play(() => {
    ann = operator("ann")
    _ = log(ann, record(gauge("A", every: 3)), 1)
    _ = record(gauge("B", unit: :days))
    wait(6h)
    tab = ann.open_tab("/")

    // The shift runs from 06:00 to 18:00. A was done at 09:00 and fell due at 12:00. It's 15:00.
    track = "li:nth-child(2) .track"
    expect tab.attribute(css(track), "aria-label") == "This shift: 1 done, 1 to do"
    expect tab.attribute(css(track + " .mark.done"), "data-tip") == "Done at 09:00"
    expect style_of(tab, track + " .mark.done") == "left: 25%;"
    expect style_of(tab, track + " .delay") == "left: 50%; width: 25%;"
    expect style_of(tab, track + " .mark:not(.done)") == "left: 75%;"
    expect style_of(tab, track + " .past") == "width: 75%;"
    expect tab.count(css("li:nth-child(1) .mark")) == 1
  })
}

test "an abnormal finding stays up through the next shift, even if it came with a repeat"
    with scenarios, test_tabs {
  play(() => {
    (ann, bo, id) = (operator("ann"), operator("bo"), record(gauge("LT-1")))
    mistake = ann.send(Server.checks.log(id, 1, Finding { note: "Wrong row", is_abnormal: true }))
    supervisor().send(Server.checks.strike(id, mistake.serial))
    _ = ann.send(Server.checks.log(id, 1, Finding { note: "60%" }))
    _ = bo.send(Server.checks.log(id, 1, Finding { note: "Weeping", is_abnormal: true }))

    wait(20h + 59m)
    tab = ann.open_tab("/")
    expect tab.texts(css(".findings li")) == ["LT-1 Weeping Mon 09:00, bo"]
    wait(70s)
    expect tab.count(css(".findings")) == 0
  })
}

test "an abnormal finding that's logged two shifts late still goes up, above older reports"
    with scenarios, test_tabs {
  play(() => {
    (ann, id) = (operator("ann"), record(gauge("LT-1")))
    _ = supervisor().send(Server.station.change(Edit.of(Station {}, Station { pattern: :three })))
    wait(13h)
    ann.send(Server.checks.add_note(id, Finding { note: "Noisy", is_abnormal: true }))

    // The night shift began at 22:00, and this was found on the early one.
    wait(5m)
    _ = ann.send(Server.checks.log(id, 1, Finding { note: "Leak", is_abnormal: true }, 540))
    tab = ann.open_tab("/")
    expect tab.texts(css(".findings li")) == ["LT-1 Leak 13:05, ann", "LT-1 Noisy 22:00, ann"]
  })
}

test "a hidden tab's title says when a check has become overdue" with scenarios, test_tabs {
  play(() => {
    ann = operator("ann")
    _ = log(ann, record(gauge("LT-1", minutes: 1, every: 5, unit: :minutes)), 1)
    tab = ann.open_tab("/")
    tab.hide()
    expect tab.title() == "Shift list"
    wait(7m)
    expect tab.title() == "(1 overdue) Shift list"
  })
}

test "a list that has lost the server says so, until it catches up" with scenarios, test_tabs {
  play(() => {
    _ = record(gauge("LT-1"))
    tab = supervisor().open_tab("/")
    wait(150s)
    expect tab.count(css(".alert.danger")) == 0
    tab.set_network(:offline)
    wait(2m)
    expect tab.has_text(css(".alert.danger"), "This list hasn't been updated since 09:02.")
    tab.set_network(:ok)
    expect becomes_true(1m, () => tab.count(css(".alert.danger")) == 0)
  })
}

test "a check that's due on the dot of the handover is the next shift's" with scenarios, test_tabs {
  play(() => {
    ann = operator("ann")
    _ = log(ann, record(gauge("A", every: 9)), 1)
    tab = ann.open_tab("/")
    expect tags_under(tab, "Due after the handover") == ["A"]
    expect tab.texts(css(".ruler span"))
      == ["06:00", "08:00", "10:00", "12:00", "14:00", "16:00", "18:00"]
    tab.close()

    // By the next morning it has been overdue for all of the shift so far.
    wait(24h)
    expect style_of(ann.open_tab("/"), ".track .delay") == "left: 0%; width: 25%;"
  })
}

test "the three latest findings are shown, and the rest on request" with scenarios, test_tabs {
  play(() => {
    (ann, id) = (operator("ann"), record(gauge("A")))
    for n in 1..=4 {
      ann.send(Server.checks.add_note(id, Finding { note: "Leak {n}", is_abnormal: true }))
    }

    tab = ann.open_tab("/")
    expect tab.texts(css(".findings li")) == [4, 3, 2].map(n => "A Leak {n} 09:00, ann")
    tab.click("Show all 4")
    expect tab.count(css(".findings li")) == 4
  })
}

// Which entries count and which are repeats, in whatever order they're logged.
import calls { Edit }
import test_tabs { BrowserTab, css }
import server/scenarios { stored_rows, TestClient, wait }
import ./checks
import ./dialogs { Dialog }
import ./fixtures {
  due_times, figures, gauge, log, operator, record, record_three, supervisor, table_rows,
}
import ./handover
import ./main { play }
import ./rows { Finding }
import ./workarounds

// Each check that counts in this shift, the earliest first.
fn checks_logged(client: TestClient) -> List<Text> {
  entries = client.send(Server.handover.report(none, 1)).log.filter(entry => entry.kind is :check)
  entries.reversed().map(entry => "{entry.time} {entry.aside.cut(',').0}")
}

test "a check counts though someone logged one from hours ago while its dialog was open"
    with scenarios, test_tabs {
  play(() => {
    (ann, id) = (operator("ann"), record(gauge("LT-1")))
    wait(3h)
    bo = operator("bo").open_tab("/")
    bo.click("Log check: LT-1")
    expect log(ann, id, 1, minutes_ago: 180).is_counted
    wait(5s)
    bo.click("Log it")
    expect bo.is_visible("LT-1 is logged. Next due 13:00.")
    expect figures(bo)[2..4] == ["20 min", "2 checks"]
    expect checks_logged(ann) == ["09:00 On time", "12:00 2 h late"]
  })
}

test "forgotten checks count after a later one, and change its lateness but not the clock"
    with scenarios {
  play(() => {
    (ann, id) = (operator("ann"), record(gauge("LT-1")))
    _ = log(ann, id, 1)
    wait(3h)
    noon = log(ann, id, 2)
    expect log(ann, id, 3, minutes_ago: 120).is_counted
    last = log(ann, id, 4, minutes_ago: 60)
    expect last.is_counted and last.next_due == "13:00"
    expect checks_logged(ann)
      == ["09:00 On time", "10:00 On time", "11:00 On time", "12:00 On time"]

    expect ann.send(Server.checks.strike(id, noon.serial)) fails e and e.kind is :invalid
    ann.send(Server.checks.strike(id, last.serial))
    expect checks_logged(ann) == ["09:00 On time", "10:00 On time", "12:00 1 h late"]
  })
}

test "a forgotten check adds to the shift in which it was done" with scenarios {
  play(() => {
    (ann, id) = (operator("ann"), record(gauge("LT-1")))
    wait(9h + 30m)
    _ = (log(ann, id, 1), log(ann, id, 2, minutes_ago: 60))
    night = ann.send(Server.handover.report(none, 1))
    day = ann.send(Server.handover.report(night.earlier.day, night.earlier.number))
    expect (day.burden.done.minutes, day.late_count, day.carried[0].due_at) == (10, 1, "18:30")
    expect (night.burden.done.minutes, night.late_count, night.carried[0].due_at)
      == (10, 0, "19:30")
  })
}

test "a daily check is a repeat for 12 hours, and what was found is kept" with scenarios {
  play(() => {
    (ann, bo, id) = (operator("ann"), operator("bo"), record(gauge("LT-1", unit: :days)))
    _ = log(ann, id, 1)
    for delay in [30m, 11h + 29m] {
      wait(delay)
      receipt = bo.send(Server.checks.log(id, 2, Finding { note: "Weeping" }))
      expect not receipt.is_counted and receipt.next_due == "Tue 09:00"
    }

    expect stored_rows("remarks").count(row => row.value.contains("Weeping")) == 2
    wait(1m)
    receipt = log(bo, id, 2)
    expect receipt.is_counted and receipt.next_due == "Tue 21:00"
  })
}

test "two operators who opened the same item count once, until a whole interval has passed"
    with scenarios {
  play(() => {
    (ann, bo, id) = (operator("ann"), operator("bo"), record(gauge("LT-1")))
    _ = log(ann, id, 1)
    (delay, is_counted) = each((59m, false), (60m, true))
    wait(delay)
    expect log(bo, id, 1).is_counted == is_counted
  })
}

test "an entry from just before a check repeats that one, and its receipt says whose"
    with scenarios {
  play(() => {
    (ann, bo, id) = (operator("ann"), operator("bo"), record(gauge("LT-1")))
    _ = log(ann, id, 1)
    wait(2h)
    _ = log(bo, id, 2)
    for (minutes_ago, done_by) in [(29, "bo"), (91, "ann")] {
      receipt = log(ann, id, 3, minutes_ago: minutes_ago)
      expect not receipt.is_counted and receipt.done_by == done_by
    }

    expect log(ann, id, 3, minutes_ago: 30).is_counted
  })
}

test "if the interval changed before a check was logged, the shorter says if it's a repeat"
    with scenarios {
  play(() => {
    (hourly, slow) = (gauge("LT-1"), gauge("LT-1", every: 4))
    (was, now) = each((hourly, slow), (slow, hourly))
    (ann, id) = (operator("ann"), record(was))
    _ = log(ann, id, 1)
    wait(70m)
    _ = supervisor().send(Server.workarounds.revise(id, Edit.of(was, now)))
    expect not log(ann, id, 2, minutes_ago: 41).is_counted
    expect not log(ann, id, 1, minutes_ago: 11).is_counted
    (number, minutes_ago) = each((2, 40), (1, 10))
    expect log(ann, id, number, minutes_ago: minutes_ago).is_counted
  })
}

// ## Through the page

fn warnings(tab: BrowserTab) -> List<Text> { tab.texts(css("dialog .alert")) }

test "an operator logs two forgotten checks straight after another, and undoes the second"
    with scenarios, test_tabs {
  play(() => {
    (ann, id) = (operator("ann"), record(gauge("LT-1")))
    _ = log(ann, id, 1)
    wait(3h)
    _ = log(ann, id, 2)
    tab = ann.open_tab("/")
    for minutes in ["120", "60"] {
      wait(11s)
      tab.click("Log forgotten: LT-1")
      tab.type("Minutes since you did it", minutes)
      tab.click("Log it")
      expect tab.is_visible("LT-1 is logged. Next due 13:00.")
    }

    expect figures(tab)[2] == "40 min" and due_times(tab) == ["13:00"]
    expect tab.texts(css(".last")) == ["Last done 12:00 by ann"]
    expect ann.send(Server.handover.report(none, 1)).late_count == 0

    tab.click("Undo")
    expect figures(tab)[2] == "30 min" and due_times(tab) == ["13:00"]
    tab.visit("/workarounds/1")
    expect table_rows(tab)[..3] == [
      "1 Mar 2027, 12:00 Check 1 h late ann 10",
      "1 Mar 2027, 11:00 Struck out By ann on 1 Mar 2027, 12:00, logged 1 h afterward ann",
      "1 Mar 2027, 10:00 Check On time, logged 2 h afterward ann 10 Strike out",
    ]
  })
}

test "the dialog's warning follows the minutes that are typed" with scenarios, test_tabs {
  play(() => {
    (ann, bo, id) = (operator("ann"), operator("bo"), record(gauge("LT-1")))
    _ = log(ann, id, 1)
    wait(2h)
    _ = log(bo, id, 2)
    tab = bo.open_tab("/")
    tab.click("Log forgotten: LT-1")
    for (minutes, warning) in [
      ("0", "This would repeat bo's check of 11:00"),
      ("29", "This would repeat bo's check of 11:00"),
      (
        "30",
        "This was done before bo's check of 11:00. It counts, and the next is still due 12:00.",
      ),
      ("91", "This would repeat ann's check of 09:00"),
    ] {
      tab.type("Minutes since you did it", minutes)
      expect warnings(tab) is [shown] and shown.starts_with(warning)
    }

    // These would be refused, so nothing is promised.
    for minutes in ["121", ""] {
      tab.type("Minutes since you did it", minutes)
      expect warnings(tab).is_empty()
    }
  })
}

test "the warning of someone else's check lasts just as long as an entry would repeat it"
    with scenarios, test_tabs {
  play(() => {
    (ann, id) = (operator("ann"), record(gauge("LT-1")))
    wait(3h)
    bo = operator("bo").open_tab("/")
    bo.click("Log check: LT-1")
    _ = log(ann, id, 1, minutes_ago: 180)
    wait(5s)
    expect warnings(bo).is_empty()

    _ = log(ann, id, 2, minutes_ago: 59)
    wait(5s)
    expect warnings(bo) is [shown] and shown.starts_with("ann has just logged this check.")
    wait(1m)
    expect warnings(bo).is_empty()
  })
}

test "a repeat doesn't take the place of a check that's struck out, but can be logged again"
    with scenarios, test_tabs {
  play(() => {
    record_three()
    (ann, bo) = (operator("ann"), operator("bo"))
    _ = log(ann, 1, 1)
    wait(1h)
    mistake = log(ann, 1, 2)
    wait(5m)
    expect not log(bo, 1, 3).is_counted
    wait(5m)
    ann.send(Server.checks.strike(1, mistake.serial))
    tab = bo.open_tab("/workarounds/1")
    expect figures(tab)[..2] == ["10:00", "10 min overdue"]

    tab.visit("/")
    Dialog.check.open_in(tab)
    Dialog.check.send(tab, "5")
    expect tab.is_visible("LT-1 is logged. Next due 11:05.")
    tab.visit("/workarounds/1")
    expect table_rows(tab)[..2] == [
      "1 Mar 2027, 10:05 Repeat Not counted again bo",
      "1 Mar 2027, 10:05 Check 5 min late, logged 5 min afterward bo 10 Strike out",
    ]
  })
}

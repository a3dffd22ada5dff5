import calls { Edit, Seen }
import test_tabs { BrowserTab, css }
import server/scenarios { wait }
import ./fixtures {
  cabinet, end_as_repaired, figures, gauge, given_back, log, operator, record, record_cabinet,
  record_three, revise, style_of, supervisor, table_rows, three, under, viewer,
}
import ./main { play }
import ./rows { Station }
import ./station
import ./workarounds
import ./board

fn tick(tab: BrowserTab, workaround_id: Int) {
  tab.click(css(`tr:has(a[href="/workarounds/` + "{workaround_id}" + `"]) input`))
}

test "repairs are ranked by the time they free, and not by length or frequency alone"
    with scenarios, test_tabs {
  play(() => {
    ann = operator("ann")
    _ = log(ann, record(gauge("Longest", minutes: 60, unit: :days)), 1)
    _ = record(gauge("Oftenest", minutes: 1, every: 15, unit: :minutes))
    wait(25h)
    _ = record(gauge("Dearest", minutes: 20, every: 2))
    _ = record(gauge("Tied", minutes: 4))
    end_as_repaired(supervisor(), record(gauge("Fixed", minutes: 30)), gauge("Fixed", minutes: 30))
    mistake = record(gauge("Mistake"))
    supervisor().send(Server.workarounds.end(mistake, Seen.of(gauge("Mistake")), :withdrawn, ""))

    tab = viewer("vi").open_tab("/")
    expect tab.texts(css("ol .card")) == [
      "Dearest 2 h a shift Dearest has failed",
      "Oftenest 48 min a shift Oftenest has failed",
      "Tied 48 min a shift Tied has failed",
    ]

    tab.click("See the whole ranking")
    expect table_rows(tab) == [
      "1 Dearest 20 min every 2 hours Dearest has failed 2 h 28 h 0 min 0",
      "2 Oftenest 1 min every 15 minutes Oftenest has failed 48 min 11 h 12 min 0 min 1",
      "3 Tied 4 min every hour Tied has failed 48 min 11 h 12 min 0 min 0",
      "4 Longest 60 min every day Longest has failed 30 min 7 h 1 h 1",
    ]
    expect figures(tab)[..2] == ["4 h 6 min a shift", "57 h 24 min a week"]
    expect figures(tab)[4..] == ["6 h a shift", "by 1 repair"]
    expect style_of(tab, `tr:has(a[href="/workarounds/2"]) .bar`) == "width: 40%;"

    for id in [1, 3] { tick(tab, id) }
    expect figures(tab)[2..4] == ["2 h 30 min a shift", "35 h a week, leaving 1 h 36 min a shift"]

    // A repair that has been made drops out of what's ticked.
    end_as_repaired(supervisor(), 3, gauge("Dearest", minutes: 20, every: 2))
    wait(3s)
    expect figures(tab)[2..4] == ["30 min a shift", "7 h a week, leaving 1 h 36 min a shift"]
  })
}

test "a repair that didn't last gives nothing back, and mending it again counts once"
    with scenarios, test_tabs {
  play(() => {
    sue = supervisor()
    end_as_repaired(sue, record(gauge("LT-1")), gauge("LT-1"))
    again = record(gauge("lt-1", minutes: 5))
    tab = sue.open_tab("/repairs")
    expect figures(tab)[4..] == ["0 min a shift", "by 0 repairs"]

    end_as_repaired(sue, again, gauge("lt-1", minutes: 5))
    wait(3s)
    expect figures(tab)[4..] == ["1 h a shift", "by 1 repair"]
  })
}

test "the earlier repair counts again once the record of its return is withdrawn"
    with scenarios, test_tabs {
  play(() => {
    sue = supervisor()
    end_as_repaired(sue, record(gauge("LT-1")), gauge("LT-1"))
    wait(1h)
    again = record(gauge("LT-1"))
    expect figures(sue.open_tab("/repairs"))[4..] == ["0 min a shift", "by 0 repairs"]

    wait(5h)
    sue.send(Server.workarounds.end(again, Seen.of(gauge("LT-1")), :withdrawn, ""))
    expect figures(sue.open_tab("/repairs"))[4..] == ["2 h a shift", "by 1 repair"]
  })
}

test "with nothing to repair, the screen says so" with scenarios, test_tabs {
  play(() => {
    tab = supervisor().open_tab("/repairs")
    expect tab.is_visible("Nothing is waiting to be repaired.")
    expect figures(tab)[0] == "0 min a shift"
  })
}

// ## Repairs that end several workarounds

test "workarounds with one work order are ranked, ticked and totaled as one repair"
    with scenarios, test_tabs {
  play(() => {
    record_cabinet()
    tab = viewer("vi").open_tab("/")
    expect tab.count(css(".due-row")) == 4
    expect tab.texts(css("ol .card")) == [
      "WO-7 4 h a shift LT-1 LT-1 has failed PT-2 PT-2 has failed",
      "TE-3 3 h a shift TE-3 has failed",
      "FD-4 1 h a shift FD-4 has failed",
    ]

    tab.click("See the whole ranking")
    expect table_rows(tab) == [
      "1 LT-1 10 min every hour LT-1 has failed PT-2 10 min every hour PT-2 has failed WO-7 4 h 56 h 0 min 0",
      "2 TE-3 15 min every hour TE-3 has failed 3 h 42 h 0 min 0",
      "3 FD-4 5 min every hour FD-4 has failed 1 h 14 h 0 min 0",
    ]
    for id in [1, 4] { tick(tab, id) }
    expect figures(tab)[..4]
      == ["8 h a shift", "112 h a week", "5 h a shift", "70 h a week, leaving 3 h a shift"]

    // The tick stays with the work order when its oldest workaround leaves.
    revise(supervisor(), 1, cabinet[0], under("", cabinet[0]))
    wait(3s)
    expect figures(tab)[2] == "3 h a shift" and tab.count(css("tbody input:checked")) == 2
  })
}

test "a new work order moves a workaround with its time spent, and leaves its clock"
    with scenarios {
  play(() => {
    record_cabinet()
    (sue, ann) = (supervisor(), operator("ann"))
    _ = (log(ann, 1, 1), log(ann, 3, 1))
    wait(1h)
    _ = log(ann, 1, 2)
    expect ann.send(Server.repairs.ranked()).waiting[0].minutes_spent == 30

    wait(20m)
    revise(sue, 3, cabinet[2], under("WO-8", cabinet[2]))
    expect ann.send(Server.repairs.ranked()).waiting
        .map(it => (it.work_order else it.tag, it.minutes_spent))
      == [("TE-3", 0), ("WO-7", 20), ("WO-8", 10), ("FD-4", 0)]
    expect ann.send(Server.board.current()).checks.first_where(it => it.id == 3)?.minutes_left
      == -20
  })
}

test "of two repairs that free exactly as much, the one recorded first is first"
    with scenarios, test_tabs {
  play(() => {
    is_whole_first = each(false, true)
    whole = under("WO-2", gauge("D", minutes: 3, every: 11, unit: :minutes))
    if is_whole_first { _ = record(whole) }
    for tag in ["A", "B", "C"] {
      _ = record(under("WO-1", gauge(tag, minutes: 1, every: 11, unit: :minutes)))
    }

    if not is_whole_first { _ = record(whole) }
    tab = supervisor().open_tab("/repairs")
    expect tab.texts(css("tbody td:nth-child(4)"))
      == if is_whole_first { ["WO-2", "WO-1"] } else { ["WO-1", "WO-2"] }
    expect tab.texts(css("tbody td:nth-child(6)")) == ["45 h 49 min", "45 h 49 min"]
  })
}

// Each is 54,981.8 seconds a week, so rounding each down would lose the minute.
test "the totals are rounded once, however many repairs they add up" with scenarios, test_tabs {
  play(() => {
    for tag in 1..=18 {
      _ = record(gauge("LT-{tag}", minutes: 1, every: 11, unit: :minutes))
    }

    expect figures(supervisor().open_tab("/repairs"))[1] == "274 h 55 min a week"
  })
}

test "days waiting and the spelling come from the oldest workaround that's in force"
    with scenarios {
  play(() => {
    (first, second) = (under("Wo  7", gauge("LT-1")), under("WO\u{a0}7", gauge("PT-2")))
    _ = log(operator("ann"), record(first), 1)
    wait(25h)
    _ = record(second)
    wait(25h)
    sue = supervisor()
    expect sue.send(Server.repairs.ranked()).waiting is [both]
      and (both.work_order, both.days_waiting, both.minutes_spent) == (first.work_order, 2, 10)

    end_as_repaired(sue, 1, first)
    expect sue.send(Server.repairs.ranked()).waiting is [left]
      and (left.work_order, left.days_waiting, left.minutes_spent) == (second.work_order, 1, 0)
  })
}

test "work orders that are only space don't make a repair, and nor does a workaround's number"
    with scenarios {
  play(() => {
    for i, work_order in ["", " ", " ", "\u{a0}", "\u{a0}", "1", "workaround 1"] {
      _ = record(under(work_order, gauge("LT-{i}")))
    }

    waiting = supervisor().send(Server.repairs.ranked()).waiting
    expect Set.of(waiting.map(it => it.id)).size == 7
    expect waiting.filter_map(it => it.work_order) == ["1", "workaround 1"]
  })
}

test "a work order that's repaired over two days is one repair, whatever the shifts"
    with scenarios, test_tabs {
  play(() => {
    record_three()
    sue = supervisor()
    end_as_repaired(sue, 1, three[0])
    tab = sue.open_tab("/")
    expect given_back(tab) == ["2 h a shift", "by 1 repair"]
    tab.close()

    wait(24h)
    end_as_repaired(sue, 2, three[1])
    next_day = sue.open_tab("/")
    expect given_back(next_day) == ["4 h a shift", "by 1 repair"]

    _ = sue.send(Server.station.change(Edit.of(Station {}, Station { pattern: :three })))
    expect given_back(next_day) == ["2 h 40 min a shift", "by 1 repair"]
    expect figures(next_day)[..2] == ["2 h a shift", "42 h a week"]
  })
}

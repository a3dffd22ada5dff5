import calls { Edit }
import test_tabs { BrowserTab, css }
import server/scenarios { move_clock, wait }
import ./checks
import ./fixtures {
  carried_table, end_as_repaired, figures, gauge, log, log_table, operator, record, record_three,
  search, style_of, supervisor, table_rows,
}
import ./main { play }
import ./rows { Finding, Station }
import ./station
import ./workarounds

// On the day shift, A is done twice and B is missed. On the night shift, B is done and A's interval
// is changed, B ends, and C is recorded. It's then 19:00.
fn work_two_shifts() {
  (sue, ann, bo) = (supervisor(), operator("ann"), operator("bo"))
  (a, b) = (gauge("A", minutes: 7, every: 6), gauge("B", minutes: 20, every: 8))
  _ = (log(ann, record(a), 1), log(ann, record(b), 1))
  wait(6h + 30m)
  _ = ann.send(Server.checks.log(1, 2, Finding { note: "Hot", is_abnormal: true }))
  wait(2h + 30m)
  _ = log(bo, 2, 2)
  _ = sue.send(Server.workarounds.revise(1, Edit.of(a, gauge("A", minutes: 7, every: 12))))
  wait(1h)
  end_as_repaired(sue, 2, b)
  _ = record(gauge("C", minutes: 3, every: 4))
}

test "a past shift reads as it stood at its handover, whatever has happened since"
    with scenarios, test_tabs {
  play(() => {
    work_two_shifts()
    tab = supervisor().open_tab("/handover")
    tab.click("Earlier shift")
    expect tab.address() == "/handover?day=2027-03-01&shift=1"
    expect figures(tab) == [
      "34 min",
      "3 checks",
      "1",
      "of 3 checks",
      "1",
      "in checks and notes",
      "1",
      "of 2 workarounds",
    ]
    expect table_rows(tab, carried_table) == [
      "B Read the gauge at B 09:00 17:00 1 h overdue",
      "A Read the gauge at A 15:30 21:30 in 3 h 30 min",
    ]
    expect table_rows(tab, log_table) == [
      "15:30 A Check 30 min late ann Abnormal Hot 7",
      "09:00 B Check On time ann 20",
      "09:00 A Check On time ann 7",
      "09:00 B Recorded Supervisor",
      "09:00 A Recorded Supervisor",
    ]
  })
}

test "the shift that's on has what was done on the dot, and what's still to come"
    with scenarios, test_tabs {
  play(() => {
    work_two_shifts()
    tab = supervisor().open_tab("/handover")
    expect tab.is_visible("Night shift handover") and tab.is_disabled("Later shift")
    expect figures(tab)[..4] == ["20 min", "1 check, with 16 min to come", "1", "of 1 check"]
    expect table_rows(tab, carried_table) == [
      "C Read the gauge at C Not yet 19:00 now",
      "A Read the gauge at A 15:30 Tue 03:30 in 8 h 30 min",
    ]
  })
}

test "any day can be asked for, and one that's still to come gives the present shift"
    with scenarios, test_tabs {
  play(() => {
    _ = record(gauge("A"))
    tab = supervisor().open_tab("/handover")
    tab.type("Day", "2027-02-20")
    expect tab.has_text(css("hgroup"), "Sat 20 Feb, 06:00 to 18:00")
    expect tab.is_visible("Nothing was logged in this shift.")
    expect tab.is_visible("No workarounds were in force.")
    tab.visit("/handover?day=9999-12-31&shift=9007199254740991")
    expect tab.has_text(css("hgroup"), "Mon 1 Mar, 06:00 to 18:00")
    tab.visit("/handover?day=0001-01-01&shift=-5")
    expect tab.is_visible("Nothing was logged in this shift.")
  })
}

test "the chart has each shift's minutes, and a column opens its report" with scenarios, test_tabs {
  play(() => {
    work_two_shifts()
    tab = supervisor().open_tab("/handover")
    columns = tab.texts(css(".trend a"))
    expect columns.size == 14 and columns[0] == "0 Day 23 Feb"
    expect columns[11..] == ["0 Night 28 Feb", "34 Day 1 Mar", "36 Night 1 Mar"]

    // The tallest column is drawn 80% high, which leaves room for its number.
    expect style_of(tab, ".trend li:nth-child(13) .done") == "height: 75%;"
    expect style_of(tab, ".trend li:nth-child(14) .done") == "height: 44%;"
    expect style_of(tab, ".trend li:nth-child(14) .to-come") == "height: 35%;"

    tab.click("23 Feb, Day shift: 0 min done")
    expect tab.texts(css(".trend a")) == columns
    tab.click("Earlier shift")
    expect tab.texts(css(".trend a"))[13] == "0 Night 22 Feb"
  })
}

test "a shift that the clocks skipped has an empty handover" with scenarios, test_tabs {
  play(() => {
    // Casey's clocks jumped by eight hours, and Apia's by a day.
    (zone, day) = each(("Antarctica/Casey", "1969-01-01"), ("Pacific/Apia", "2011-12-30"))
    sue = supervisor()
    _ = sue.send(
      Server.station.change(Edit.of(Station {}, Station { zone: Text(zone), pattern: :three }))
    )
    tab = sue.open_tab("/handover?day={day}&shift={each(1..=3)}")
    expect tab.is_visible("Nothing was logged in this shift.")
  })
}

// ## Searching the log

test "a search for abnormal finds the lines that are marked so, on any page"
    with scenarios, test_tabs {
  play(() => {
    record_three()
    ann = operator("ann")
    _ = ann.send(Server.checks.log(1, 1, Finding { note: "Leak at the flange", is_abnormal: true }))
    _ = ann.send(Server.checks.log(2, 1, Finding { note: "Nothing abnormal" }))
    ann.send(Server.checks.add_note(3, Finding { note: "Smell of oil", is_abnormal: true }))
    wait(1h)
    for _ in 0..30 {
      ann.send(Server.checks.add_note(3, Finding { note: "Steady" }))
    }

    tab = ann.open_tab("/handover")
    leak = "09:00 LT-1 Check On time ann Abnormal Leak at the flange 10"
    for typed in ["abnormal", "ABNORMAL"] {
      expect search(tab, typed, log_table) == [
        "09:00 TE-3 Note ann Abnormal Smell of oil",
        "09:00 PT-2 Check On time ann Nothing abnormal 10",
        leak,
      ]
    }

    expect search(tab, "flange", log_table) == [leak]
  })
}

// ## While it's open

fn heading(tab: BrowserTab) -> Text { tab.texts(css("main hgroup"))[0] }

test "a handover that's being read stays on its shift, and gains that shift's late entries"
    with scenarios, test_tabs {
  play(() => {
    record_three()
    ann = operator("ann")
    wait(8h + 50m)
    tab = supervisor().open_tab("/")
    tab.click("Handover")
    expect heading(tab) == "Day shift handover Mon 1 Mar, 06:00 to 18:00 On now"

    wait(11m)
    expect heading(tab) == "Day shift handover Mon 1 Mar, 06:00 to 18:00"
    expect tab.is_visible("Left overdue") and figures(tab)[6] == "3"

    wait(1m)
    _ = log(ann, 1, 1, minutes_ago: 7)
    wait(3s)
    expect table_rows(tab, log_table)[0].starts_with("17:55 LT-1 Check") and figures(tab)[6] == "2"

    tab.click(each("Later shift", "Handover"))
    expect heading(tab) == "Night shift handover Mon 1 Mar, 18:00 to 06:00 On now"
  })
}

test "a shift that's picked while the line is slow or down is the one that opens"
    with scenarios, test_tabs {
  play(() => {
    (link, expected) = each(
      ("Handover", "Day shift handover Mon 1 Mar, 06:00 to 18:00 On now"),
      ("Earlier shift", "Day shift handover Sun 28 Feb, 06:00 to 18:00"),
    )
    tab = supervisor().open_tab("/handover?day=2027-02-28&shift=2")
    if each(true, false) {
      tab.set_network(:offline)
    } else {
      tab.set_network(:late_reply(5s), only: "handover/report")
    }

    tab.click(link)
    wait(10s)
    tab.set_network(:ok)
    wait(15s)
    expect heading(tab) == expected
  })
}

// The last two ask for a shift that hasn't begun, which gives the one that's on.
type Way =
  | top_bar
  | top_bar_again
  | address
  | later_shift
  | chart
  | back
  | day_to_come
  | shift_to_come

test "however a handover was reached, only the reader moves it to another shift"
    with scenarios, test_tabs {
  set_time_limit(2m)
  play(() => {
    way = each(Way.all)
    wait(8h + 59m)
    tab = supervisor().open_tab(if way is :top_bar { "/" } else { "/handover" })
    match way {
      :address => {}
      :top_bar | :top_bar_again => tab.click("Handover")
      :later_shift | :chart => {
        tab.click("Earlier shift")
        tab.click(if way is :chart { "1 Mar, Day shift: 0 min done" } else { "Later shift" })
      }
      :back => {
        tab.click("Repairs")
        tab.back()
      }
      :day_to_come => tab.type("Day", "2027-03-05")
      :shift_to_come => tab.visit("/handover?day=2027-03-01&shift=2")
    }

    wait(2m)
    day = "Day shift handover Mon 1 Mar, 06:00 to 18:00"
    expect heading(tab) == day
    tab.reload()
    expect heading(tab) == day

    // The top bar opens the shift that's on, which then stays in its turn.
    tab.click("Handover")
    expect heading(tab) == "Night shift handover Mon 1 Mar, 18:00 to 06:00 On now"
    move_clock(12h)
    wait(5s)
    expect heading(tab) == "Night shift handover Mon 1 Mar, 18:00 to 06:00"
    tab.back()
    expect heading(tab) == day
  })
}

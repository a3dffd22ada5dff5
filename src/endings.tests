// Saying when a workaround really ended.
import calls { Seen }
import tasks
import test_tabs { BrowserTab, css, role }
import time { Date }
import server/scenarios { wait }
import ./board
import ./checks
import ./dialogs { Dialog, ending_dialogs, repaired, tick_box, withdrawn }
import ./fixtures {
  carried_table, figures, gauge, given_back, in_force, log, log_table, operator, record,
  record_three, revise, seen_lineup, set_plan, status, supervisor, table_rows, three, under, wo_7,
}
import ./main { play }
import ./rows { Details, Finding, Plan }
import ./work_orders
import ./workarounds

data Handover { carried: List<Text>, endings: List<Text> }

// On 1 March, shift 1 is the day's and 2 is the night's.
fn handover(tab: BrowserTab, shift: Int) -> Handover {
  tab.visit("/handover?day=2027-03-01&shift={shift}")
  Handover {
    carried: tab.texts(css("{carried_table} tbody .tag")).sorted(),
    endings: table_rows(tab, log_table).filter(line => line.contains("Ended")),
  }
}

// ## End workaround

test "a workaround counts as ended from the time given, which is now unless it's changed"
    with scenarios, test_tabs {
  play(() => {
    (typed, time, aside) = each(("90", "09:30", ", logged 1 h 30 min afterward"), ("", "11:00", ""))
    record_three()
    _ = log(operator("ann"), 1, 1)
    wait(2h)
    tab = Dialog.ending.open()
    expect tab.value(Dialog.ending.minutes()) == "0"
    if typed.is_empty() { tab.click("End it") } else { Dialog.ending.send(tab, typed) }

    line = "Ended Repaired{aside} Supervisor"
    expect status(tab, 1) == "Repaired 1 Mar 2027, {time} by Supervisor"
    expect table_rows(tab)[0] == "1 Mar 2027, {time} {line}"
    expect handover(tab, 1)
      == Handover { carried: ["PT-2", "TE-3"], endings: ["{time} LT-1 {line}"] }
    expect in_force() == ["PT-2", "TE-3"]
    expect supervisor().send(Server.board.current()).next_shift.minutes == 5 * 60
    expect given_back(tab) == ["2 h a shift", "by 1 repair"]
  })
}

test "an ending on the dot of a handover is the new shift's, and a minute earlier the old one's"
    with scenarios, test_tabs {
  play(() => {
    is_on_the_dot = each(true, false)
    record_three()
    wait(10h)
    tab = Dialog.ending.open(at: "/workarounds/3", reason: withdrawn)
    Dialog.ending.send(tab, if is_on_the_dot { "60" } else { "61" })
    (day, night) = (handover(tab, 1), handover(tab, 2))
    if is_on_the_dot {
      expect day == Handover { carried: ["LT-1", "PT-2", "TE-3"], endings: [] }
      expect night.endings == ["18:00 TE-3 Ended Withdrawn, logged 1 h afterward Supervisor"]
    } else {
      expect day.endings == ["17:59 TE-3 Ended Withdrawn, logged 1 h 1 min afterward Supervisor"]
      expect day.carried == ["LT-1", "PT-2"] and night.endings.is_empty()
    }

    expect night.carried == ["LT-1", "PT-2"]
    expect given_back(tab) == ["0 min a shift", "by 0 repairs"]
  })
}

test "an ending takes whole minutes from 0 to 720" with scenarios, test_tabs {
  play(() => {
    record_three()
    wait(13h)
    tab = Dialog.ending.open()
    for typed in ["721", "-1", "1.5", ""] {
      Dialog.ending.send(tab, typed)
      expect tab.attribute(Dialog.ending.minutes(), "aria-invalid") == "true"
      expect tab.value(Dialog.ending.minutes()) == typed and in_force().has("LT-1")
    }

    Dialog.ending.send(tab, "720")
    expect status(tab, 1) == "Repaired 1 Mar 2027, 10:00 by Supervisor"
  })
}

test "the server holds an ending to those minutes too, whatever the page does" with scenarios {
  play(() => {
    _ = record(gauge("LT-1"))
    wait(13h)
    timing = `"timing":{"every":1,"unit":"hours","minutes":10}`
    seen =
      `{"tag":"LT-1","defect":"LT-1 has failed","task":"Read the gauge at LT-1",` + timing + "}"
    for (minutes, code) in [("721", 400), ("-1", 400), ("1.5", 400), ("720", 200)] {
      call =
        `{"id":1,"reason":"repaired","note":"","seen":` + seen + `,"minutes_ago":` + minutes + "}"
      expect supervisor().post("/_calls/workarounds/end", call).status() == code
    }
  })
}

test "a workaround can't end before it was recorded, and the dialog keeps what was typed"
    with scenarios, test_tabs {
  play(() => {
    record_three()
    wait(1h)
    tab = Dialog.ending.open()
    tab.type("Note (optional)", "New transmitter")
    Dialog.ending.send(tab, "61")
    expect tab.has_text(
      role(:dialog),
      "LT-1 can't have ended at 08:59, since it was recorded at 09:00.",
    )
    expect (tab.value("Note (optional)"), tab.value(Dialog.ending.minutes()))
      == ("New transmitter", "61")
    expect tab.is_checked(repaired) and in_force().has("LT-1")

    Dialog.ending.send(tab, "60")
    expect status(tab, 1) == "Repaired 1 Mar 2027, 09:00 by Supervisor"
    expect table_rows(tab)[0].ends_with("New transmitter")
  })
}

// ## Mark repaired

test "a repair that's marked after the handover is in the log of the shift that it was done in"
    with scenarios, test_tabs {
  play(() => {
    record_three()
    ann = operator("ann")
    wait(7h)
    for id in [1, 2] { _ = log(ann, id, 1) }
    wait(3h)
    tab = Dialog.repair.open()
    expect tab.value(Dialog.repair.minutes()) == "0"
    tab.type("Note (optional)", "New power supply")
    Dialog.repair.send(tab, "150")

    line = "Ended Repaired, logged 2 h 30 min afterward Supervisor New power supply"
    expect handover(tab, 2) == Handover { carried: ["TE-3"], endings: [] }
    expect handover(tab, 1)
      == Handover { carried: ["TE-3"], endings: ["16:30 PT-2 {line}", "16:30 LT-1 {line}"] }
    expect figures(tab)[0] == "20 min" and figures(tab)[6..] == ["1", "of 1 workaround"]
    for id in [1, 2] {
      expect status(tab, id) == "Repaired 1 Mar 2027, 16:30 by Supervisor"
    }
  })
}

test "a time that's refused for one ticked workaround ends none, and unticked ones play no part"
    with scenarios, test_tabs {
  play(() => {
    record_three()
    wait(1h)
    _ = record(under("WO-7", gauge("FD-4", minutes: 5)))
    wait(1h)
    tab = Dialog.repair.open()
    tab.type("Note (optional)", "New power supply")
    Dialog.repair.send(tab, "90")
    expect tab.has_text(
      role(:dialog),
      "FD-4 can't have ended at 09:30, since it was recorded at 10:00.",
    )
    expect (tab.value("Note (optional)"), tab.value(Dialog.repair.minutes()))
      == ("New power supply", "90")
    expect in_force() == ["FD-4", "LT-1", "PT-2", "TE-3"]

    tab.click(tick_box(3))
    tab.click("End the ticked ones")
    for id in [1, 2] {
      expect status(tab, id) == "Repaired 1 Mar 2027, 09:30 by Supervisor"
    }

    tab.visit("/repairs")
    expect tab.texts(css("tbody .tag")) == ["TE-3", "FD-4", "WO-7"]
    expect tab.texts(css(".saving")) == ["3 h", "1 h"]
  })
}

test "a plan stays with its work order when the repair is finished" with scenarios, test_tabs {
  play(() => {
    record_three()
    set_plan(supervisor(), "WO-7", Plan { hours: 16, date: Date.parse("2027-03-05") })
    wait(1h)
    tab = Dialog.repair.open()
    Dialog.repair.send(tab, "30")
    expect in_force() == ["TE-3"]
    _ = record(three[0])
    tab.visit("/repairs")
    expect table_rows(tab)[1].ends_with("WO-7 2 h 28 h 0 min 0 16 h 5 Mar 2027 4 days")
  })
}

// ## What has happened since

table Obstacle | word: Str {
  check        | "checked"
  repeat       | "checked"
  new_words    | "edited"
  new_timing   | "edited"
}

test "an ending can't be put back to before a check or an edit" with scenarios, test_tabs {
  set_time_limit(2m)
  play(() => {
    (obstacle, dialog) = (each(Obstacle.all), each(ending_dialogs))
    record_three()
    ann = operator("ann")
    wait(50m)
    _ = log(ann, 2, 1, minutes_ago: if obstacle is :repeat { 0 } else { 50 })
    wait(10m)
    match obstacle {
      :check | :repeat => expect log(ann, 2, 2).is_counted == (obstacle is :check)
      :new_words => revise(supervisor(), 2, three[1], Details { ..three[1], location: "Roof" })
      :new_timing => revise(supervisor(), 2, three[1], under("WO-7", gauge("PT-2", every: 2)))
    }

    wait(1h)
    tab = dialog.open(at: if dialog is :ending { "/workarounds/2" } else { wo_7 })
    for (typed, time) in [("200", "07:40"), ("61", "09:59")] {
      dialog.send(tab, typed)
      refusal = if dialog is :repair and time == "07:40" {
        Text("LT-1 can't have ended at 07:40, since it was recorded at 09:00.")
      } else {
        "PT-2 can't have ended at {time}, since it was {obstacle.word} at 10:00."
      }

      expect tab.has_text(role(:dialog), refusal) and in_force().size == 3
    }

    dialog.send(tab, "60")
    expect status(tab, 2) == "Repaired 1 Mar 2027, 10:00 by Supervisor"
  })
}

test "a note, a struck check, a plan or an earlier check that was logged late doesn't stop it"
    with scenarios, test_tabs {
  play(() => {
    record_three()
    ann = operator("ann")
    wait(90m)
    _ = log(ann, 1, 1, minutes_ago: 70)
    ann.send(Server.checks.strike(1, log(ann, 1, 2).serial))
    ann.send(Server.checks.add_note(1, Finding { note: "The fitters finished an hour ago" }))
    set_plan(supervisor(), "WO-7", Plan { hours: 2 })
    _ = log(ann, 3, 1)
    tab = Dialog.repair.open()
    Dialog.repair.send(tab, "60")
    expect status(tab, 1) == "Repaired 1 Mar 2027, 09:30 by Supervisor"

    // Once the ending is saved, even a check from before it comes too late.
    expect log(ann, 2, 1, minutes_ago: 80) fails e and e.message.contains("already ended")
  })
}

test "when a check races with an ending that's put back before it, just one of them is saved"
    with scenarios {
  play(() => {
    record_three()
    (sue, ann) = (supervisor(), operator("ann"))
    wait(1h)
    lineup = seen_lineup(sue)
    racing = [
      ann.new_call(Server.checks.log(2, 1, Finding {})),
      if each(true, false) {
        sue.new_call(Server.work_orders.finish("WO-7", lineup, [1, 2], "", 30))
      } else {
        sue.new_call(Server.workarounds.end(2, Seen.of(three[1]), :repaired, "", 30))
      },
    ]

    first = each(0, 1)
    simulate(only: [], () => {
      statuses = tasks.map_index(2, i => racing[(first + i) % 2].send().status())
      expect statuses.count(status => status == 200) == 1 and statuses.all(status => status < 500)
      is_checked = statuses[first] == 200
      expect in_force().has("PT-2") == is_checked and (in_force().size == 3) == is_checked
    })
  })
}

// Marking a repair as done.
import calls { Edit, Seen }
import tasks
import test_tabs { css, role }
import server/scenarios { TestClient, wait }
import ./board
import ./checks
import ./dialogs { Dialog, tick_box }
import ./fixtures {
  cabinet, gauge, given_back, in_force, log, log_table, operator, record, record_cabinet, revise,
  seen_lineup, set_plan, supervisor, table_rows, under, viewer, wo_7,
}
import ./main { play }
import ./people { invited }
import ./rows { Details, Finding, Plan }
import ./work_orders
import ./workarounds

test "marking a repair ends all of its workarounds, and gives their time back as one repair"
    with scenarios, test_tabs {
  play(() => {
    record_cabinet()
    ann = operator("ann")
    wait(30m)
    tab = Dialog.repair.open()
    expect tab.texts(css("dialog label:has(:checked) .tag")) == ["LT-1", "PT-2"]

    // None of these stops it, and nor does a change to another repair.
    _ = log(ann, 1, 1)
    ann.send(Server.checks.add_note(3, Finding { note: "Fitters on site" }))
    set_plan(supervisor(), "WO-7", Plan { hours: 2 })
    revise(supervisor(), 2, cabinet[1], under("WO-8", cabinet[1]))
    wait(each(0s, 3s))
    tab.type("Note (optional)", "New power supply")
    tab.click(Dialog.repair.confirm)
    expect in_force() == ["FD-4", "TE-3"] and not tab.is_visible("Mark repaired")

    ending = "Ended Repaired Supervisor New power supply"
    for id in [1, 3] {
      tab.visit("/workarounds/{id}")
      expect table_rows(tab)[0] == "1 Mar 2027, 09:30 {ending}"
    }

    tab.visit("/handover")
    expect table_rows(tab, log_table)[..2] == ["09:30 PT-2 {ending}", "09:30 LT-1 {ending}"]
    expect given_back(tab) == ["4 h a shift", "by 1 repair"]
    expect ann.send(Server.board.current()).next_shift.minutes == 4 * 60

    // It comes back with nothing spent, to the plan that was made above.
    _ = record(cabinet[0])
    expect given_back(tab) == ["2 h a shift", "by 1 repair"]
    expect table_rows(tab)[1]
      == "2 LT-1 10 min every hour LT-1 has failed WO-7 2 h 28 h 0 min 0 2 h 1 day"
  })
}

test "one that's unticked keeps its clock, and remains as that repair" with scenarios, test_tabs {
  play(() => {
    record_cabinet()
    ann = operator("ann")
    _ = log(ann, 3, 1)
    wait(30m)
    tab = Dialog.repair.open()
    for position in [1, 2] { tab.click(tick_box(position)) }
    tab.click(Dialog.repair.confirm)
    expect tab.has_text(role(:dialog), "Tick at least one workaround.") and in_force().size == 4

    tab.click(tick_box(1))
    tab.click(Dialog.repair.confirm)
    expect ann.send(Server.board.current()).checks.map(check => (check.tag, check.due_at))
      == [("TE-3", "09:00"), ("FD-4", "09:00"), ("PT-2", "10:00")]
    expect given_back(tab) == ["2 h a shift", "by 1 repair"]
    expect tab.texts(css("tbody .tag")) == ["TE-3", "PT-2", "wo-7", "FD-4"]
    expect tab.texts(css(".saving")) == ["3 h", "2 h", "1 h"]

    tab.click("wo-7")
    tab.click("Mark repaired")
    tab.click(Dialog.repair.confirm)
    expect given_back(tab) == ["4 h a shift", "by 1 repair"]
  })
}

type Meddling =
  | join
  | record
  | edit_task
  | retime
  | move_away
  | withdraw
  | edit_and_undo
  | retime_and_undo
  | leave_and_return
  | join_and_leave
  | record_and_withdraw

// Returns the tags that are then under WO-7.
fn meddle(sam: TestClient, meddling: Meddling) -> List<Text> {
  added = under("WO-7", gauge("XV-5"))
  match meddling {
    :record => {
      _ = record(added)
      return ["LT-1", "PT-2", "XV-5"]
    }
    :record_and_withdraw =>
      sam.send(Server.workarounds.end(record(added), Seen.of(added), :withdrawn, ""))
    :withdraw => sam.send(Server.workarounds.end(3, Seen.of(cabinet[2]), :withdrawn, ""))
    else => {
      (id, edited) = match meddling {
        :join | :join_and_leave => (4, under("WO-7", cabinet[3]))
        :edit_task | :edit_and_undo => (3, Details { ..cabinet[2], task: "Drain it" })
        :retime | :retime_and_undo => (3, under(" wo-7", gauge("PT-2", every: 2)))
        else => (3, under("WO-8", cabinet[2]))
      }

      revise(sam, id, cabinet[id - 1], edited)
      if meddling is :edit_and_undo | :retime_and_undo | :leave_and_return | :join_and_leave {
        revise(sam, id, edited, cabinet[id - 1])
      }
    }
  }

  match meddling {
    :join => ["LT-1", "PT-2", "FD-4"]
    :move_away | :withdraw => ["LT-1"]
    else => ["LT-1", "PT-2"]
  }
}

test "if the repair has changed since the dialog opened, nothing ends, and it's shown as it stands"
    with scenarios, test_tabs {
  set_time_limit(5m)
  play(() => {
    record_cabinet()
    (sam, tab) = (invited("sam", :supervisor).0, Dialog.repair.open())
    tab.type("Note (optional)", "New power supply")
    tags = meddle(sam, each(Meddling.all))
    before = in_force()

    // The page may or may not have heard of it yet, or may have shown it long ago.
    wait(each(0s, 3s, 15m))
    tab.click(Dialog.repair.confirm)
    expect in_force() == before and before.has("LT-1")
    expect tab.texts(css("dialog label .tag")) == tags and tab.has_text(role(:dialog), "changed")
    expect tab.value("Note (optional)") == "New power supply"

    tab.click(Dialog.repair.confirm)
    expect in_force() == before.filter(tag => not tags.has(tag))
  })
}

test "the server refuses each of those too, whatever the page does" with scenarios {
  play(() => {
    record_cabinet()
    sue = supervisor()
    seen = seen_lineup(sue)
    _ = meddle(sue, each(Meddling.all))
    expect sue.send(Server.work_orders.finish("WO-7", seen, [1], "")) fails e
      and e.code == "changed_elsewhere"
    expect in_force().has("LT-1")
  })
}

test "what was unticked stays so when the repair changes" with scenarios, test_tabs {
  play(() => {
    record_cabinet()
    tab = Dialog.repair.open()
    tab.click(tick_box(2))
    _ = meddle(supervisor(), :join)
    for _ in 0..2 { tab.click(Dialog.repair.confirm) }
    expect in_force() == ["PT-2", "TE-3"]
  })
}

test "a dialog that's opened again has them all ticked, and ends what it shows"
    with scenarios, test_tabs {
  play(() => {
    record_cabinet()
    tab = Dialog.repair.open()
    tab.click(tick_box(2))
    tab.type("Note (optional)", "New power supply")
    wait(5s)
    if each(true, false) { tab.reload() } else { tab.click("Cancel") }
    tab.click("Mark repaired")
    expect tab.texts(css("dialog label:has(:checked) .tag")) == ["LT-1", "PT-2"]
    tab.click(Dialog.repair.confirm)
    expect in_force() == ["FD-4", "TE-3"]
  })
}

test "only a supervisor marks a repair, and only that repair's workarounds"
    with scenarios, test_tabs {
  play(() => {
    record_cabinet()
    for other in [operator("ann"), viewer("vi")] {
      expect other.open_tab(wo_7).count(css("main > header button")) == 0
      expect other.send(Server.work_orders.finish("WO-7", seen_lineup(other), [1, 3], "")) fails e
        and e.message == "Only a supervisor can end a workaround."
    }

    sue = supervisor()
    for stray in [2, 99] {
      expect sue.send(Server.work_orders.finish("WO-7", seen_lineup(sue), [1, stray], "")) fails e
        and e.kind is :invalid
    }

    expect in_force().size == 4
    sue.send(Server.work_orders.finish("WO-7", seen_lineup(sue), [3, 3], ""))
    expect in_force() == ["FD-4", "LT-1", "TE-3"]
  })
}

test "when a repair is marked while another supervisor changes it, just one of them goes through"
    with scenarios {
  play(() => {
    record_cabinet()
    (sue, sam) = (supervisor(), invited("sam", :supervisor).0)
    is_moving = each(false, true)
    racing = [
      sue.new_call(Server.work_orders.finish("WO-7", seen_lineup(sue), [1, 3], "")),
      if is_moving {
        sam.new_call(Server.workarounds.revise(3, Edit.of(cabinet[2], under("WO-8", cabinet[2]))))
      } else {
        sam.new_call(Server.work_orders.finish("WO-7", seen_lineup(sam), [3], ""))
      },
    ]

    first = each(0, 1)
    simulate(only: [], () => {
      statuses = tasks.map_index(2, i => racing[(first + i) % 2].send().status())
      expect statuses.count(status => status == 200) == 1 and statuses.all(status => status < 500)
      left: List<Text> = if statuses[first] == 200 {
        []
      } else if is_moving {
        ["LT-1", "PT-2"]
      } else {
        ["LT-1"]
      }

      expect in_force().filter(tag => tag != "FD-4" and tag != "TE-3") == left
    })
  })
}

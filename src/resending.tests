// Which minute a check or an ending gets when it's held up, refused or typed again.
import test_tabs { BrowserTab, css, role }
import time
import zone
import extra/data_table
import server/scenarios { kill, move_clock, start, stored_rows, wait }
import ./account { sign_in_by_form }
import ./dialogs {
  Dialog, ending_dialogs, repaired, tick_box, timed_dialogs, TimedDialog, withdrawn,
}
import ./fixtures {
  carried_table, due_times, figures, gauge, in_force, log, operator, record, record_cabinet,
  record_three, revise, status, supervisor, table_rows, three, viewer, wo_7,
}
import ./history
import ./main { play }
import ./people { invited }
import ./rows { Details }

// `clock` is a time on 1 March, with its seconds.
fn wait_until(clock: Str) {
  wait((time.parse("2027-03-01T{clock}Z") else panic("that isn't a time")) - Clock.now())
}

// The date moves on, and the page's timers stand still.
fn sleep_for(span: Duration) { move_clock(span) }

type Outage = network_down | requests_lost | server_down

// Requests are lost just for the addresses that have `only` in them.
fn Outage.begin(self, tab: BrowserTab, only: Str = "") {
  match self {
    :network_down => tab.set_network(:offline)
    :requests_lost => tab.set_network(:lost_request(9999), only: only)
    :server_down => kill()
  }
}

fn Outage.end(self, tab: BrowserTab) {
  if self is :server_down { start([]) } else { tab.set_network(:ok) }
}

// The time of each check and ending in LT-1's history, the latest first.
fn saved_times() -> List<Text> {
  lines = supervisor().send(Server.history.of(1, data_table.Query {})).entries
  lines
    .filter(line => line.kind is :check | :repeat | :ended)
    .map(line => line.time.replace("1 Mar 2027, ", ""))
}

// ## Saved once

test "a check is logged once, whatever the network does" with scenarios, test_tabs {
  play(() => {
    (tab, _) = (operator("ann").open_tab("/"), record(gauge("LT-1")))
    wait(3s)
    tab.click("Log check: LT-1")
    tab.set_network(each(:lost_request(1), :lost_reply(1), :repeat(5s)), only: "/_calls/checks/log")
    tab.click("Log it")
    wait(45s)
    expect stored_rows("checks").size == 1 and stored_rows("remarks").is_empty()
    expect due_times(tab) == ["10:00"] and not tab.is_visible("Log it")
  })
}

test "a repair whose reply is lost is marked once, and the supervisor isn't told it changed"
    with scenarios, test_tabs {
  play(() => {
    record_cabinet()
    tab = Dialog.repair.open()
    tab.click(tick_box(2))
    tab.set_network(:lost_reply(1), only: "/_calls/work_orders/finish")
    tab.click(Dialog.repair.confirm)
    wait(20s)
    expect in_force() == ["FD-4", "PT-2", "TE-3"] and tab.count(css("dialog.entry")) == 0
  })
}

// ## Sent again

test "a check that's sent again after an outage keeps the time that it was done"
    with scenarios, test_tabs {
  play(() => {
    _ = record(gauge("LT-1"))
    tab = Dialog.check.open(by: operator("ann"))
    tab.set_network(:offline)
    tab.click("Log it")
    wait(40m)
    expect tab.has_text(role(:dialog), "Please try again.")

    tab.set_network(:ok)
    wait(15s)
    tab.click("Log it")
    expect due_times(tab) == ["10:00"]
  })
}

test "an ending that's sent again after an outage keeps its time" with scenarios, test_tabs {
  set_time_limit(2m)
  play(() => {
    dialog = each(ending_dialogs)
    record_three()
    wait(2h)
    tab = dialog.open()
    tab.type(dialog.minutes(), "90")
    tab.set_network(:offline)
    tab.click(dialog.confirm)
    wait(40m)
    tab.set_network(:ok)
    wait(15s)
    expect tab.value(dialog.minutes()) == "130"
    tab.click(dialog.confirm)
    expect status(tab, 1) == "Repaired 1 Mar 2027, 09:30 by Supervisor"
  })
}

test "whatever holds up an entry, and for however long, the clock runs from the time first given"
    with scenarios, test_tabs {
  set_time_limit(5m)
  play(() => {
    // With no outage, it's held up by being refused, since it doesn't say what was abnormal.
    outage = each(some(Outage.network_down), some(:requests_lost), some(:server_down), none)
    (typed, delay, due) = each(("0", 3m, "13:20"), ("15", 70m, "13:05"))
    dialog = Dialog.check
    _ = record(gauge("LT-1", every: 4))
    wait(20m)
    tab = dialog.open(by: operator("ann"))
    tab.type(dialog.minutes(), typed)
    tab.click("Something was abnormal")
    if outage is some(it) {
      tab.type(dialog.field, "Leak")
      it.begin(tab, only: "/_calls/checks/log")
    }

    tab.click(dialog.confirm)
    wait(delay)
    if outage is some(it) { it.end(tab) }
    wait(20s)
    tab.type(dialog.field, "Leak")
    tab.click(dialog.confirm)
    expect due_times(tab) == [due]
  })
}

test "a check that's sent again after the device has slept was done at the first press"
    with scenarios, test_tabs {
  play(() => {
    record_three()
    ann = operator("ann")
    _ = log(ann, 1, 1)
    wait_until("10:00:20")
    tab = Dialog.check.open(by: ann)
    tab.set_network(:offline)
    tab.click("Log it")

    // The page may still be trying by itself as the device falls asleep.
    wait(each(35s, 0s))
    sleep_for(40m)
    tab.set_network(:ok)
    wait(15s)
    if tab.is_visible("Log it") { tab.click("Log it") }
    expect tab.is_visible("LT-1 is logged. Next due 11:00.")
    tab.visit("/workarounds/1")
    expect table_rows(tab)[0].starts_with("1 Mar 2027, 10:00 Check On time")
  })
}

test "an ending that's sent again stays in the shift that the first press put it in"
    with scenarios, test_tabs {
  play(() => {
    (dialog, id, carried) = each((Dialog.ending, 3, "LT-1 PT-2"), (Dialog.repair, 1, "TE-3"))
    (first, again) = each(("19:00:45", "19:05:30"), ("19:00:10", "19:05:50"))
    record_three()
    wait_until(first)
    tab = dialog.open(
      at: if dialog is :ending { "/workarounds/3" } else { wo_7 },
      reason: withdrawn,
    )
    tab.type(dialog.minutes(), "61")
    tab.set_network(:offline)
    tab.click(dialog.confirm)
    wait_until(again)
    tab.set_network(:ok)
    tab.click(dialog.confirm)
    expect status(tab, id).ends_with("1 Mar 2027, 17:59 by Supervisor")
    tab.visit("/handover?day=2027-03-01&shift=1")
    expect tab.texts(css("{carried_table} tbody .tag")).join(" ") == carried
  })
}

test "a check that's sent again isn't a minute late" with scenarios, test_tabs {
  play(() => {
    record_three()
    wait_until("10:00:45")
    tab = Dialog.check.open()
    tab.set_network(:offline)
    tab.click("Log it")
    wait_until("10:05:30")
    tab.set_network(:ok)
    tab.click("Log it")
    expect saved_times() == ["10:00"]
  })
}

// Gives 715 minutes at 22:00, with the network down.
fn hold_up_near_the_limit(dialog: Dialog) -> BrowserTab {
  record_three()
  wait_until("22:00:01")
  tab = dialog.open()
  tab.type(dialog.field, "New transmitter")
  tab.type(dialog.minutes(), "715")
  tab.set_network(:offline)
  tab.click(dialog.confirm)
  tab
}

test "an entry can be sent again until its time is 12 hours ago" with scenarios, test_tabs {
  play(() => {
    dialog = each(timed_dialogs)
    tab = hold_up_near_the_limit(dialog)
    wait_until("22:05:55")
    tab.set_network(:ok)
    tab.click(dialog.confirm)
    expect saved_times() == ["10:05"]
  })
}

test "after that nothing is saved, and the dialog says why and keeps the note"
    with scenarios, test_tabs {
  play(() => {
    (dialog, is_asleep) = (each(timed_dialogs), each(false, true))
    tab = hold_up_near_the_limit(dialog)
    if is_asleep { sleep_for(10m) } else { wait(10m) }
    tab.set_network(:ok)

    // Pressing once more doesn't save it at some other time.
    for _ in 0..2 {
      wait(5s)
      tab.click(dialog.confirm)
      expect tab.has_text(role(:dialog), "more than 12 hours ago")
      expect (tab.value(dialog.field), tab.value(dialog.minutes())) == ("New transmitter", "725")
      expect saved_times().is_empty() and in_force().size == 3
    }

    tab.type(dialog.minutes(), "720")
    tab.click(dialog.confirm)
    expect saved_times() == ["10:10"]
  })
}

test "a check can become too old while it waits, after other minutes were refused"
    with scenarios, test_tabs {
  play(() => {
    dialog = Dialog.check
    _ = record(gauge("LT-1"))
    wait(13h)
    tab = dialog.open(by: operator("ann"))
    dialog.send(tab, "721")
    tab.set_network(:offline)
    dialog.send(tab, "719")
    wait(3m)
    tab.set_network(:ok)
    tab.click(dialog.confirm)
    expect tab.has_text(role(:dialog), "more than 12 hours ago")
      and stored_rows("checks").is_empty()
  })
}

test "a first try that's slow to arrive keeps its time too" with scenarios, test_tabs {
  play(() => {
    dialog = each(timed_dialogs)
    record_three()
    wait_until("10:00:59")
    tab = dialog.open()
    tab.set_network(:lost_request(2))
    tab.click(dialog.confirm)
    wait(20s)
    expect saved_times() == ["10:00"]
  })
}

test "so does one that's pressed before the page has had the server's time"
    with scenarios, test_tabs {
  play(() => {
    dialog = each(timed_dialogs)
    record_three()
    client = supervisor()
    tab = client.open_tab("/repairs")
    wait_until("09:01:45")
    tab.set_network(:lost_request(9999), only: "presses/time")
    tab.visit(dialog.address)
    dialog.open_in(tab)
    tab.click(dialog.confirm)
    expect tab.has_text(role(:dialog), "Please try again.") and saved_times().is_empty()

    sleep_for(40m)
    tab.set_network(:ok)
    wait(15s)
    tab.click(dialog.confirm)
    expect saved_times() == ["09:01"]
  })
}

type Second = Int where 0 <= it <= 59
type Typed = Int where 0 <= it <= 720
type Seconds = Int where 1 <= it <= 400

// Some time goes by, and then the button may be pressed again.
data Pause { seconds: Seconds, is_asleep: Bool, presses: Bool }
type Pauses = List<Pause> where 1 <= it.size <= 3

fn Pause.pass(self) {
  if @is_asleep { sleep_for(7s * @seconds) } else { wait(1s * @seconds) }
}

test "however an entry is held up, it gets its first press's minute, unless that's too long ago" (
  dialog: TimedDialog,
  outage: Outage,
  before: Pause,
  second: Second,
  typed: Typed,
  pauses: Pauses,
) with scenarios, test_tabs {
  set_time_limit(5m)
  play(() => {
    record_three()
    wait_until("21:00:{second.zero_pad(2)}")
    tab = dialog.open()
    outage.begin(tab)
    before.pass()
    tab.type(dialog.minutes(), "{typed}")
    given = Clock.now().round_down(1m) - 1m * typed
    tab.click(dialog.confirm)
    for pause in pauses {
      pause.pass()
      if pause.presses { tab.click(dialog.confirm) }
    }

    was_in_time = Clock.now().round_down(1m) - given <= 12h
    outage.end(tab)
    wait(20s)
    if tab.is_visible(dialog.confirm) { tab.click(dialog.confirm) }
    is_in_time = Clock.now().round_down(1m) - given <= 12h

    // If the limit passed in those 20 seconds, the page's own last try may have beaten it.
    saved = saved_times()
    if is_in_time or (was_in_time and not saved.is_empty()) {
      expect saved == [zone.format("%H:%M", given)]
    } else {
      expect saved.is_empty()
    }
  })
}

// ## When others act meanwhile

test "a held-up check is a repeat of one that's logged meanwhile, unless that's an interval later"
    with scenarios, test_tabs {
  set_time_limit(5m)
  play(() => {
    (bo_logs, ann_presses, due, his, hers) = each(
      (
        "10:20",
        "10:30",
        "11:20",
        "20 min late",
        "Repeat Not counted again, logged 30 min afterward ann 62%",
      ),
      (
        "11:00",
        "11:10",
        "12:00",
        "On time",
        "Check On time, logged 1 h 10 min afterward ann 62% 10",
      ),
    )
    record_three()
    (ann, bo, dialog) = (operator("ann"), operator("bo"), Dialog.check)
    _ = log(ann, 1, 1)
    wait_until("10:00:10")
    tab = dialog.open(by: ann)
    tab.set_network(:offline)
    tab.type(dialog.field, "62%")
    tab.click(dialog.confirm)
    wait_until("{bo_logs}:10")
    _ = log(bo, 1, 2)
    wait_until("{ann_presses}:10")
    tab.set_network(:ok)
    tab.click(dialog.confirm)

    history = viewer("vi").open_tab("/workarounds/1")
    expect table_rows(history)[..2]
      == ["1 Mar 2027, {bo_logs} Check {his} bo 10", "1 Mar 2027, 10:00 {hers}"]
    expect figures(history)[0] == due
  })
}

test "a held-up ending keeps its time and its note, though its supervisor has to sign in again"
    with scenarios, test_tabs {
  set_time_limit(5m)
  play(() => {
    record_three()
    ((sam, sam_id), dialog) = (invited("sam", :supervisor), Dialog.ending)
    wait_until("11:00:10")
    tab = dialog.open(by: sam, at: "/workarounds/3")
    tab.set_network(:offline)
    tab.type(dialog.field, "New probe")
    dialog.send(tab, "30")
    wait_until("11:05:10")
    for is_disabled in [true, false] {
      supervisor().send(Server.people.set_disabled(sam_id, is_disabled))
    }

    tab.set_network(:ok)
    wait_until("11:10:10")
    sign_in_by_form(tab, "sam", "a-password")
    expect (tab.value(dialog.minutes()), tab.value(dialog.field)) == ("40", "New probe")
    tab.click(dialog.confirm)
    expect status(tab, 3) == "Repaired 1 Mar 2027, 10:30 by sam"
  })
}

test "a held-up ending is refused for a check that's logged meanwhile, and then starts afresh"
    with scenarios, test_tabs {
  set_time_limit(5m)
  play(() => {
    record_three()
    (ann, dialog) = (operator("ann"), Dialog.ending)
    wait_until("10:00:10")
    tab = dialog.open(at: "/workarounds/3")
    tab.set_network(:offline)
    tab.click(dialog.confirm)
    wait_until("10:10:10")
    _ = log(ann, 3, 1)
    wait_until("10:20:10")
    tab.set_network(:ok)
    tab.click(dialog.confirm)
    expect tab.has_text(
      role(:dialog),
      "TE-3 can't have ended at 10:00, since it was checked at 10:10.",
    )

    wait_until("10:30:10")
    expect tab.value(dialog.minutes()) == "20"
    tab.click(dialog.confirm)
    expect status(tab, 3) == "Repaired 1 Mar 2027, 10:10 by Supervisor"
  })
}

// ## Refused, or typed again

test "after a refusal, the minutes stay as they were typed" with scenarios, test_tabs {
  play(() => {
    (dialog, is_edited) = (each(ending_dialogs), each(false, true))
    record_three()
    wait(1h)
    tab = dialog.open()
    tab.type(dialog.minutes(), "61")
    if is_edited {
      revise(supervisor(), 1, three[0], Details { ..three[0], location: "Roof" })
    }

    wait(3s)
    tab.click(dialog.confirm)
    expect tab.has_text(role(:dialog), if is_edited { "changed" } else { "can't have ended" })
    wait(5m)
    expect tab.value(dialog.minutes()) == "61" and in_force().size == 3
  })
}

test "an ending that's refused for want of a reason keeps its minutes" with scenarios, test_tabs {
  play(() => {
    record_three()
    wait_until("18:55:00")
    tab = Dialog.ending.open(reason: none)
    tab.type(Dialog.ending.minutes(), "60")
    tab.click("End it")
    wait_until("19:00:00")
    expect tab.value(Dialog.ending.minutes()) == "60"
    tab.click(repaired)
    tab.click("End it")
    expect saved_times() == ["18:00"]
  })
}

test "60 that's typed after -1 was refused is still 60 three minutes later"
    with scenarios, test_tabs {
  play(() => {
    dialog = Dialog.repair
    record_three()
    tab = dialog.open()
    tab.type(dialog.minutes(), "-1")
    tab.click(dialog.confirm)
    tab.type(dialog.minutes(), "60")
    wait(3m)
    expect tab.value(dialog.minutes()) == "60"
  })
}

test "a check's new minutes count back from the next press" with scenarios, test_tabs {
  play(() => {
    dialog = Dialog.check
    record_three()
    wait_until("10:00:05")
    tab = dialog.open()
    tab.type(dialog.minutes(), "1.5")
    tab.click("Log it")
    expect tab.has_text(role(:dialog), "Enter a whole number.")
    wait_until("10:00:55")
    tab.type(dialog.minutes(), "10")
    wait_until("10:01:10")
    expect tab.value(dialog.minutes()) == "10"
    tab.click("Log it")
    expect saved_times() == ["09:51"]
  })
}

// The page makes the first two, and the server the rest. It's told of an edit if it's online.
type Refusal = long_note | edit_on_screen | slow_and_too_early | demoted

test "after any refusal, an ending's minutes stay, and count back from the next press"
    with scenarios, test_tabs {
  set_time_limit(5m)
  play(() => {
    (dialog, refusal) = (each(ending_dialogs), each(Refusal.all))
    was_held_up = each(false, true)
    record_three()
    (sam, sam_id) = invited("sam", :supervisor)
    ann = operator("ann")
    wait_until("11:00:50")
    tab = dialog.open(by: sam)
    tab.type(dialog.minutes(), "2")
    if was_held_up {
      tab.set_network(:offline)
      tab.click(dialog.confirm)
      wait(3m)
      tab.set_network(:ok)
    }

    match refusal {
      :long_note => tab.type(dialog.field, "n".repeat(501))
      :edit_on_screen => revise(supervisor(), 1, three[0], Details { ..three[0], location: "Roof" })
      :slow_and_too_early => {
        _ = log(ann, 1, 1)
        tab.set_network(:late_reply(1900ms))
      }
      :demoted => supervisor().send(Server.people.set_role(sam_id, :operator))
    }

    // A slow refusal then comes in the next minute.
    wait(9s)
    minutes = if was_held_up { 5 } else { 2 }
    expect tab.value(dialog.minutes()) == "{minutes}"
    tab.click(dialog.confirm)
    wait_until("11:08:30")
    expect tab.value(dialog.minutes()) == "{minutes}" and in_force().size == 3

    supervisor().send(Server.people.set_role(sam_id, :supervisor))
    tab.type(dialog.field, "")
    tab.click(dialog.confirm)
    expect saved_times()[0] == "11:0{8 - minutes}"
  })
}

type Earlier = nothing | refused | held_up

test "a number that's newly typed stays until the next press, and counts back from that" (
  dialog: TimedDialog,
  earlier: Earlier,
  first: Typed,
  then: Typed,
  pauses: (Pause, Pause),
) with scenarios, test_tabs {
  set_time_limit(5m)
  play(() => {
    record_three()
    wait_until("21:00:30")
    tab = dialog.open()
    tab.set_network(:offline)
    tab.type(dialog.minutes(), if earlier is :refused { "-{first + 1}" } else { "{first}" })
    if earlier is not :nothing { tab.click(dialog.confirm) }
    wait(35s)
    pauses.0.pass()
    tab.type(dialog.minutes(), "{then}")
    pauses.1.pass()
    expect tab.value(dialog.minutes()) == "{then}"

    given = Clock.now().round_down(1m) - 1m * then
    tab.set_network(:ok)
    tab.click(dialog.confirm)
    expect saved_times() == [zone.format("%H:%M", given)]
  })
}

test "a number that's typed while the page is still trying isn't taken, and the page says so"
    with scenarios, test_tabs {
  play(() => {
    dialog = each(timed_dialogs)
    record_three()
    wait_until("11:00:30")
    tab = dialog.open()
    tab.type(dialog.minutes(), "5")
    tab.set_network(:offline)
    tab.click(dialog.confirm)
    tab.type(dialog.minutes(), "30")
    wait(35s)
    expect tab.screen().contains("it didn't take what you typed: “30”")
    tab.set_network(:ok)

    // The page stops the next press too, in case they hadn't noticed.
    tab.click(dialog.confirm)
    expect saved_times().is_empty()
    wait(1m)
    tab.click(dialog.confirm)
    expect saved_times() == ["10:55"]
  })
}

test "an entry that was held up is still told why the server refuses it" with scenarios, test_tabs {
  play(() => {
    dialog = each(timed_dialogs)
    record_three()
    tab = dialog.open()
    tab.type(dialog.minutes(), "5")
    if each(false, true) {
      tab.set_network(:offline)
      tab.click(dialog.confirm)
      wait(90s)
      tab.set_network(:ok)
    }

    tab.click(dialog.confirm)
    wait(5s)
    expect tab.has_text(css(".field-error"), "was recorded")
  })
}

// ## Opened, or opened again

test "a dialog that's opened before the check is done doesn't backdate it"
    with scenarios, test_tabs {
  play(() => {
    _ = record(gauge("LT-1"))
    tab = Dialog.check.open(by: operator("ann"))
    wait(12m)
    tab.click("Log it")
    expect due_times(tab) == ["10:12"]
  })
}

test "a dialog that's opened again starts at 0" with scenarios, test_tabs {
  play(() => {
    dialog = each(ending_dialogs)
    record_three()
    tab = dialog.open()
    tab.type(dialog.minutes(), "90")
    wait(5s)
    if each(true, false) { tab.reload() } else { tab.click("Cancel") }
    tab.click(dialog.opened_by)
    expect tab.value(dialog.minutes()) == "0"
  })
}

test "a check that was held up and then canceled starts afresh" with scenarios, test_tabs {
  set_time_limit(2m)
  play(() => {
    dialog = Dialog.check
    record_three()
    wait_until("10:00:10")
    tab = dialog.open(by: operator("ann"))
    tab.set_network(:offline)
    tab.click(dialog.confirm)
    wait_until("10:20:10")
    tab.set_network(:ok)
    expect tab.value(dialog.minutes()) == "20"

    tab.click("Cancel")
    dialog.open_in(tab)
    expect tab.value(dialog.minutes()) == "0"
    tab.click(dialog.confirm)
    expect saved_times() == ["10:20"]
  })
}

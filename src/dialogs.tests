// The dialogs that have a form: how a test works each of them, and what holds for them all.
import test_tabs { BrowserTab, css }
import server/scenarios { TestClient, wait }
import ./fixtures { gauge, in_force, record, record_three, supervisor, under, wo_7 }
import ./main { play }

// The first four are for LT-1, or its repair. `field` takes any words.
pub table Dialog | address: Str     | opened_by: Str             | confirm: Str          | field: Str {
  check          | "/"              | "Log check: LT-1"          | "Log it"              | "Reading or note (optional)"
  note           | "/workarounds/1" | "Add note"                 | "Save note"           | "Note"
  ending         | "/workarounds/1" | "End workaround"           | "End it"              | "Note (optional)"
  repair         | wo_7             | "Mark repaired"            | "End the ticked ones" | "Note (optional)"
  invite         | "/people"        | "Invite someone"           | "Invite"              | "Their name"
  rename         | "/people"        | "Change admin@example.com" | "Save"                | "New name"
}

// These ask how many minutes ago something happened.
pub const timed_dialogs = [Dialog.check, :ending, :repair]
pub type TimedDialog = Dialog where it is :check | :ending | :repair

pub const ending_dialogs = [Dialog.ending, :repair]

// The reasons that End workaround offers.
pub const repaired = "It has been repaired"
pub const withdrawn = "It's no longer needed, or was recorded by mistake"

pub fn Dialog.minutes(self) -> Text {
  if self is :check { "Minutes since you did it" } else { "Minutes since it ended" }
}

// It's opened by the first supervisor, at its own address, unless `by` or `at` says otherwise.
pub fn Dialog.open(
  self,
  by: TestClient? = none,
  at: Str? = none,
  reason: Str? = repaired,
) -> BrowserTab {
  tab = (by else supervisor()).open_tab(at else @address)
  @open_in(tab, reason)
  tab
}

pub fn Dialog.open_in(self, tab: BrowserTab, reason: Str? = repaired) {
  tab.click(@opened_by)
  if self is :rename { tab.click("Rename") }
  if self is :ending and reason is some(label) { tab.click(label) }
}

pub fn Dialog.send(self, tab: BrowserTab, minutes: Str) {
  tab.type(@minutes(), minutes)
  tab.click(@confirm)
}

// One of the boxes in Mark repaired, counting from 1.
pub fn tick_box(position: Int) -> Text {
  css("dialog label:nth-of-type({position}) input[type=checkbox]")
}

// ## Closing

test "a stray click beside a dialog doesn't throw away what was typed, and Escape closes it"
    with scenarios, test_tabs {
  play(() => {
    dialog = each(Dialog.all)
    _ = record(under("WO-7", gauge("LT-1")))
    tab = dialog.open(reason: none)
    tab.type(dialog.field, "Leak")

    tab.point_at(css("dialog.entry"), -20.0, -20.0)
    tab.pointer_down()
    tab.pointer_up()
    expect tab.count(css("dialog.entry")) == 1 and tab.value(dialog.field) == "Leak"

    tab.press("escape")
    expect tab.count(css("dialog.entry")) == 0
  })
}

// ## Enter

type Slip = twice_on_opening | on_a_box | in_the_note | on_the_reason

test "a slip of the Enter key leaves all three in force" with scenarios, test_tabs {
  play(() => {
    slip = each(Slip.all)
    record_three()
    tab = supervisor().open_tab(if slip is :on_the_reason { "/workarounds/3" } else { wo_7 })
    tab.press_in(if slip is :on_the_reason { "End workaround" } else { "Mark repaired" }, "enter")
    wait(200ms)
    match slip {
      :twice_on_opening => tab.press("enter")
      :on_a_box => tab.press_in(tick_box(2), "enter")
      :in_the_note => tab.press_in("Note (optional)", "enter")
      :on_the_reason => {
        tab.click(withdrawn)
        tab.press_in(withdrawn, "enter")
      }
    }

    expect in_force() == ["LT-1", "PT-2", "TE-3"] and tab.count(css("dialog.entry")) == 1
  })
}

test "the keyboard alone can untick one workaround and end the other" with scenarios, test_tabs {
  play(() => {
    record_three()
    tab = supervisor().open_tab(wo_7)
    tab.press_in("Mark repaired", "enter")
    for key in ["tab", "space", "tab", "tab", "tab", "tab"] { tab.press(key) }
    expect tab.is_focused("End the ticked ones")
    tab.press("enter")
    expect in_force() == ["PT-2", "TE-3"]
  })
}

// This goes by the Tab key, so it also tries any control that's added later. Each dialog is filled
// in first, or it would be refused whatever was pressed.
test "no key ends anything, unless it presses the dialog's ending button"
    with scenarios, test_tabs {
  set_time_limit(2m)
  play(() => {
    dialog = each(ending_dialogs)
    key = each("enter", "shift+enter", "space")
    record_three()
    tab = dialog.open(reason: withdrawn)

    for _ in 0..10 {
      if tab.is_focused(dialog.confirm) { break }
      is_on_minutes = tab.is_focused(dialog.minutes())
      if not tab.is_focused("Cancel") { tab.press(key) }
      wait(1s)
      expect in_force().size == 3 and tab.count(css("dialog.entry")) == 1

      // This takes back what a space did.
      if key == "space" and tab.count(css("input[type=checkbox]:focus")) == 1 { tab.press(key) }
      if is_on_minutes { tab.type(dialog.minutes(), "0") }
      tab.press("tab")
    }

    tab.press(key)
    expect not in_force().has("LT-1")
  })
}

test "a finger can press the ending button too" with scenarios, test_tabs {
  play(() => {
    dialog = each(ending_dialogs)
    record_three()
    tab = supervisor().open_tab(dialog.address)
    tab.tap(dialog.opened_by)
    if dialog is :ending { tab.tap(withdrawn) }
    tab.tap(dialog.confirm)
    expect not in_force().has("LT-1")
  })
}

test "in the other dialogs, Enter in a field saves" with scenarios, test_tabs {
  play(() => {
    dialog = each(Dialog.check, :note, :invite, :rename)
    record_three()
    tab = dialog.open()
    if dialog is :invite { tab.type("Their email", "ann@example.com") }
    tab.type(dialog.field, "Leak")
    tab.press("enter")
    expect tab.count(css("dialog.entry")) == 0 and tab.screen().contains("Leak")
  })
}

// What holds for every dialog that has a form.
import test_tabs { css }
import server/scenarios { wait }
import ./fixtures { gauge, in_force, record, record_three, supervisor, under, wo_7 }
import ./main { play }

table Form | address: Str                      | opened_by: Str             | field: Str {
  check    | "/"                               | "Log check: LT-1"          | "Reading or note (optional)"
  note     | "/workarounds/1"                  | "Add note"                 | "Note"
  ending   | "/workarounds/1"                  | "End workaround"           | "Note (optional)"
  repair   | "/repairs/work-order?number=WO-7" | "Mark repaired"            | "Note (optional)"
  invite   | "/people"                         | "Invite someone"           | "Their name"
  rename   | "/people"                         | "Change admin@example.com" | "New name"
}

test "a stray click beside a dialog doesn't throw away what was typed, and Escape closes it"
    with scenarios, test_tabs {
  play(() => {
    form = each(Form.check, :note, :ending, :repair, :invite, :rename)
    _ = record(under("WO-7", gauge("LT-1")))
    tab = supervisor().open_tab(form.address)
    tab.click(form.opened_by)
    if form is :rename { tab.click("Rename") }
    tab.type(form.field, "Leak")

    tab.point_at(css("dialog.entry"), -20.0, -20.0)
    tab.pointer_down()
    tab.pointer_up()
    expect tab.count(css("dialog.entry")) == 1 and tab.value(form.field) == "Leak"

    tab.press("escape")
    expect tab.count(css("dialog.entry")) == 0
  })
}

// ## Enter

const withdrawn = "It's no longer needed, or was recorded by mistake"

type Slip = twice_on_opening | on_a_box | in_the_note | on_the_reason

test "a slip of the Enter key leaves all three in force" with scenarios, test_tabs {
  play(() => {
    slip = each(Slip.all)
    record_three()
    tab = supervisor().open_tab(if slip is :on_the_reason { "/workarounds/3" } else { wo_7 })
    tab.press_in(if slip is :on_the_reason { "End workaround" } else { "Mark repaired" }, "enter")
    wait(200ms)
    match slip {
      :twice_on_opening => tab.press("enter")
      :on_a_box => tab.press_in(css("dialog label:nth-of-type(2) input[type=checkbox]"), "enter")
      :in_the_note => tab.press_in("Note (optional)", "enter")
      :on_the_reason => {
        tab.click(withdrawn)
        tab.press_in(withdrawn, "enter")
      }
    }

    expect in_force() == ["LT-1", "PT-2", "TE-3"] and tab.count(css("dialog.entry")) == 1
  })
}

test "the keyboard alone can untick one workaround and end the other" with scenarios, test_tabs {
  play(() => {
    record_three()
    tab = supervisor().open_tab(wo_7)
    tab.press_in("Mark repaired", "enter")
    for key in ["tab", "space", "tab", "tab", "tab", "tab"] { tab.press(key) }
    expect tab.is_focused("End the ticked ones")
    tab.press("enter")
    expect in_force() == ["PT-2", "TE-3"]
  })
}

// This goes by the Tab key, so it also tries any control that's added later. Each dialog is filled
// in first, or it would be refused whatever was pressed.
test "no key ends anything, unless it presses the dialog's ending button"
    with scenarios, test_tabs {
  set_time_limit(2m)
  play(() => {
    (form, button) = each((Form.ending, "End it"), (Form.repair, "End the ticked ones"))
    key = each("enter", "shift+enter", "space")
    record_three()
    tab = supervisor().open_tab(form.address)
    tab.click(form.opened_by)
    if form is :ending { tab.click(withdrawn) }

    for _ in 0..10 {
      if tab.is_focused(button) { break }
      is_on_minutes = tab.is_focused("Minutes since it ended")
      if not tab.is_focused("Cancel") { tab.press(key) }
      wait(1s)
      expect in_force().size == 3 and tab.count(css("dialog.entry")) == 1

      // This takes back what a space did.
      if key == "space" and tab.count(css("input[type=checkbox]:focus")) == 1 { tab.press(key) }
      if is_on_minutes { tab.type("Minutes since it ended", "0") }
      tab.press("tab")
    }

    tab.press(key)
    expect not in_force().has("LT-1")
  })
}

test "a finger can press the ending button too" with scenarios, test_tabs {
  play(() => {
    (form, button) = each((Form.ending, "End it"), (Form.repair, "End the ticked ones"))
    record_three()
    tab = supervisor().open_tab(form.address)
    tab.tap(form.opened_by)
    if form is :ending { tab.tap(withdrawn) }
    tab.tap(button)
    expect not in_force().has("LT-1")
  })
}

test "in the other dialogs, Enter in a field saves" with scenarios, test_tabs {
  play(() => {
    form = each(Form.check, :note, :invite, :rename)
    record_three()
    tab = supervisor().open_tab(form.address)
    tab.click(form.opened_by)
    if form is :rename { tab.click("Rename") }
    if form is :invite { tab.type("Their email", "ann@example.com") }
    tab.type(form.field, "Leak")
    tab.press("enter")
    expect tab.count(css("dialog.entry")) == 0 and tab.screen().contains("Leak")
  })
}

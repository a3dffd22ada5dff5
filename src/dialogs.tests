// What holds for every dialog that has a form.
import test_tabs { css }
import server/scenarios
import ./fixtures { gauge, record, supervisor, under }
import ./main { play }

table Form | address: Str                      | opened_by: Str             | field: Str {
  check    | "/"                               | "Log check: LT-1"          | "Reading or note (optional)"
  note     | "/workarounds/1"                  | "Add note"                 | "Note"
  ending   | "/workarounds/1"                  | "End workaround"           | "Note (optional)"
  repair   | "/repairs/work-order?number=WO-7" | "Mark repaired"            | "Note (optional)"
  invite   | "/people"                         | "Invite someone"           | "Their name"
  rename   | "/people"                         | "Change admin@example.com" | "New name"
}

test "a stray click beside a dialog doesn't throw away what was typed, and Escape closes it"
    with scenarios, test_tabs {
  play(() => {
    form = each(Form.check, :note, :ending, :repair, :invite, :rename)
    _ = record(under("WO-7", gauge("LT-1")))
    tab = supervisor().open_tab(form.address)
    tab.click(form.opened_by)
    if form is :rename { tab.click("Rename") }
    tab.type(form.field, "Leak")

    tab.point_at(css("dialog.entry"), -20.0, -20.0)
    tab.pointer_down()
    tab.pointer_up()
    expect tab.count(css("dialog.entry")) == 1 and tab.value(form.field) == "Leak"

    tab.press("escape")
    expect tab.count(css("dialog.entry")) == 0
  })
}

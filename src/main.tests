// Scenes run the real main on a simulated network, disk and clock. board.tests has examples.
import test_tabs { open_tab }
import server/scenarios
import ./account { sign_in_by_form }
import ./busy_station { busy_station }  // so that stet eval has it
import ./dialogs { Dialog }
import ./fixtures { operator, table_rows }  // `operator` is for stet eval too

// Starts the server and runs a scene. Put any settings that the server needs here, as in "LIMIT=5".
pub fn play(scene: fn()) {
  settings: [Str] = [
    "ADMIN_EMAIL=admin@example.com",
    "ADMIN_PASSWORD=a-password",
    "SMTP={scenarios.mail_relay_address("smtp")}",
    "MAIL_FROM=app@example.com",
    "SITE_URL=https://app.example",
  ]

  scenarios.run(main, settings: settings, scene)
}

test "README.md's example goes as it says" with scenarios, test_tabs {
  play(() => {
    tab = open_tab("/")
    sign_in_by_form(tab, "admin", "a-password")
    tab.click("Record a workaround")
    for (field, typed) in [
      ("Equipment tag", "LT-1"),
      ("Work order (optional)", "WO-7"),
      ("What has failed", "The level transmitter reads erratically"),
      ("What to check", "Read the sight glass"),
      ("Due every", "1"),
      ("Minutes it takes", "10"),
    ] {
      tab.type(field, typed)
    }

    tab.click("Record it")
    tab.click("Shift list")
    Dialog.check.open_in(tab)
    tab.type(Dialog.check.field, "62%")
    tab.click("Log it")
    expect tab.is_visible("LT-1 is logged. Next due 10:00.")

    tab.click("Repairs")
    expect table_rows(tab) is [first] and first.starts_with("1 LT-1")
    expect table_rows(tab)[0].ends_with("WO-7 2 h 28 h 10 min 0")
  })
}

import test_tabs { css }
import server/scenarios { anonymous, kill, start, wait }
import ./fixtures { end_as_repaired, figures, gauge, log, operator, record, supervisor, viewer }
import ./main { play }

test "only a supervisor records a workaround, and everyone who is signed in sees it"
    with scenarios {
  play(() => {
    expect supervisor().send(Server.workarounds.record(gauge("LT-1"))) == 1
    for other in [operator("ann"), viewer("vi")] {
      expect other.send(Server.workarounds.record(gauge("LT-2"))) fails e
        and e.message == "Only a supervisor can record a workaround."
      expect other.send(Server.workarounds.list()).size == 1
    }

    expect anonymous().send(Server.workarounds.list()) fails e and e.kind is :signed_out
  })
}

test "a workaround is recorded once, even if it's sent again after a crash" with scenarios {
  play(() => {
    same_call = supervisor().with_header("idempotency-key", "k1")
    expect same_call.send(Server.workarounds.record(gauge("LT-1"))) == 1
    kill()
    start([])
    expect same_call.send(Server.workarounds.record(gauge("LT-1"))) == 1
    expect supervisor().send(Server.workarounds.list()).size == 1
  })
}

test "the same check isn't recorded twice, but equipment can have two" with scenarios {
  play(() => {
    sue = supervisor()
    _ = sue.send(Server.workarounds.record(gauge("LT-1")))
    expect sue.send(Server.workarounds.record(gauge("lt-1", minutes: 5))) fails e
      and e.message == "LT-1 already has this check on the shift list."
    expect sue.send(Server.workarounds.record(Details { ..gauge("LT-1"), task: "Drain it" })) == 2
  })
}

test "an extra space doesn't get a duplicate onto the list, by recording or editing"
    with scenarios {
  play(() => {
    (sue, other) = (supervisor(), gauge("LT-2"))
    _ = (record(Details { ..gauge("LT-1"), task: "Read the gauge" }), record(other))
    spaced = Details { ..gauge("LT-1"), task: "Read  the gauge" }
    refusal = "LT-1 already has this check on the shift list."
    expect sue.send(Server.workarounds.record(spaced)) fails e and e.message == refusal
    expect sue.send(Server.workarounds.revise(2, Edit.of(other, spaced))) fails e
      and e.message == refusal
  })
}

test "only a supervisor edits or ends a workaround" with scenarios {
  play(() => {
    (details, faster) = (gauge("LT-1"), gauge("LT-1", minutes: 5))
    id = record(details)
    for other in [operator("ann"), viewer("vi")] {
      expect other.send(Server.workarounds.revise(id, Edit.of(details, faster))) fails e
        and e.message == "Only a supervisor can edit a workaround."
      expect end_as_repaired(other, id, details) fails e
        and e.message == "Only a supervisor can end a workaround."
    }

    sue = supervisor()
    expect sue.send(Server.workarounds.revise(id, Edit.of(details, faster))) == faster
    end_as_repaired(sue, id, faster)
    expect sue.send(Server.workarounds.list())[0].status == "Repaired"
  })
}

test "a screen that's behind can't overwrite an edit, or end what it hasn't shown" with scenarios {
  play(() => {
    (sue, details) = (supervisor(), gauge("LT-1"))
    id = record(details)
    _ = sue.send(Server.workarounds.revise(id, Edit.of(details, gauge("LT-1", every: 2))))
    expect sue.send(Server.workarounds.revise(id, Edit.of(details, gauge("LT-9")))) fails e
      and e.code == "changed_elsewhere"
    expect end_as_repaired(sue, id, details) fails e and e.code == "changed_elsewhere"
  })
}

test "an ending is final, but the same defect can be recorded afresh" with scenarios {
  play(() => {
    (sue, details) = (supervisor(), gauge("LT-1"))
    id = record(details)
    end_as_repaired(sue, id, details)
    expect end_as_repaired(sue, id, details) fails e and e.message.contains("already ended")
    expect sue.send(Server.workarounds.revise(id, Edit.of(details, gauge("LT-9")))) fails e
      and e.message.contains("already ended")
    expect end_as_repaired(sue, 99, details) fails e and e.kind is :not_found
    expect record(details) == 2
  })
}

// ## Through the page

test "a supervisor records a workaround, and is told of their mistakes" with scenarios, test_tabs {
  play(() => {
    tab = supervisor().open_tab("/workarounds")
    expect tab.is_visible("No workarounds have been recorded.")
    tab.click("Record a workaround")
    tab.type("What has failed", "Level transmitter")
    tab.type("What to check", "Read the sight glass")
    tab.type("Due every", "20")
    tab.type("Unit", "minutes")
    tab.type("Minutes it takes", "20")
    tab.click("Record it")
    expect tab.has_text(css("form"), "Enter a tag of up to 40 characters.")
    expect tab.has_text(css("form"), "A check has to take less time than its interval.")

    tab.type("Equipment tag", "LT-1")
    tab.type("Minutes it takes", "3")
    expect tab.is_visible("That's 25 h 12 min of operators' time a week.")
    tab.click("Record it")
    expect tab.address() == "/workarounds/1"
    expect figures(tab)
      == ["09:00", "now", "25 h 12 min", "3 min every 20 minutes", "0 min", "0 checks"]
    tab.visit("/workarounds")
    expect tab.has_text(css("tbody tr"), "3 min every 20 minutes")
  })
}

test "an operator sees the register, with those in force first, but no form"
    with scenarios, test_tabs {
  play(() => {
    for tag in ["A", "B", "C"] { _ = record(gauge(tag)) }
    end_as_repaired(supervisor(), 3, gauge("C"))
    tab = operator("ann").open_tab("/workarounds")
    expect tab.texts(css("tbody .tag")) == ["B", "A", "C"]
    expect tab.texts(css("tbody .status")) == ["In force", "In force", "Repaired"]
    expect not tab.is_visible("Record a workaround")
    tab.visit("/workarounds/new")
    expect tab.is_visible("Only a supervisor can record a workaround.")
  })
}

test "a supervisor edits a workaround and then ends it" with scenarios, test_tabs {
  play(() => {
    ann = operator("ann")
    for tag in ["LT-1", "LT-2"] { _ = log(ann, record(gauge(tag)), 1) }
    wait(1h)
    _ = log(ann, 1, 2)
    tab = supervisor().open_tab("/workarounds/1")
    tab.click("Edit")
    tab.type("Due every", "4")
    tab.type("Minutes it takes", "3")
    tab.click("Save")
    expect figures(tab)
      == ["14:00", "in 4 h", "2 h 6 min", "3 min every 4 hours", "20 min", "2 checks"]

    tab.click("End workaround")
    tab.click("It has been repaired")
    tab.type("Note (optional)", "New transmitter")
    tab.click("End it")
    expect figures(tab)[..2] == ["Repaired", "1 Mar 2027, 10:00 by Supervisor"]
    expect tab.has_text(css(".facts"), "New transmitter") and not tab.is_visible("End workaround")
  })
}

test "an operator is offered a note, but not Edit or End" with scenarios, test_tabs {
  play(() => {
    tab = operator("ann").open_tab("/workarounds/{record(gauge("LT-1"))}")
    expect tab.texts(css("main > header :is(button, a)")) == ["Add note"]
    tab.visit("/workarounds/1/edit")
    expect tab.is_visible("Only a supervisor can edit a workaround.")
    tab.visit("/workarounds/2")
    expect tab.texts(css("main h1")) == ["There's no such workaround."]
  })
}

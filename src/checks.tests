import calls { Edit, Seen }
import tasks
import server/scenarios { kill, start, stored_rows, TestClient, wait }
import ./board
import ./fixtures { end_as_repaired, gauge, log, operator, record, supervisor, viewer }
import ./main { play }
import ./workarounds

test "a check falls due one interval after it was done, whether that was late or early"
    with scenarios {
  play(() => {
    (ann, id) = (operator("ann"), record(gauge("LT-1")))
    expect log(ann, id, 1).next_due == "10:00"
    wait(75m)
    expect log(ann, id, 2).next_due == "11:15"
    wait(40m)
    expect log(ann, id, 3).next_due == "11:55"
  })
}

test "the clock runs from when a check was done, and not from when it was logged" with scenarios {
  play(() => {
    (ann, id) = (operator("ann"), record(gauge("LT-1")))
    wait(20m)
    expect log(ann, id, 1, minutes_ago: 21) fails e
      and e.message == "That's before the workaround was recorded."
    expect log(ann, id, 1, minutes_ago: 15).next_due == "10:05"
  })
}

test "a new interval runs from the last check" with scenarios {
  play(() => {
    (ann, id) = (operator("ann"), record(gauge("LT-1")))
    _ = log(ann, id, 1)
    wait(45m)
    _ = supervisor()
      .send(Server.workarounds.revise(id, Edit.of(gauge("LT-1"), gauge("LT-1", every: 4))))
    expect log(ann, id, 1).next_due == "13:00"
  })
}

test "four operators log the same due check at once, and it counts once" with scenarios {
  play(() => {
    (crew, id) = (["ann", "bo", "cy", "di"].map(operator), record(gauge("LT-1")))
    call = Server.checks.log(id, 1, Finding {})
    simulate(only: [], () => {
      replies = tasks.map_index(crew.size, i => crew[i].post_call(call))
      expect replies.all(reply => reply.status() == 200)
      expect replies.count(reply => reply.contains(`"is_counted":true`)) == 1
      expect stored_rows("checks").size == 1 and stored_rows("remarks").size == 3
    })
  })
}

test "a check that races with the ending is either saved or refused in words" with scenarios {
  play(() => {
    (sue, ann, id) = (supervisor(), operator("ann"), record(gauge("LT-1")))
    racing = [
      ann.new_call(Server.checks.log(id, 1, Finding {})),
      sue.new_call(Server.workarounds.end(id, Seen.of(gauge("LT-1")), :repaired, "")),
    ]

    simulate(only: [], () => {
      replies = tasks.map_index(2, i => racing[i].send())
      expect replies[1].status() == 200
      if stored_rows("checks").is_empty() {
        expect replies[0].contains("already ended this workaround")
      } else {
        expect replies[0].contains(`"is_counted":true`)
      }
    })
  })
}

test "a screen that's hours behind doesn't count the same check again" with scenarios {
  play(() => {
    (ann, bo, id) = (operator("ann"), operator("bo"), record(gauge("LT-1")))
    serial = log(ann, id, 1).serial
    wait(3h)
    expect log(bo, id, 1, minutes_ago: 121)
      == Receipt { serial, is_counted: false, done_by: "ann", next_due: "10:00", may_undo: false }
  })
}

test "nor does a screen that has moved on to the next check" with scenarios {
  play(() => {
    (ann, bo, id) = (operator("ann"), operator("bo"), record(gauge("LT-1")))
    _ = log(ann, id, 1)
    wait(10m)
    expect not log(bo, id, 2).is_counted
    wait(40m)
    expect not log(bo, id, 2, minutes_ago: 48).is_counted
    expect log(bo, id, 2).is_counted
  })
}

test "a check is logged once, even if the server crashes or its disk fails" with scenarios {
  play(() => {
    (ann, id) = (operator("ann"), record(gauge("LT-1")))
    same_call = ann.with_header("idempotency-key", "first-check")
    _ = simulate(() => same_call.post_call(Server.checks.log(id, 1, Finding {})))
    expect log(same_call, id, 1).is_counted
    expect stored_rows("checks").size == 1 and stored_rows("remarks").is_empty()
  })
}

test "a restart doesn't reset the clock" with scenarios {
  play(() => {
    (ann, id) = (operator("ann"), record(gauge("LT-1")))
    _ = log(ann, id, 1)
    kill()
    wait(20m)
    start([])
    expect log(ann, id, 1).next_due == "10:00"
  })
}

test "a viewer logs nothing, and nobody logs on a workaround that has ended" with scenarios {
  play(() => {
    (ann, vi, id) = (operator("ann"), viewer("vi"), record(gauge("LT-1")))
    note = Server.checks.add_note(id, Finding { note: "Glass is dirty" })
    expect log(vi, id, 1) fails e and e.kind is :forbidden
    expect vi.send(note) fails e and e.kind is :forbidden
    expect ann.send(Server.checks.add_note(id, Finding {})) fails e
      and e.message == "Write a note first."

    end_as_repaired(supervisor(), id, gauge("LT-1"))
    expect log(ann, id, 1) fails e and e.message.contains("already ended this workaround")
    expect ann.send(note) fails e and e.message.contains("already ended this workaround")
  })
}

test "striking out a check puts the clock back to the one before" with scenarios {
  play(() => {
    (ann, bo, id) = (operator("ann"), operator("bo"), record(gauge("LT-1")))
    first = log(ann, id, 1)
    wait(50m)
    mistake = log(ann, id, 2)
    expect ann.send(Server.checks.strike(id, first.serial)) fails e
      and e.message.contains("no longer the latest")
    expect bo.send(Server.checks.strike(id, mistake.serial)) fails e and e.kind is :forbidden

    ann.send(Server.checks.strike(id, mistake.serial))
    expect log(bo, id, 1).next_due == "10:00"
    expect log(bo, id, 2).is_counted
  })
}

test "a second press of Strike doesn't take out the check that has replaced it" with scenarios {
  play(() => {
    (sue, ann, id) = (supervisor(), operator("ann"), record(gauge("LT-1")))
    striking = Server.checks.strike(id, log(ann, id, 1).serial)
    sue.send(striking)
    expect sue.send(striking) fails e and e.message.contains("no longer the latest")
    expect log(ann, id, 1).is_counted
    expect sue.send(striking) fails e and e.message.contains("no longer the latest")
  })
}

// ## Dialogs that were open when a check was struck out

fn listed_number(client: TestClient) -> Int { client.send(Server.board.current()).checks[0].number }

test "two operators who had the same item open count once, though the check before it was struck out"
    with scenarios {
  play(() => {
    (ann, bo, cy, id) = (operator("ann"), operator("bo"), operator("cy"), record(gauge("LT-1")))
    mistake = log(ann, id, 1)
    wait(1h)
    item = listed_number(bo)
    ann.send(Server.checks.strike(id, mistake.serial))
    expect log(bo, id, item).is_counted
    wait(45m)
    expect not log(cy, id, item).is_counted
  })
}

test "one who opened it before a strike and one who opened it after count once, in either order"
    with scenarios {
  play(() => {
    (ann, bo, id) = (operator("ann"), operator("bo"), record(gauge("LT-1")))
    mistake = log(ann, id, 1)
    wait(1h)
    earlier = listed_number(bo)
    ann.send(Server.checks.strike(id, mistake.serial))
    later = listed_number(ann)
    (first, second) = each((earlier, later), (later, earlier))
    expect log(ann, id, first).is_counted
    wait(45m)
    expect not log(bo, id, second).is_counted
    expect log(bo, id, listed_number(bo)).is_counted
  })
}

test "two operators race with a strike, and just one of them counts" with scenarios {
  play(() => {
    (ann, bo, cy, id) = (operator("ann"), operator("bo"), operator("cy"), record(gauge("LT-1")))
    mistake = log(ann, id, 1)
    wait(80m)

    // Their times are 40 minutes apart, so only the number can show that it's the same check.
    racing = [
      ann.new_call(Server.checks.strike(id, mistake.serial)),
      bo.new_call(Server.checks.log(id, 2, Finding {}, 40)),
      cy.new_call(Server.checks.log(id, 2, Finding {}, 0)),
    ]

    simulate(only: [], () => {
      replies = tasks.map_index(3, i => racing[i].send())
      expect replies[1].status() == 200 and replies[2].status() == 200
      expect replies.count(reply => reply.contains(`"is_counted":true`)) == 1
      is_struck = replies[0].status() == 200
      expect is_struck or replies[0].contains("no longer the latest")
      expect stored_rows("checks").size == if is_struck { 1 } else { 2 }
    })
  })
}

test "a number that the list has never shown is refused" with scenarios {
  play(() => {
    (ann, id) = (operator("ann"), record(gauge("LT-1")))
    expect log(ann, id, each(2, 9007199254740991)) fails e
      and e.message == "That check isn't on the list. Open it again."
    expect stored_rows("checks").is_empty() and stored_rows("remarks").is_empty()
  })
}

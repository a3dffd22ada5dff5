import server/scenarios { anonymous, kill, start }
import ./fixtures { gauge, operator, supervisor, viewer }
import ./main { play }

test "only a supervisor records a workaround, and everyone who is signed in sees it"
    with scenarios {
  play(() => {
    expect supervisor().send(Server.workarounds.record(gauge("LT-1"))) == 1
    for other in [operator("ann"), viewer("vi")] {
      expect other.send(Server.workarounds.record(gauge("LT-2"))) fails e
        and e.message == "Only a supervisor can record a workaround."
      expect other.send(Server.workarounds.list()).size == 1
    }

    expect anonymous().send(Server.workarounds.list()) fails e and e.kind is :signed_out
  })
}

test "a workaround is recorded once, even if it's sent again after a crash" with scenarios {
  play(() => {
    same_call = supervisor().with_header("idempotency-key", "k1")
    expect same_call.send(Server.workarounds.record(gauge("LT-1"))) == 1
    kill()
    start([])
    expect same_call.send(Server.workarounds.record(gauge("LT-1"))) == 1
    expect supervisor().send(Server.workarounds.list()).size == 1
  })
}

test "the same check isn't recorded twice, but equipment can have two" with scenarios {
  play(() => {
    sue = supervisor()
    _ = sue.send(Server.workarounds.record(gauge("LT-1")))
    expect sue.send(Server.workarounds.record(gauge("lt-1", minutes: 5))) fails e
      and e.message == "LT-1 already has this check, as workaround 1."
    expect sue.send(Server.workarounds.record(Details { ..gauge("LT-1"), task: "Drain it" })) == 2
  })
}

import calls { Edit }
import server/access_test { Customer }
import server/scenarios { anonymous, TestClient }
import server/two_worlds
import ./board
import ./fixtures { gauge, operator, record, supervisor, viewer }
import ./main { play }
import ./people { invited }
import ./rows { Finding, Station }
import ./workarounds
import ./checks
import ./station

// This finds each export by itself, and fails if someone can use one that their role doesn't allow.
// The whole crew works on the same rows, so those are shared.
test "each route keeps to its roles" with scenarios {
  set_time_limit(5m)
  access_test.run(play, set_up_users, [
    :shared("/_calls/account/join"),
    :shared("/_calls/board/*"),
    :shared("/_calls/checks/*"),
    :shared("/_calls/handover/*"),
    :shared("/_calls/history/*"),
    :shared("/_calls/presses/*"),
    :shared("/_calls/repairs/*"),
    :shared("/_calls/reset/*"),
    :shared("/_calls/station/*"),
    :shared("/_calls/work_orders/*"),
    :shared("/_calls/workarounds/*"),
  ])
}

// These play a scene twice, changing only a secret, and fail if any route then sends an outsider
// something different.
test "only a supervisor can tell what someone's email address is" with scenarios {
  set_time_limit(5m)
  two_worlds.run(play, worlds => {
    (sue, bo, id) = (supervisor(), operator("bo"), record(gauge("LT-1")))
    _ = worlds.secretly_either(
      owner: sue,
      outsiders: [bo, anonymous()],
      () => sue.post_call(Server.people.invite("Ann", "ann@example.com", :operator)),
      () => sue.post_call(Server.people.invite("Ann", "amy@example.com", :operator)),
    )

    try_to_log(bo, id)
  })
}

test "a visitor, or someone who has left, can't tell what's broken" with scenarios {
  set_time_limit(5m)
  two_worlds.run(play, worlds => {
    (sue, (leaver, leaver_id)) = (supervisor(), invited("bo"))
    sue.send(Server.people.set_disabled(leaver_id, true))
    _ = worlds.secretly(
      owner: sue,
      outsiders: [leaver, anonymous()],
      () => sue.post_call(Server.workarounds.record(gauge("LT-1"))),
    )

    for outsider in [leaver, anonymous()] { try_to_log(outsider, 1) }
  })
}

// The search can't make up these calls' arguments. The second check is a repeat, and the last has a
// number that's refused.
fn try_to_log(client: TestClient, id: Int) {
  finding = Finding { note: "Reads high" }
  for number in [1, 1, 9] { _ = client.post_call(Server.checks.log(id, number, finding)) }
  _ = client.post_call(Server.checks.add_note(id, finding))
  _ = client.post_call(Server.board.outlook(id, 1, 0))
}

// What an operator may use comes after `except`, so that a route that's added later is refused too.
const only_for_supervisors = """
  /_calls/people/* /_calls/station/* /_calls/work_orders/* /_calls/workarounds/*
  except /_calls/station/settings /_calls/station/find_zones /_calls/workarounds/list
  /_calls/workarounds/one /_calls/work_orders/one /_calls/work_orders/members
  /_calls/work_orders/plan_changes
  """

// This is called for each of two users, on one server.
fn set_up_users(name: Str) -> Customer {
  (user, signed_out, sue) = (operator(name), operator("old-{name}"), supervisor())
  expect signed_out.post("/_calls/sign_out", "").status() == 204
  (planner, (leaver, leaver_id)) = (viewer("viewer-{name}"), invited("left-{name}", :supervisor))
  (daily, hourly) = (gauge(name, unit: :days), gauge(name))
  id = sue.send(Server.workarounds.record(daily))
  _ = sue.send(Server.workarounds.revise(id, Edit.of(daily, hourly)))
  was = sue.send(Server.station.settings())
  changed = if was.zone is none {
    Station { zone: "Europe/Oslo", pattern: :three, crew: 3 }
  } else {
    Station { zone: "Europe/London", pattern: :two, crew: 4 }
  }

  _ = sue.send(Server.station.change(Edit.of(was, changed)))
  finding = Finding { note: "Reads high", is_abnormal: true }
  _ = user.send(Server.checks.log(id, 1, finding))
  user.send(Server.checks.add_note(id, finding))
  Customer {
    people: [copy user],
    staff: [copy sue],
    staff_only: ["/_calls/people/*"],
    refused: [
      (signed_out, "/_calls/account/me"),
      (user, only_for_supervisors),
      (copy planner, only_for_supervisors),
      (planner, "/_calls/checks/*"),
    ],
    leavers: [(leaver, sue.new_call(Server.people.set_disabled(leaver_id, true)))],
  }
}

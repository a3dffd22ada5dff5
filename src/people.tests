import tasks
import test_tabs { css }
import server/scenarios { TestClient, anonymous, checkpoint }
import ./account { mailed_code, signed_in }
import ./fixtures { search, table_rows }
import ./main { play }
import ./people
import ./reset
import ./roles { Role }

// Returns someone whom the first supervisor has invited, and their account's id.
pub fn invited(name: Str, role: Role = :operator) -> (TestClient, Text) {
  (admin, since, login) = (signed_in("admin"), checkpoint(), name.lower_ascii())
  admin.send(Server.people.invite(name, "{login}@example.com", role))
  anonymous().send(Server.reset.set_password(mailed_code(name, since), "a-password"))
  (signed_in(login), id_of(admin, login))
}

fn id_of(staff: TestClient, name: Str) -> Text {
  everyone = staff.send(Server.people.list())
  copy (everyone.first_where(it => it.email == "{name}@example.com") else panic("not listed")).id
}

test "a supervisor invites another, demotes them, and disables them" with scenarios, test_tabs {
  play(() => {
    (office, since) = (signed_in("admin").open_tab("/account"), checkpoint())
    office.click("Your menu")
    office.click("People")
    office.click("Invite someone")
    office.type("Their name", "ann")
    office.type("Their email", "ann@example.com")
    office.type("Their role", "Supervisor")
    office.click("Invite")
    anonymous().send(Server.reset.set_password(mailed_code("ann", since), "a-password"))

    ann = signed_in("ann")
    expect ann.send(Server.people.list()).size == 2
    office.click("Change ann@example.com")
    office.click("Make operator")
    expect ann.send(Server.people.list()) fails e and e.kind is :forbidden
    office.click("Change ann@example.com")
    office.click("Disable")
    expect ann.send(Server.people.list()) fails e and e.kind is :signed_out
  })
}

test "an operator can't invite, promote, rename or disable anyone" with scenarios {
  play(() => {
    ((ann, _), _) = (invited("ann"), invited("bo", :viewer))
    inviting = Server.people.invite("cy", "cy@example.com", :viewer)
    expect ann.send(inviting) fails e and e.kind is :forbidden
    for person in signed_in("admin").send(Server.people.list()) {
      expect ann.send(Server.people.set_role(person.id, :supervisor)) fails e
        and e.kind is :forbidden
      expect ann.send(Server.people.rename(person.id, Edit.of(person.name, "bo"))) fails e
        and e.kind is :forbidden
      expect ann.send(Server.people.set_disabled(person.id, true)) fails e and e.kind is :forbidden
    }
  })
}

test "a supervisor can disable another, even the first, but not themselves" with scenarios {
  play(() => {
    ((ann, ann_id), first) = (invited("ann", :supervisor), signed_in("admin"))
    ann.send(Server.people.set_disabled(id_of(ann, "admin"), true))
    expect first.send(Server.people.list()) fails e and e.kind is :signed_out
    expect ann.send(Server.people.set_disabled(ann_id, true)) fails e and e.kind is :forbidden
  })
}

test "the first supervisor gives their name, and can't demote themselves"
    with scenarios, test_tabs {
  play(() => {
    _ = invited("ann")
    office = signed_in("admin").open_tab("/people")
    office.click("Change admin@example.com")
    expect office.texts(css("[role=menuitem]")) == ["Rename"]
    office.click("Rename")
    office.type("New name", "Sue Okafor")
    office.click("Save")
    expect table_rows(office)
      == ["ann ann@example.com Operator Active", "Sue Okafor admin@example.com Supervisor Active"]
  })
}

test "an invitation that's disabled reads as that, can still be withdrawn, and can be enabled again"
    with scenarios, test_tabs {
  play(() => {
    sue = signed_in("admin")
    sue.send(Server.people.invite("Gil", "gil@example.com", :operator))
    tab = sue.open_tab("/people")
    (waiting, stopped) =
      ("Gil gil@example.com Operator Invited", "Gil gil@example.com Operator Disabled")
    expect table_rows(tab)[0] == waiting
    expect tab.texts(css(".status.warning, .status.success")) == ["Invited", "Active"]

    tab.click("Change gil@example.com")
    tab.click("Disable")
    expect search(tab, "invited").all(row => not row.contains("Gil"))
    expect search(tab, "disabled") == [stopped]
      and tab.count(css(".status:is(.warning, .success)")) == 0

    expect search(tab, "gil") == [stopped]
    tab.click("Change gil@example.com")
    expect tab.is_visible("Withdraw the invitation")
    tab.click("Enable")
    expect table_rows(tab) == [waiting]
  })
}

// ## A supervisor's invitations

// Returns the code in their link.
fn invite_by(sender: TestClient, name: Str, role: Role) -> Text {
  since = checkpoint()
  sender.send(Server.people.invite(name, "{name}@example.com", role))
  mailed_code(name, since)
}

fn can_accept(code: Str) -> Bool {
  anonymous().post_call(Server.reset.set_password(code, "a-password")).status() < 300
}

fn names_listed(staff: TestClient) -> List<Text> {
  staff.send(Server.people.list()).map(person => Text(person.name)).sorted()
}

test "a supervisor who is disabled or demoted loses the invitations that they sent last"
    with scenarios {
  play(() => {
    (first, (sam, sam_id)) = (signed_in("admin"), invited("sam", :supervisor))
    role = each(Role.supervisor, Role.operator)
    expect can_accept(invite_by(sam, "joined", role))
    (own, _) = (invite_by(sam, "own", role), invite_by(sam, "shared", role))
    shared = invite_by(first, "shared", role)
    if each(true, false) {
      first.send(Server.people.set_disabled(sam_id, true))
      first.send(Server.people.set_disabled(sam_id, false))
    } else {
      first.send(Server.people.set_role(sam_id, :operator))
      first.send(Server.people.set_role(sam_id, :supervisor))
    }

    expect not can_accept(own)
    expect names_listed(first) == ["Supervisor", "joined", "sam", "shared"]
    expect can_accept(shared)
    for name in ["joined", "shared"] {
      expect signed_in(name).send(Server.account.me()).role == role
    }
  })
}

type Sender = admin | sam | sid
type Guest = gil | gus
data Sending { sender: Sender, guest: Guest, role: Role, is_accepted: Bool }
type Sendings = List<Sending> where 2 <= it.size <= 6

test "whoever invited whom, a link works just while its last sender is a supervisor" (
  sendings: Sendings,
  new_role: Role?,
) with scenarios {
  set_time_limit(120s)
  play(() => {
    (first, (_, sam_id)) = (signed_in("admin"), invited("sam", :supervisor))
    senders = [copy first, signed_in("sam"), invited("sid", :supervisor).0]
    var waiting = Map<Guest, (Sender, Text)>(), joined = Set<Guest>()
    for Sending { sender, guest, role, is_accepted } in sendings {
      if joined.has(guest) { continue }
      code = invite_by(senders[Int(sender)], guest.name, role)
      waiting[guest] = (sender, code)
      if is_accepted {
        expect can_accept(code)
        _ = (waiting.swap_remove(guest), joined.add(guest))
      }
    }

    own = invite_by(senders[1], "own", sendings[0].role)
    match new_role {
      some(role) => first.send(Server.people.set_role(sam_id, role))
      none => first.send(Server.people.set_disabled(sam_id, true))
    }

    expect can_accept(own) == (new_role == :supervisor)
    listed = names_listed(first)
    for guest in joined { expect listed.has(guest.name) }
    for guest, (sender, code) in waiting {
      stands = sender != :sam or new_role == :supervisor
      expect listed.has(guest.name) == stands and can_accept(code) == stands
    }
  })
}

test "an invitation that races with its sender's removal doesn't outlive them" with scenarios {
  play(() => {
    (first, (sam, sam_id)) = (signed_in("admin"), invited("sam", :supervisor))
    racing = [
      sam.new_call(Server.people.invite("own", "own@example.com", :supervisor)),
      if each(true, false) {
        first.new_call(Server.people.set_disabled(sam_id, true))
      } else {
        first.new_call(Server.people.set_role(sam_id, :viewer))
      },
    ]

    simulate(only: [], () => {
      expect tasks.map_index(2, i => racing[i].send())[1].status() < 300
      expect names_listed(first) == ["Supervisor", "sam"]
    })
  })
}

test "an invitation that was disabled goes too, and its address can be invited afresh"
    with scenarios {
  play(() => {
    (first, (sam, sam_id)) = (signed_in("admin"), invited("sam", :supervisor))
    _ = invite_by(sam, "own", :supervisor)
    sam.send(Server.people.set_disabled(id_of(sam, "own"), true))
    first.send(Server.people.set_disabled(sam_id, true))
    expect names_listed(first) == ["Supervisor", "sam"]
    expect can_accept(invite_by(first, "own", :viewer))
  })
}

// What supervisors do to other people's accounts. They can demote or disable each other, but not
// themselves, so one is always left.
//
// Nothing here sets a password or an address, since whoever can do that can sign in as anyone, and
// read what's private to them. People choose their own passwords, by a link that's mailed to them.
import calls { Edit }
import fields
import json { Json }
import server/backend { After, Staff, Tx }
import server/members
import server/password_reset
import ./account
import ./account { UserName }
import ./account_mail
import ./roles
import ./roles { Role }
import ./state { database, State }

// If the role went to whoever joined first, a stranger could take over a new server. If no
// supervisor can sign in, a new ADMIN_EMAIL adds another, who can then disable the old ones.
pub fn add_first_supervisor() {
  members.add_admin_from_env_with(
    "ADMIN_EMAIL",
    "ADMIN_PASSWORD",
    database,
    Role.supervisor.rank,
    (draft, member) => { draft.state.names.insert(member.id, "Supervisor") },
  )
}

// The People screen's search goes by these names, so each has to be the word that's shown.
pub table Status | title: Str {
  active         | "Active"
  invited        | "Invited"
  disabled       | "Disabled"
}

pub Status is fields.Fields
pub Status is Json { casing = :pascal }

// An invitation can be withdrawn until it's accepted, even while it's disabled.
pub data Person {
  key id: Text,
  name: UserName,
  email: Text,
  role: Role,
  status: Status,
  may_change: Bool,
  may_withdraw: Bool,
}

pub Person is fields.Fields

export query list(staff: Staff) -> List<Person> {
  database.members().list().items.map(member => Person {
    id: member.id,
    name: database.state().names.get(member.id) else "Unnamed",
    email: member.name,
    role: roles.with_rank(member.role),
    status: if member.disabled { :disabled } else if member.invited { :invited } else { :active },
    may_change: member.id != staff.id,
    may_withdraw: member.invited,
  })
}

// Adds a member, and mails them a link. Until they've used it, inviting them again sends a new one.
// Checking the mail settings needs a port, which a transaction can't use. So this returns `After`,
// and Invitation's `save` is the transaction.
export mutation invite(_: Staff, name: UserName, email: Text, role: Role) -> After<Invitation, ()> {
  account_mail.check_can_send()
  After(Invitation { name, email, role })
}

data Invitation { name: UserName, email: Text, role: Role }

Invitation is backend.Change {
  fn save(self, staff: Staff, edit db: State, edit tx: Tx) {
    member = password_reset.invite(edit tx, @email, members.as_staff(staff), database)
    members.set_role(edit tx, member.id, @role.rank, members.as_staff(staff), database)
    db.names.put(member.id, @name)
    db.inviters.put(member.id, tx.user_id)
  }
}

// Removes someone who hasn't accepted, which ends their link and frees their address.
export mutation withdraw(staff: Staff, edit db: State, edit tx: Tx, id: Text) {
  withdraw_one(staff, edit db, edit tx, id)
}

fn withdraw_one(staff: Staff, edit db: State, edit tx: Tx, id: Str) {
  members.withdraw_invitation(edit tx, id, members.as_staff(staff), database)
  db.names.remove(id)
  db.inviters.remove(id)
}

// Otherwise a supervisor who is removed could come back by a link that they'd sent to themselves.
fn withdraw_all_from(staff: Staff, edit db: State, edit tx: Tx, inviter_id: Str) {
  for (id, inviter) in db.inviters.all().to_list() {
    if inviter == inviter_id and tx.members.get(id)?.invited == true {
      withdraw_one(staff, edit db, edit tx, id)
    }
  }
}

// Only a supervisor renames anyone, so that an operator can't make their log read as another's.
export mutation rename(_: Staff, edit db: State, id: Text, name: Edit<UserName>) -> UserName {
  new_name = name.over(db.names.get(id) else fail calls.not_found("That person has been removed."))
  db.names.put(id, new_name)
  new_name
}

export mutation set_role(staff: Staff, edit db: State, edit tx: Tx, id: Text, role: Role) {
  members.set_role(edit tx, id, role.rank, members.as_staff(staff), database)
  if role != :supervisor { withdraw_all_from(staff, edit db, edit tx, id) }
}

// For someone who has left. They're signed out and can't sign in, and their rows stay.
export mutation set_disabled(
  staff: Staff,
  edit db: State,
  edit tx: Tx,
  id: Text,
  is_disabled: Bool,
) {
  if is_disabled {
    members.disable(edit tx, id, members.as_staff(staff), database)
    withdraw_all_from(staff, edit db, edit tx, id)
  } else {
    members.enable(edit tx, id, members.as_staff(staff), database)
  }
}

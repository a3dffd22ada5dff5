// The supervisors' list of accounts. For anyone else the query is refused, and they get the error
// page.
import editing { Draft }
import icons { Icon }
import extra/data_table { DataTable }
import widgets/dialog { AlertDialog }
import widgets/menus { Menu, MenuItem }
import widgets/toasts
import ../../src/people { Person, Status }
import ../../src/roles { Role }
import ./layout { Field, Shell, TwoLines }

view PeopleScreen() at "/people" in Shell {
  live everyone = await Server.people.list()
  live columns = [
    data_table.column("name", "Name", also_shows: ["email"]),
    data_table.column("role", "Role"),
    data_table.column("status", "Status", sortable: false),
    data_table.actions_column("Change"),
  ]
  live table = data_table.table(@everyone, person => person.id, @columns, default_sort: "name")
  var is_inviting = false
  var renaming: Text? = none

  <title>"People"</title>
  <header>
    <hgroup>
      <h1>"People"</h1>
      <p>
        "Operators log checks, supervisors also record and end workarounds, and viewers only read."
      </p>
    </hgroup>
    <button class="primary" on.click={@is_inviting = true}>
      <Icon name={icons.plus}/>"Invite someone"
    </button>
  </header>
  <DataTable table={@table} label="People">
    view cell(person, field) {
      match field {
        "name" => <TwoLines second={person.email}>{person.name}</TwoLines>
        "role" => "{person.role.title}"
        "status" => <StatusMark status={person.status}/>
        else => <PersonMenu person={person} on.rename={@renaming = person.id}/>
      }
    }
  </DataTable>
  if @is_inviting { <InviteDialog on.close={@is_inviting = false}/> }
  if @everyone.first_where(person => person.id == @renaming) is some(person) {
    <RenameDialog person={person} on.close={@renaming = none}/>
  }
}

view StatusMark(status: Status) {
  <span class="status" class.warning={status is :invited} class.success={status is :active}>
    {status.title}
  </span>
}

view PersonMenu(person: Person, on.rename) {
  is_disabled = person.status is :disabled

  <Menu class="ghost icon" aria-label="Change {person.email}">
    view label() { <Icon name={icons.ellipsis}/> }
    <MenuItem on.click={on.rename()}>"Rename"</MenuItem>
    if person.may_change {
      for role in Role.all if role != person.role {
        <MenuItem on.click={await Server.people.set_role(person.id, role)}>
          "Make {role.name}"
        </MenuItem>
      }
      <MenuItem on.click={await Server.people.set_disabled(person.id, not is_disabled)}>
        if is_disabled { "Enable" } else { "Disable" }
      </MenuItem>
      if person.may_withdraw {
        <MenuItem on.click={await Server.people.withdraw(person.id)}>
          "Withdraw the invitation"
        </MenuItem>
      }
    }
  </Menu>
}

view InviteDialog(on.close) {
  <AlertDialog class="entry" role="dialog" aria-label="Invitation" on.close={on.close()}>
    <form
      on.submit={
        await Server.people.invite(form)
        toasts.show("They've been emailed a link to choose a password.", kind: :success)
        await on.close()
      }
    >
      <h2>"Invite someone"</h2>
      <Field label="Their name" name="name" required autocomplete="off"/>
      <Field label="Their email" name="email" type="email" required autocomplete="off"/>
      <label>
        "Their role"
        <select name="role" value="operator">
          for role in Role.all { <option value={role}>{role.title}</option> }
        </select>
      </label>
      <p class="muted">"A supervisor can demote or disable any other, including you."</p>
      <footer>
        <button type="button" on.click={on.close()}>"Cancel"</button>
        <button class="primary">"Invite"</button>
      </footer>
    </form>
  </AlertDialog>
}

view RenameDialog(person: Person, on.close) {
  var draft = Draft.of(person.name)

  <AlertDialog class="entry" role="dialog" aria-label="Rename" on.close={on.close()}>
    <form
      edits={edit @draft}
      key={person.id}
      on.submit={
        await Server.people.rename(person.id, form)
        await on.close()
      }
    >
      <hgroup>
        <h2>"Rename {person.email}"</h2>
        <p>"The new name is shown on everything that they've logged."</p>
      </hgroup>
      <Field label="New name" value={edit @draft} autofocus/>
      <footer>
        <button type="button" on.click={on.close()}>"Cancel"</button>
        <button class="primary">"Save"</button>
      </footer>
    </form>
  </AlertDialog>
}

// The admins' list of accounts. For anyone else the query is refused, and they get the error page.
import fields
import icons { Icon }
import extra/data_table
import widgets/dialog
import widgets/menus
import ../../src/people { Person }
import ../../src/roles { Role }
import ./layout { DialogButtons, Field, Shell }

data PersonRow { id: Text, name: Text, email: Text, role: Text, status: Text }

PersonRow is fields.Fields

fn row_for(person: Person) -> PersonRow {
  status = if person.is_disabled {
    "disabled"
  } else if person.is_invited {
    "invited"
  } else {
    "active"
  }

  PersonRow {
    id: person.id,
    name: person.name,
    email: person.email,
    role: person.role.name,
    status,
  }
}

view PeopleScreen() at "/people" in Shell {
  live everyone = await Server.people.list()
  live columns = [
    data_table.column("name", "Name"),
    data_table.column("email", "Email"),
    data_table.column("role", "Role", filter: true),
    data_table.column("status", "Status", filter: true),
    data_table.actions_column("Actions"),
  ]
  live table =
    data_table.table(@everyone.map(row_for), row => row.id, @columns, default_sort: "name")
  var is_inviting = false

  <title>"People"</title>
  <header>
    <hgroup>
      <h1>"People"</h1><p>"Invite teachers here. They invite parents from their own classes."</p>
    </hgroup>
    <button class="primary" on.click={@is_inviting = true}>"Invite someone"</button>
  </header>
  <data_table.DataTable table={@table} label="Accounts">
    view cell(row, field) {
      match field {
        "name" | "email" | "role" | "status" => "{@table.cell_text(row, field)}"
        else => {
          person = @everyone.first_where(it => it.id == row.id) else return
          if person.may_change { <PersonMenu person={person}/> }
        }
      }
    }
  </data_table.DataTable>
  if @is_inviting { <InviteDialog on.close={@is_inviting = false}/> }
}

view PersonMenu(person: Person) {
  <menus.Menu class="ghost icon small" aria-label="Change {person.email}">
    view label() { <Icon name={icons.ellipsis}/> }
    for role in Role.all.filter(it => it != person.role) key role {
      <menus.MenuItem on.click={Server.people.set_role(person.id, role)}>
        "Make {role.name}"
      </menus.MenuItem>
    }
    <menus.MenuItem on.click={Server.people.set_disabled(person.id, not person.is_disabled)}>
      if person.is_disabled { "Enable" } else { "Disable" }
    </menus.MenuItem>
    if person.is_invited {
      <menus.MenuItem on.click={Server.people.withdraw(person.id)}>
        "Withdraw invitation"
      </menus.MenuItem>
    }
  </menus.Menu>
}

view InviteDialog(on.close) {
  <dialog.Dialog aria-label="Invitation" on.close={on.close()}>
    <form
      on.submit={
        await Server.people.invite(form)
        on.close()
      }
    >
      <h2>"Send an invitation"</h2>
      <Field label="Their name" name="name" required autofocus autocomplete="off"/>
      <Field label="Their email" name="email" type="email" required autocomplete="off"/>
      <label>
        "Their role"
        <select name="role" value="teacher">
          for role in Role.all key role { <option value={role}>{role.name}</option> }
        </select>
      </label>
      <small class="muted">
        "An admin sees every class, and can demote or disable any other admin, including you."
      </small>
      <DialogButtons accept="Invite" on.cancel={on.close()}/>
    </form>
  </dialog.Dialog>
}

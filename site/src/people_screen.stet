// The list of accounts. For an interviewer the query is refused, and they get the error page.
import fields
import icons { Icon }
import extra/data_table
import widgets/dialog
import widgets/menus
import widgets/toasts
import ../../share/roles { Role }
import ../../src/account
import ../../src/people { Person }
import ./handover_list { HandoverList }
import ./layout { Field, Shell }
import ./parts { NameTag }

data Row { id: Text, name: Text, email: Text, role: Text, status: Text }
Row is fields.Fields

fn Row.new(person: Person) -> Row {
  status = if person.is_disabled {
    "Disabled"
  } else if person.is_invited {
    "Invited"
  } else {
    "Active"
  }

  Row { id: person.id, name: person.name, email: person.email, role: person.role.label, status }
}

view PeopleScreen() at "/people" in Shell {
  live everyone = await Server.people.list()
  live me = await Server.account.me()
  live is_admin = @me.role is :admin
  var is_inviting = false

  <title>"People"</title>
  <header>
    <hgroup>
      <h1>"People"</h1><p>"Each sees only the jobs that they manage or interview for."</p>
    </hgroup>
    <button class="primary" on.click={@is_inviting = true}>
      <Icon name={icons.user_plus}/>"Invite a colleague"
    </button>
  </header>
  <PeopleTable everyone={@everyone} is_admin={@is_admin}/>
  if @is_admin { <HandoverList everyone={@everyone}/> }
  if @is_inviting {
    <InviteDialog is_admin={@is_admin} on.close={@is_inviting = false}/>
  }
}

view PeopleTable(everyone: List<Person>, is_admin: Bool) {
  live rows = everyone.map(person => Row(person))
  live columns = [
    data_table.column("name", "Name"),
    data_table.column("email", "Email"),
    data_table.column("role", "Role", filter: true),
    data_table.column("status", "Status", filter: true),
    data_table.actions_column("Actions"),
  ]
  live table = data_table.table(@rows, row => row.id, @columns, default_sort: "name")

  <data_table.DataTable table={@table} label="Accounts">
    view cell(row, field) {
      match field {
        "name" => <NameTag name={row.name}/>
        "actions" => if everyone.first_where(it => it.id == row.id) is some(person) {
          <PersonMenu person={person} is_admin={is_admin}/>
        }
        else => "{@table.cell_text(row, field)}"
      }
    }
  </data_table.DataTable>
}

view PersonMenu(person: Person, is_admin: Bool) {
  if not person.may_change or not (is_admin or person.is_invited) { return }
  <menus.Menu aria-label="Change {person.email}" class="ghost icon small">
    view label() { <Icon name={icons.ellipsis}/> }
    if is_admin {
      for role in Role.all.filter(it => it != person.role) key role {
        <menus.MenuItem on.click={Server.people.set_role(person.id, role)}>
          "Make {role.label.lower_ascii()}"
        </menus.MenuItem>
      }
      <menus.MenuItem on.click={Server.people.set_disabled(person.id, not person.is_disabled)}>
        if person.is_disabled { "Enable" } else { "Disable" }
      </menus.MenuItem>
    }
    if person.is_invited {
      <menus.MenuItem on.click={Server.people.withdraw(person.id)}>
        "Withdraw the invitation"
      </menus.MenuItem>
    }
  </menus.Menu>
}

view InviteDialog(is_admin: Bool, on.close) {
  <dialog.Dialog aria-label="Invitation" on.close={on.close()}>
    <form
      on.submit={
        await Server.people.invite(form)
        toasts.show("They'll get a link by email.", kind: :success)
        on.close()
      }
    >
      <h2>"Invite a colleague"</h2>
      <Field label="Their name" name="name" required autocomplete="off"/>
      <Field label="Their email" name="email" type="email" required autocomplete="off"/>
      <label>
        "Their role"
        <select name="role">
          for role in Role.all.filter(it => is_admin or it is :interviewer) key role {
            <option value={role}>{role.label}</option>
          }
        </select>
      </label>
      if is_admin {
        <small class="muted">
          "An admin can demote or disable any other admin, including you."
        </small>
      }
      <footer>
        <button class="primary">"Invite"</button>
        <button type="button" on.click={on.close()}>"Cancel"</button>
      </footer>
    </form>
  </dialog.Dialog>
}

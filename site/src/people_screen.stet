// The officers' list of accounts. For anyone else the query is refused, and they get the error
// page.
import calls { Seen }
import fields
import icons { Icon }
import extra/data_table
import widgets/dialog
import widgets/menus
import widgets/toasts
import ../../share/stale { is_stale }
import ../../src/account
import ../../src/people { Person }
import ../../src/roles { Role }
import ../../src/rows { UserName }
import ./layout { Field, Shell }

data Row { id: Text, name: Text, email: Text, role: Text, status: Text }

Row is fields.Fields

fn Row.new(person: Person) -> Row {
  status = if person.is_disabled {
    "Disabled"
  } else if person.is_invited {
    "Invited"
  } else {
    "Active"
  }

  Row { id: person.id, name: person.name, email: person.email, role: person.role.title, status }
}

view PeopleScreen() at "/people" in Shell {
  live everyone = await Server.people.list()
  live me = await Server.account.me()
  live is_admin = @me.role is :admin
  var is_inviting = false

  live columns = [
    data_table.column("name", "Name"),
    data_table.column("email", "Email"),
    data_table.column("role", "Role", filter: true),
    data_table.column("status", "Status", filter: true),
    data_table.actions_column("Changes"),
  ]
  live rows = @everyone.map(person => Row(person))
  live table = data_table.table(@rows, row => row.id, @columns, default_sort: "name")

  <title>"People"</title>
  <header>
    <hgroup>
      <h1>"People"</h1><p>"Field workers record groups. Monitoring officers also plan help."</p>
    </hgroup>
    <button class="primary" on.click={@is_inviting = true}>
      <Icon name={icons.plus}/>"Invite someone"
    </button>
  </header>
  <data_table.DataTable table={@table} label="People">
    view cell(row, field) {
      if field != "actions" {
        "{@table.cell_text(row, field)}"
      } else if @everyone.first_where(it => it.id == row.id and it.may_change) is some(person) {
        <PersonMenu person={person} is_admin={@is_admin}/>
      }
    }
  </data_table.DataTable>
  if @is_inviting {
    <InviteDialog everyone={@everyone} is_admin={@is_admin} on.close={@is_inviting = false}/>
  }
}

view PersonMenu(person: Person, is_admin: Bool) {
  <menus.Menu class="ghost icon" aria-label="Change {person.email}">
    view label() { <Icon name={icons.ellipsis}/> }
    <Decisions person={person} is_admin={is_admin}/>
  </menus.Menu>
}

// This is only drawn while the menu is open, so `seen` is the person as they were when it opened.
view Decisions(person: Person, is_admin: Bool) {
  // allow(unchecked-edit): A var keeps its first value, so no refresh changes this.
  var seen = Seen.of(person)

  for role in Role.all.filter(it => is_admin and it != person.role) key role {
    <menus.MenuItem on.click={Server.people.set_role(@seen, role)}>
      "Make {role.title.lower_ascii()}"
    </menus.MenuItem>
  }
  <menus.MenuItem on.click={Server.people.set_disabled(@seen, not person.is_disabled)}>
    if person.is_disabled { "Enable" } else { "Disable" }
  </menus.MenuItem>
  if person.is_invited {
    <menus.MenuItem on.click={Server.people.withdraw(@seen)}>"Withdraw invitation"</menus.MenuItem>
  }
}

view InviteDialog(everyone: List<Person>, is_admin: Bool, on.close) {
  // The list as it was when this opened, or when its sender was last told of a change.
  var last_seen = everyone

  fn invite(name: UserName, email: Text, role: Role) {
    seen = @last_seen.first_where(person => person.email.equals_no_case_ascii(email.trim()))
    _ = await Server.people.invite(name, email, role, seen: seen) catch refusal {
      if is_stale(refusal) { @last_seen = await Server.people.list() }
      fail refusal
    }

    toasts.show("They'll get an email with a link to choose a password.", kind: :success)
    await on.close()
  }

  <dialog.Dialog aria-label="Invitation" on.close={on.close()}>
    <h2>"Invitation"</h2>
    <form on.submit={await invite(form)}>
      <Field label="Their name" name="name" required autofocus autocomplete="off"/>
      <Field label="Their email" name="email" type="email" required autocomplete="off"/>
      <label>
        "Their role"
        <select name="role">
          for role in Role.all.filter(it => is_admin or it is :field_worker) key role {
            <option value={role}>{role.title}</option>
          }
        </select>
      </label>
      if is_admin {
        <p class="muted">"An admin can demote or disable any other admin, including you."</p>
      }
      <footer>
        <button type="button" on.click={on.close()}>"Cancel"</button>
        <button class="primary">"Invite"</button>
      </footer>
    </form>
  </dialog.Dialog>
}

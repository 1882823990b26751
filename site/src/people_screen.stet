// The admin's list of accounts. For anyone else the query is refused, and they get the error page.
import fields
import icons { Icon }
import extra/data_table
import widgets/menus
import ../../src/people { Person }
import ../../src/roles { Role }
import ./layout { Field, Layout }

data Account { name: Text, email: Text, role: Role, status: Text, person: Person }

Account is fields.Fields

fn Account.new(person: Person) -> Account {
  status = if person.is_disabled {
    "Disabled"
  } else if person.is_invited {
    "Invited"
  } else {
    "Active"
  }

  Account { name: person.name, email: person.email, role: person.role, status, person }
}

view PeopleScreen() at "/people" in Layout {
  live everyone = await Server.people.list()
  live columns = [
    data_table.column("name", "Name"),
    data_table.column("email", "Email"),
    data_table.column("role", "Role", filter: true),
    data_table.column("status", "Status"),
    data_table.actions_column("Change"),
  ]
  live accounts = @everyone.map(person => Account(person))
  live table = data_table.table(@accounts, row => row.person.id, @columns, default_sort: "name")

  <title>"People"</title>
  <main class="flow">
    <hgroup>
      <h1>"People"</h1>
      <p>"Designers edit drafts, producers release them, and players see only what's released."</p>
    </hgroup>
    <data_table.DataTable table={@table} label="People">
      view cell(row, field) {
        if field != "actions" {
          {@table.cell_text(row, field)}
        } else if row.person.may_change {
          <PersonMenu person={row.person}/>
        }
      }
    </data_table.DataTable>
    <section><h2>"Invite someone"</h2><InviteForm/></section>
  </main>
}

view PersonMenu(person: Person) {
  <menus.Menu aria-label="Change {person.email}" class="ghost icon small">
    view label() { <Icon name={icons.ellipsis}/> }
    for role in Role.all if role != person.role {
      <menus.MenuItem on.click={await Server.people.set_role(person.id, role)}>
        "Make {role.name}"
      </menus.MenuItem>
    }
    <menus.MenuItem on.click={await Server.people.set_disabled(person.id, not person.is_disabled)}>
      if person.is_disabled { "Enable" } else { "Disable" }
    </menus.MenuItem>
    if person.is_invited {
      <menus.MenuItem on.click={await Server.people.withdraw(person.id)}>
        "Withdraw the invitation"
      </menus.MenuItem>
    }
  </menus.Menu>
}

view InviteForm() {
  <form
    class="card"
    on.submit={
      await Server.people.invite(form)
      form.reset()
    }
  >
    <Field label="Their name" name="name" required autocomplete="off"/>
    <Field label="Their email" name="email" type="email" required autocomplete="off"/>
    <label>
      "Their role"
      <select name="role" value="designer">
        for role in Role.all { <option value={role}>{role.name}</option> }
      </select>
    </label>
    <small class="muted">
      "An admin can do everything, and can demote or disable any other admin."
    </small>
    <footer><button class="primary">"Invite"</button></footer>
  </form>
}

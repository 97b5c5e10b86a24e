// The list of accounts. For anyone but a supervisor the query is refused, and they get the error
// page.
import fields
import icons { Icon }
import extra/data_table { DataTable }
import widgets/dialog
import widgets/menus
import widgets/toasts
import ../../src/account
import ../../src/people { Person }
import ../../src/roles { Role }
import ./frames { Field, Shell }
import ./history_views { Notices }

data Row { id: Text, name: Text, email: Text, role: Role, status: Text }

Row is fields.Fields

fn row_of(person: Person) -> Row {
  status = if person.is_disabled {
    "Disabled"
  } else if person.is_invited {
    "Invited"
  } else {
    "Active"
  }

  Row { id: person.id, name: person.name, email: person.email, role: person.role, status }
}

view PeopleScreen() at "/people" in Shell {
  live everyone = await Server.people.list()
  live me = await Server.account.me()
  live roles = Role.all.filter(role => @me.is_admin or role is :collector | :relief)
  live columns = [
    data_table.column("name", "Name"),
    data_table.column("email", "Email"),
    data_table.column("role", "Role", filter: true),
    data_table.column("status", "Status"),
    data_table.actions_column("Change"),
  ]
  live table =
    data_table.table(@everyone.map(row_of), row => row.id, @columns, default_sort: "name")

  <title>"People"</title>
  <main class="flow">
    <h1>"People"</h1>
    <Notices/>
    <InviteForm roles={@roles}/>
    <DataTable table={@table} label="People">
      view cell(row, field) {
        if field != "actions" {
          {@table.cell_text(row, field)}
        } else if @everyone.first_where(it => it.id == row.id and it.may_change) is some(person) {
          <PersonMenu person={person} roles={@roles}/>
        }
      }
    </DataTable>
    if @me.is_admin {
      <p class="muted">"An admin can demote or disable any other admin, including you."</p>
    }
  </main>
}

view InviteForm(roles: [Role]) {
  <form
    class="card invite"
    aria-label="Invite someone"
    on.submit={
      kept = await Server.people.invite(form)
      form.reset()
      report_invited(kept)
    }
  >
    <Field label="Their name" name="name" required autocomplete="off"/>
    <Field label="Their email" name="email" type="email" required autocomplete="off"/>
    <label>
      "Their role"
      <select name="role">
        for role in roles key role { <option value={role}>{role.name}</option> }
      </select>
    </label>
    <button class="primary">"Invite"</button>
  </form>
}

// Someone who had already been invited has `kept` their role, which may not be the one in the form.
fn report_invited(kept: Role?) {
  role = kept else return toasts.show(
    "They'll get an email with a link to choose a password.",
    kind: :success,
  )

  still = "{if role is :admin { "an" } else { "a" }} {role.name}"
  toasts.show("They'll get an email with a new link, and are still {still}.", duration: 20s)
}

const consequence = "They lose their lanes, their hours and any breaks that haven't begun."

fn consequence_for_relief(count: Int) -> Text {
  if count == 0 { return "They have no breaks to come, and lose their hours." }
  promised = "They have {count.with_noun("break", "breaks")} to come, and lose their hours."
  "{promised} Each break goes to another relief, or is canceled if nobody can cover it."
}

view PersonMenu(person: Person, roles: [Role]) {
  action set_role(role: Role) {
    skip if running

    if await dialog.confirm(
      "Change {person.name}'s role to {role.name}?",
      detail: consequence,
      accept: "Change it",
    ) {
      await Server.people.set_role(person.id, role)
    }
  }

  action set_disabled(is_disabled: Bool) {
    skip if running

    if not is_disabled {
      await Server.people.set_disabled(person.id, false)
      return
    }

    count = await Server.people.breaks_to_come(person.id)
    if await dialog.confirm(
      "Disable {person.name}?",
      detail: if person.role is :relief { consequence_for_relief(count) } else { consequence },
      accept: "Disable them",
      is_destructive: true,
    ) {
      await Server.people.set_disabled(person.id, true)
      if count > 0 {
        toasts.show("Any breaks that had to be canceled are listed at the top of this page.")
      }
    }
  }

  <menus.Menu class="ghost icon small" aria-label="Change {person.email}">
    view label() { <Icon name={icons.ellipsis}/> }
    for role in roles if role != person.role key role {
      <menus.MenuItem on.click={set_role(role)}>"Make {role.name}"</menus.MenuItem>
    }
    <menus.MenuItem on.click={set_disabled(not person.is_disabled)}>
      if person.is_disabled { "Enable" } else { "Disable" }
    </menus.MenuItem>
    if person.is_invited {
      <menus.MenuItem on.click={Server.people.withdraw(person.id)}>
        "Withdraw the invitation"
      </menus.MenuItem>
    }
  </menus.Menu>
}

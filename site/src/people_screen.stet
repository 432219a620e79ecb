// The managers' list of accounts. For anyone else the query is refused, and they get the error
// page.
import icons { Icon }
import extra/data_table
import widgets/menus
import ../../src/people { Person }
import ../../src/roles { Role }
import ./layout { Field, Shell }

const working_roles: List<Role> = [:producer, :presenter, :manager]

view PeopleScreen() at "/people" in Shell {
  live everyone = await Server.people.list()
  live columns = [
    data_table.column("name", "Name"),
    data_table.column("email", "Email"),
    data_table.column("role", "Role"),
    data_table.actions_column("Actions"),
  ]
  live table = data_table.table(@everyone, person => person.id, @columns, default_sort: "role,name")

  <title>"People"</title>
  <hgroup>
    <h1>"People"</h1>
    <p>
      "Producers add items, presenters also schedule and run hours, and managers give out roles."
    </p>
  </hgroup>
  <data_table.DataTable table={@table} label="People">
    view cell(person, field) {
      match field {
        "role" => <Standing person={person}/>
        "actions" => if person.may_change { <PersonMenu person={person}/> }
        else => "{@table.cell_text(person, field)}"
      }
    }
  </data_table.DataTable>
  <InviteForm/>
}

view Standing(person: Person) {
  <span class="row">
    <span class="badge" class.warning={person.role is :waiting}>{person.role.name}</span>
    if person.is_invited { <span class="muted">"invited"</span> }
    if person.is_disabled {
      <span class="muted">"disabled"</span>
    } else if person.role is :waiting {
      <button
        class="small"
        aria-label="Let {person.email} in"
        on.click={await Server.people.set_role(person.id, :producer)}
      >
        "Let in"
      </button>
    }
  </span>
}

view PersonMenu(person: Person) {
  <menus.Menu class="ghost icon small" aria-label="Change {person.email}">
    view label() { <Icon name={icons.ellipsis}/> }
    for role in working_roles if role != person.role {
      <menus.MenuItem on.click={await Server.people.set_role(person.id, role)}>
        "Make {role.name}"
      </menus.MenuItem>
    }
    <menus.MenuItem on.click={await Server.people.set_disabled(person.id, not person.is_disabled)}>
      if person.is_disabled { "Enable" } else { "Disable" }
    </menus.MenuItem>
    if person.is_invited {
      <menus.MenuItem on.click={await Server.people.withdraw(person.id)}>
        "Withdraw the invitation"
      </menus.MenuItem>
    }
  </menus.Menu>
}

view InviteForm() {
  <form
    class="card settings"
    on.submit={
      await Server.people.invite(form)
      form.reset()
    }
  >
    <h2>"Invite someone"</h2>
    <Field label="Their name" name="name" required autocomplete="off"/>
    <Field label="Their email" name="email" type="email" required autocomplete="off"/>
    <label>
      "Their role"
      <select name="role">
        for role in working_roles { <option value={role}>{role.name}</option> }
      </select>
    </label>
    <p class="muted">"A manager can demote or disable any other manager, including you."</p>
    <footer><button class="primary">"Invite"</button></footer>
  </form>
}

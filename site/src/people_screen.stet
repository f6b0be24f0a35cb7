// The triagers' list of accounts. Anyone else's query is refused, and they get the error page.
import icons { Icon }
import extra/data_table
import widgets/menus
import widgets/toasts
import ../../share/joining { only_admins_invite }
import ../../src/account
import ../../src/people { Person }
import ../../src/roles { Role }
import ./layout { Field, Shell }

view PeopleScreen() at "/people" in Shell {
  live everyone = await Server.people.list()
  live me = await Server.account.me()
  live columns = [
    data_table.column("name", "Name"),
    data_table.column("email", "Email"),
    data_table.column("role", "Role"),
    data_table.actions_column("Change"),
  ]
  live table = data_table.table(@everyone, person => person.id, @columns, default_sort: "name")

  <title>"The team"</title>
  <hgroup>
    <h1>"The team"</h1>
    <p>
      "Members report bugs and add sightings, triagers keep the list, and admins set its limits."
    </p>
  </hgroup>
  <div class="columns">
    <div class="wide stack">
      <data_table.Table table={@table} label="The team">
        view cell(person, field) {
          match field {
            "role" => <RoleCell person={person}/>
            "actions" => if person.may_change {
              <PersonMenu person={person} is_admin={@me.is_admin}/>
            }
            else => "{@table.cell_text(person, field)}"
          }
        }
      </data_table.Table>
      <data_table.Footer table={@table}/>
    </div>
    if @me.is_admin { <InviteForm/> } else { <p class="card muted">{only_admins_invite}</p> }
  </div>
}

view RoleCell(person: Person) {
  <span class="row">
    <span class="badge" class.primary={person.role is not :member}>{person.role.name}</span>
    if person.is_invited { <span class="badge warning">"invited"</span> }
    if person.is_disabled { <span class="badge danger">"disabled"</span> }
  </span>
}

view PersonMenu(person: Person, is_admin: Bool) {
  <menus.Menu class="ghost icon small" aria-label="Change {person.email}">
    view label() { <Icon name={icons.ellipsis}/> }
    for role in Role.all.filter(it => is_admin and it != person.role) key role {
      <menus.MenuItem on.click={await Server.people.set_role(person.id, role)}>
        "Make {role.name}"
      </menus.MenuItem>
    }
    <menus.MenuItem on.click={await Server.people.set_disabled(person.id, not person.is_disabled)}>
      if person.is_disabled { "Enable" } else { "Disable" }
    </menus.MenuItem>
    if person.is_invited {
      <menus.MenuItem on.click={await Server.people.withdraw(person.id)}>
        "Withdraw the invitation"
      </menus.MenuItem>
    }
  </menus.Menu>
}

view InviteForm() {
  <form
    class="card"
    on.submit={
      await Server.people.invite(form)
      form.reset()
      toasts.show("Their invitation is on its way.", kind: :success)
    }
  >
    <h2>"Invite someone"</h2>
    <Field label="Their name" name="name" required autocomplete="off"/>
    <Field label="Their email" name="email" type="email" required autocomplete="off"/>
    <label>
      "Their role"
      <select name="role">
        for role in Role.all {
          <option value={role}>{role.name}</option>
        }
      </select>
    </label>
    <p class="muted">"An admin can demote or disable any other admin, including you."</p>
    <footer><button class="primary">"Invite"</button></footer>
  </form>
}

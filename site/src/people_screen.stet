// The organizers' list of accounts. For anyone else the query is refused.
import icons { Icon }
import extra/data_table { column }
import widgets/menus
import widgets/toasts
import ../../src/people { Person }
import ../../src/players
import ../../src/roles { Role }
import ./layout { Field, Shell }
import ./parts { PlayerLink }

view PeopleScreen() at "/people" in Shell {
  live everyone = await Server.people.list()
  live me = await Server.players.me()
  live columns = [
    column("name", "Name"), column("email", "Email"), column("role", "Role"),
    data_table.actions_column("Change"),
  ]
  live table = data_table.table(@everyone, person => person.id, @columns, default_sort: "name")

  <title>"People"</title>
  <main class="flow">
    <header>
      <hgroup>
        <h1>"People"</h1>
        <p>
          "Disable someone who has left. They drop out of the rankings, and their games still count."
        </p>
      </hgroup>
      <div class="search"><data_table.Search table={@table}/></div>
    </header>
    <data_table.Table table={@table} label="Accounts">
      view cell(person, field) {
        match field {
          "name" => <PlayerLink id={person.id} name={person.name}/>
          "email" => "{person.email}"
          "role" => <RoleBadges person={person}/>
          else => if person.may_change { <PersonMenu person={person} is_admin={@me.is_admin}/> }
        }
      }
    </data_table.Table>
    if @table.page_count > 1 { <data_table.Footer table={@table}/> }
    <section><h2>"Invite someone"</h2><InviteForm is_admin={@me.is_admin}/></section>
  </main>
}

view RoleBadges(person: Person) {
  <span class="badges">
    <span class="badge" class.primary={person.role is not :player}>{person.role.name}</span>
    if person.is_invited { <span class="badge warning">"invited"</span> }
    if person.is_disabled { <span class="badge danger">"disabled"</span> }
  </span>
}

view PersonMenu(person: Person, is_admin: Bool) {
  <menus.Menu class="ghost icon" aria-label="Change {person.email}">
    view label() { <Icon name={icons.ellipsis}/> }
    for role in Role.all.filter(it => is_admin and it != person.role) key role {
      <menus.MenuItem on.click={Server.people.set_role(person.id, role)}>
        "Make {role.name}"
      </menus.MenuItem>
    }
    <menus.MenuItem on.click={Server.people.set_disabled(person.id, not person.is_disabled)}>
      if person.is_disabled { "Enable" } else { "Disable" }
    </menus.MenuItem>
    if person.is_invited {
      <menus.MenuItem on.click={Server.people.withdraw(person.id)}>
        "Withdraw invitation"
      </menus.MenuItem>
    }
  </menus.Menu>
}

view InviteForm(is_admin: Bool) {
  <form
    class="card"
    on.submit={
      await Server.people.invite(form)
      form.reset()
      toasts.show("The invitation is on its way.", kind: :success)
    }
  >
    <Field label="Their name" name="name" required autocomplete="off"/>
    <Field label="Their email" name="email" type="email" required autocomplete="off"/>
    <label>
      "Their role"
      <select name="role">
        for role in Role.all.filter(it => is_admin or it is :player) key role {
          <option value={role}>{role.name}</option>
        }
      </select>
    </label>
    if is_admin {
      <p class="muted">"An admin can demote or disable any other admin, including you."</p>
    }
    <button class="primary">"Invite"</button>
  </form>
}

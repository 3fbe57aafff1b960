// The dispatchers' list of accounts. For anyone else the query is refused.
import icons { Icon }
import extra/data_table { DataTable, column }
import widgets/dialog
import widgets/menus
import ../../src/people { Person }
import ../../src/roles { Role }
import ./layout { Field, Shell }
import ./searched_columns { searched_if_shown }

view PeopleScreen() at "/people" in Shell {
  live everyone = await Server.people.list()
  live choices = await Server.people.roles_to_give()
  live shown = searched_if_shown([
    column("name", "Name"),
    column("email", "Email"),
    column("role", "Role", filter: true),
    data_table.actions_column("Change"),
  ])
  live table = data_table.table(
    @everyone,
    person => person.id,
    @shown.columns,
    default_sort: "name",
    choices: @shown.choices,
  )
  var is_inviting = false

  <title>"People"</title>
  <header>
    <hgroup>
      <h1>"People"</h1>
      <p>"Nobody joins alone. Invite your restaurants and drivers here."</p>
    </hgroup>
    <button class="primary" on.click={@is_inviting = true}>"Invite someone"</button>
  </header>
  <DataTable table={@table} label="People">
    view cell(person, field) {
      match field {
        "name" => <Name person={person}/>
        "actions" => if person.may_change { <PersonMenu person={person} choices={@choices}/> }
        else => "{@table.cell_text(person, field)}"
      }
    }
  </DataTable>
  if @is_inviting {
    <InviteDialog choices={@choices} on.close={@is_inviting = false}/>
  }
}

view Name(person: Person) {
  "{person.name} "
  if person.is_invited { <span class="badge">"Invited"</span> }
  if person.is_disabled { <span class="badge danger">"Disabled"</span> }
}

view PersonMenu(person: Person, choices: [Role]) {
  <menus.Menu class="ghost icon small" aria-label="Change {person.email}">
    view label() { <Icon name={icons.ellipsis}/> }
    for role in choices if role != person.role key role {
      <menus.MenuItem
        on.click={
          if await is_sure("Make {person.name} {role.name}?", person) {
            await Server.people.set_role(person.id, role)
          }
        }
      >
        "Make {role.name}"
      </menus.MenuItem>
    }
    <menus.MenuItem
      on.click={
        disabling = not person.is_disabled
        if not disabling or await is_sure("Disable {person.name}?", person) {
          await Server.people.set_disabled(person.id, disabling)
        }
      }
    >
      if person.is_disabled { "Enable" } else { "Disable" }
    </menus.MenuItem>
    if person.is_invited {
      <menus.MenuItem on.click={await Server.people.withdraw(person.id)}>
        "Withdraw the invitation"
      </menus.MenuItem>
    }
  </menus.Menu>
}

fn is_sure(question: Str, person: Person) -> Bool {
  await dialog.confirm(question, detail: what_is_lost(person.role), accept: "Yes")
}

table what_is_lost(role: Role) -> Str {
  :restaurant           => "Any drums that they've posted will be withdrawn."
  :driver               => "Any drums on their route will go back on the board."
  :dispatcher or :admin => ""
}

view InviteDialog(choices: [Role], on.close) {
  <dialog.Dialog aria-label="Invitation" on.close={on.close()}>
    <form
      on.submit={
        await Server.people.invite(form)
        on.close()
      }
    >
      <h2>"Invite someone"</h2>
      <Field label="Their name" name="name" required autocomplete="off"/>
      <Field label="Their email" name="email" type="email" required autocomplete="off"/>
      <label>
        "Their role"
        <select name="role" value="driver">
          for role in choices key role { <option value={role}>{role.name}</option> }
        </select>
      </label>
      if choices.has(:admin) {
        <p class="muted">"An admin can demote or disable any other admin, including you."</p>
      }
      <footer>
        <button type="button" on.click={on.close()}>"Cancel"</button>
        <button class="primary">"Invite"</button>
      </footer>
    </form>
  </dialog.Dialog>
}

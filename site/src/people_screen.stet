// The moderators' list of accounts. For anyone else the query is refused, and they get the error
// page.
import icons { Icon }
import extra/data_table { DataTable }
import widgets/dialog
import widgets/menus
import widgets/toasts
import ../../src/account
import ../../src/people { Person }
import ../../src/roles { Role }
import ./layout { Field, Shell }

view PeopleScreen() at "/people" in Shell {
  live everyone = await Server.people.list()
  live me = await Server.account.me()
  live columns = [
    data_table.column("name", "Name"),
    data_table.column("email", "Email"),
    data_table.column("role", "Role", filter: true),
    data_table.actions_column("Manage"),
  ]
  live table = data_table.table(@everyone, person => person.id, @columns, default_sort: "name")
  var is_inviting = false

  <title>"People"</title>
  <header>
    <hgroup>
      <h1>"People"</h1>
      <p>"Moderators remove and restore posts. Owners also write the rules and give out roles."</p>
    </hgroup>
    <button class="primary" on.click={@is_inviting = true}>
      <Icon name={icons.plus}/>"Invite someone"
    </button>
  </header>
  <div class="card">
    <DataTable table={@table} label="People">
      view cell(person, field) {
        match field {
          "name" => <NameCell person={person}/>
          "actions" => {
            if person.may_change { <PersonMenu person={person} is_owner={@me.is_owner}/> }
          }
          else => "{@table.cell_text(person, field)}"
        }
      }
    </DataTable>
  </div>
  if @is_inviting {
    <InviteDialog is_owner={@me.is_owner} on.close={@is_inviting = false}/>
  }
}

view NameCell(person: Person) {
  "{person.name} "
  if person.is_invited { <span class="badge">"Invited"</span> }
  if person.is_disabled { <span class="badge danger">"Disabled"</span> }
}

view PersonMenu(person: Person, is_owner: Bool) {
  <menus.Menu class="ghost icon small" aria-label="Manage {person.email}">
    view label() { <Icon name={icons.ellipsis}/> }
    for role in Role.all if is_owner and role != person.role {
      <menus.MenuItem on.click={give_role(person, role)}>"Make {role.name}"</menus.MenuItem>
    }
    <menus.MenuItem on.click={set_disabled(person, not person.is_disabled)}>
      if person.is_disabled { "Enable" } else { "Disable" }
    </menus.MenuItem>
    if person.is_invited {
      <menus.MenuItem on.click={Server.people.withdraw(person.id)}>
        "Withdraw the invitation"
      </menus.MenuItem>
    }
  </menus.Menu>
}

const owner_warning = "An owner can demote or disable any other owner, including you."

action give_role(person: Person, role: Role) {
  queue if running

  if role is :owner {
    is_sure = await dialog.confirm(
      "Make {person.name} an owner?",
      detail: owner_warning,
      accept: "Make owner",
    )
    if not is_sure { return }
  }

  tell_of_withdrawals(await Server.people.set_role(person.id, role))
}

action set_disabled(person: Person, is_disabled: Bool) {
  queue if running

  tell_of_withdrawals(await Server.people.set_disabled(person.id, is_disabled))
}

// This stays until it's dismissed, since some of those people may need inviting again.
fn tell_of_withdrawals(count: Int) {
  if count == 0 { return }
  invitations = count.with_noun(
    "invitation for a moderator or an owner was",
    "invitations for moderators or owners were",
  )
  toasts.show("{invitations} withdrawn.", duration: 0s)
}

view InviteDialog(is_owner: Bool, on.close) {
  <dialog.AlertDialog aria-label="Invitation" on.close={on.close()}>
    <form
      on.submit={
        await Server.people.invite(form)
        toasts.show("The invitation is on its way.", kind: :success)
        on.close()
      }
    >
      <h2>"Invite someone"</h2>
      <Field label="Their name" name="name" required autocomplete="off"/>
      <Field label="Their email" name="email" type="email" required autocomplete="off"/>
      <label>
        "Their role"
        <select name="role">
          for role in Role.all if is_owner or role is :member {
            <option value={role}>{role.name}</option>
          }
        </select>
      </label>
      if is_owner { <small class="muted">{owner_warning}</small> }
      <footer>
        <button type="button" on.click={on.close()}>"Cancel"</button>
        <button class="primary">"Invite"</button>
      </footer>
    </form>
  </dialog.AlertDialog>
}

// The supervisor's list of accounts. For anyone else the query is refused.
import fields
import icons { Icon }
import extra/data_table { DataTable }
import widgets/dialog
import widgets/menus
import widgets/toasts
import ../../src/account
import ../../src/people { Person }
import ../../src/post { Post }
import ../../src/roles { Role }
import ./layout { DialogButtons, Field, Shell }
import ./words

data PersonRow { person: Person, role: Text, status: Text }

PersonRow is fields.Fields

fn status(person: Person) -> Text {
  if person.is_disabled { "Disabled" } else if person.is_invited { "Invited" } else { "Active" }
}

view PeopleScreen() at "/people" in Shell {
  live me = await Server.account.me()
  live everyone = await Server.people.list()
  live rows = @everyone.map(person => PersonRow {
    person,
    role: words.role(@me.post, person.role),
    status: status(person),
  })

  live columns = [
    data_table.column("person.name", "Name"),
    data_table.column("person.email", "Email"),
    data_table.column("role", "Role", filter: true),
    data_table.column("status", "Status"),
    data_table.actions_column("Change"),
  ]
  live table = data_table.table(@rows, row => row.person.id, @columns)
  var is_inviting = false

  <title>"People"</title>
  <header>
    <hgroup>
      <h1>"People"</h1>
      <p>"Invite the keepers and officers. Traders can join by themselves."</p>
    </hgroup>
    <button class="primary" on.click={@is_inviting = true}>"Invite someone"</button>
  </header>
  <DataTable table={@table} label="People">
    view cell(row, field) {
      if field != "actions" {
        {@table.cell_text(row, field)}
      } else if row.person.may_change {
        <PersonMenu post={@me.post} person={row.person}/>
      }
    }
  </DataTable>
  if @is_inviting {
    <InviteDialog post={@me.post} on.close={@is_inviting = false}/>
  }
}

view PersonMenu(post: Post, person: Person) {
  <menus.Menu class="ghost icon small" aria-label="Change {person.email}">
    view label() { <Icon name={icons.ellipsis}/> }
    for role in Role.all {
      <menus.RadioItem
        checked={role == person.role}
        on.click={await Server.people.set_role(person.id, role)}
      >
        {words.role(post, role)}
      </menus.RadioItem>
    }
    <hr/>
    <menus.MenuItem on.click={await Server.people.set_disabled(person.id, not person.is_disabled)}>
      if person.is_disabled { "Enable" } else { "Disable" }
    </menus.MenuItem>
    if person.is_invited {
      <menus.MenuItem on.click={await Server.people.withdraw(person.id)}>
        "Withdraw invitation"
      </menus.MenuItem>
    }
  </menus.Menu>
}

view InviteDialog(post: Post, on.close) {
  <dialog.Dialog aria-label="Invite someone" on.close={on.close()}>
    <form
      on.submit={
        await Server.people.invite(form)
        toasts.show("The invitation is on its way.", kind: :success)
        await on.close()
      }
    >
      <h2>"Invite someone"</h2>
      <Field label="Their name" name="name" required autocomplete="off"/>
      <Field label="Their email" name="email" type="email" required autocomplete="off"/>
      <label>
        "Their role"
        <select name="role">
          for role in Role.all { <option value={role}>{words.role(post, role)}</option> }
        </select>
      </label>
      <small class="hint">"A supervisor can demote or disable any other, including you."</small>
      <DialogButtons accept="Send invitation" on.cancel={on.close()}/>
    </form>
  </dialog.Dialog>
}

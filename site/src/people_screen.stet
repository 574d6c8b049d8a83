// The team's list of accounts. For anyone else the query is refused, and they get the error page.
import icons { Icon }
import extra/data_table { DataTable, column }
import widgets/dialog
import widgets/menus { Menu, MenuItem }
import ../../src/account
import ../../src/people { Person }
import ../../src/roles { Role }
import ./layout { Field, FormButtons, FormDialog }
import ./shell { Shell }

const about_leads =
  "A lead gives no verdicts, and can demote or disable any other lead, including you."

view PeopleScreen() at "/people" in Shell {
  live everyone = await Server.people.list()
  live me = await Server.account.me()
  live is_lead = @me.role is :lead
  live columns = [
    column("name", "Name"),
    column("email", "Email"),
    column("role", "Role", filter: true),
    data_table.actions_column("Change"),
  ]
  live table = data_table.table(@everyone, person => person.id, @columns, default_sort: "-role")
  var is_inviting = false

  <title>"People"</title>
  <header>
    <hgroup>
      <h1>"People"</h1>
      <p>
        "Moderators judge flagged posts. The lead writes the rules, settles splits and decides appeals."
      </p>
    </hgroup>
    <button class="primary" on.click={@is_inviting = true}>
      <Icon name={icons.plus}/>"Invite someone"
    </button>
  </header>
  <DataTable table={@table} label="People">
    view cell(person, field) {
      match field {
        "role" => <Standing person={person}/>
        "actions" => if person.may_change { <PersonMenu person={person} is_lead={@is_lead}/> }
        else => "{@table.cell_text(person, field)}"
      }
    }
  </DataTable>
  if @is_inviting {
    <InviteDialog is_lead={@is_lead} on.close={@is_inviting = false}/>
  }
}

view Standing(person: Person) {
  <span class="badge" class.primary={person.role is not :member}>{person.role.name}</span>
  if person.is_invited { <small class="muted">" invited"</small> }
  if person.is_disabled { <small class="danger">" disabled"</small> }
}

view PersonMenu(person: Person, is_lead: Bool) {
  action give_role(role: Role) {
    skip if running

    if role is :lead and not await dialog.confirm("Make {person.name} a lead?", about_leads) {
      return
    }

    await Server.people.set_role(person.id, role)
  }

  <Menu class="ghost icon small" aria-label="Change {person.email}">
    view label() { <Icon name={icons.ellipsis}/> }
    for role in Role.all if is_lead and role != person.role {
      <MenuItem on.click={give_role(role)}>"Make {role.name}"</MenuItem>
    }
    <MenuItem on.click={await Server.people.set_disabled(person.id, not person.is_disabled)}>
      if person.is_disabled { "Enable" } else { "Disable" }
    </MenuItem>
    if person.is_invited {
      <MenuItem on.click={await Server.people.withdraw(person.id)}>
        "Withdraw the invitation"
      </MenuItem>
    }
  </Menu>
}

view InviteDialog(is_lead: Bool, on.close) {
  <FormDialog form_id="invitation" label="Invitation" on.close={on.close()}>
    <form
      id="invitation"
      on.submit={
        await Server.people.invite(form)
        on.close()
      }
    >
      <h2>"Invite someone"</h2>
      <Field label="Their name" name="name" required autocomplete="off"/>
      <Field label="Their email" name="email" type="email" required autocomplete="off"/>
      <label>
        "Their role"
        <select name="role">
          for role in Role.all if is_lead or role is :member {
            <option value={role}>{role.name}</option>
          }
        </select>
      </label>
      if is_lead { <p class="muted">{about_leads}</p> }
      <FormButtons submit="Invite" on.cancel={on.close()}/>
    </form>
  </FormDialog>
}

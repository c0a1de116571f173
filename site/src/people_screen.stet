// The clerks' list of accounts. For anyone else the query is refused, and they get the error page.
import icons { Icon }
import extra/data_table { DataTable, column }
import widgets/dialog
import widgets/menus { Menu, MenuItem }
import widgets/toasts
import ../../src/account
import ../../src/people { Person }
import ../../src/roles { Role }
import ./layout { Field }
import ./shell { Shell }

view PeopleScreen() at "/people" in Shell {
  live everyone = await Server.people.list()
  live is_admin = await Server.account.is_admin()
  live columns = [
    column("name", "Name"),
    column("email", "Email"),
    column("standing", "Role", filter: true),
    data_table.actions_column("Actions"),
  ]
  live table = data_table.table(@everyone, person => person.id, @columns, default_sort: "name")
  var is_inviting = false

  <title>"People"</title>
  <header>
    <hgroup><h1>"People"</h1><p>"Everyone who has an account."</p></hgroup>
    <button class="primary" on.click={@is_inviting = true}>"Invite someone"</button>
  </header>
  <DataTable table={@table} label="People">
    view cell(person, field) {
      match field {
        "actions" => if person.may_change { <PersonMenu person={person} is_admin={@is_admin}/> }
        "standing" => <div class="row">
          <span>{person.standing}</span>
          if person.has_left { <span class="badge warning">"Left"</span> }
          if person.is_invited { <span class="badge">"Invited"</span> }
          if person.is_disabled { <span class="badge danger">"Disabled"</span> }
        </div>
        else => "{@table.cell_text(person, field)}"
      }
    }
  </DataTable>
  if @is_admin and @everyone.any(person => person.is_invited and person.role is not :member) {
    <p class="muted">{when_an_admin_goes}</p>
  }
  if @is_inviting {
    <InviteDialog is_admin={@is_admin} on.close={@is_inviting = false}/>
  }
}

table powers_of(role: Role) -> Str {
  :member => "A member sees only their own requests, and their own record if they have one."
  :clerk  => "A clerk sees everyone's pay, and releases responses."
  :admin  => "An admin sees everyone's pay, and can demote or disable any other admin, including you."
}

const when_an_admin_goes = "When an admin is disabled or demoted, every clerk or admin who hasn't yet accepted their invitation becomes an ordinary member. Their link still works, and an admin can give the role again."

view PersonMenu(person: Person, is_admin: Bool) {
  action give_role(role: Role) {
    skip if running

    if await dialog.confirm(
      "Make {person.email} {role.name}?",
      detail: if person.role is :admin {
        "{powers_of(role)} {when_an_admin_goes}"
      } else {
        powers_of(role)
      },
      accept: "Change their role",
    ) {
      await Server.people.set_role(person.id, role)
    }
  }

  action set_disabled(is_disabled: Bool) {
    skip if running

    if not is_disabled
        or person.role is not :admin
        or await dialog.confirm(
          "Disable {person.email}?",
          detail: when_an_admin_goes,
          accept: "Disable this admin",
          is_destructive: true,
        ) {
      await Server.people.set_disabled(person.id, is_disabled)
    }
  }

  action invite_again() {
    skip if running

    await Server.people.invite(person.name, person.email, none)
    toasts.show("A new invitation is on its way.", kind: :success)
  }

  <Menu class="ghost icon" aria-label="Change {person.email}">
    view label() { <Icon name={icons.ellipsis}/> }
    for role in Role.all if is_admin and role != person.role {
      <MenuItem on.click={give_role(role)}>"Make {role.name}"</MenuItem>
    }
    <MenuItem on.click={set_disabled(not person.is_disabled)}>
      if person.is_disabled { "Enable" } else { "Disable" }
    </MenuItem>
    if person.is_invited {
      <MenuItem disabled={person.is_disabled} on.click={invite_again()}>
        if person.is_disabled { "Enable them to invite again" } else { "Invite again" }
      </MenuItem>
      <MenuItem disabled={person.has_record} on.click={Server.people.withdraw(person.id)}>
        if person.has_record {
          "Remove their record to delete the invitation"
        } else {
          "Delete the invitation"
        }
      </MenuItem>
    }
  </Menu>
}

view InviteDialog(is_admin: Bool, on.close) {
  var role = Role.member

  <dialog.Dialog aria-label="New invitation" on.close={on.close()}>
    <form
      on.submit={
        await Server.people.invite(form)
        await on.close()
      }
    >
      <h2>"New invitation"</h2>
      <Field label="Their name" name="name" required autocomplete="off"/>
      <Field label="Their email" name="email" type="email" required autocomplete="off"/>
      <label>
        "Their role"
        <select name="role" value={edit @role}>
          for choice in Role.all if is_admin or choice is :member {
            <option value={choice}>{choice.name}</option>
          }
        </select>
      </label>
      <p class="muted">{powers_of(@role)}</p>
      <footer>
        <button type="button" on.click={on.close()}>"Cancel"</button>
        <button class="primary">"Invite"</button>
      </footer>
    </form>
  </dialog.Dialog>
}

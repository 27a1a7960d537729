// The keeper's list of accounts. For anyone else the query is refused, and they get the error page.
import browser
import icons { Icon }
import extra/data_table { FilterOption, column }
import widgets/dialog
import widgets/menus
import widgets/toasts
import ../../src/account
import ../../src/people { Person, Withdrawn }
import ../../src/roles { Role }
import ./layout { Field, Shell }
import ./words

view PeopleScreen() at "/people" in Shell {
  live everyone = await Server.people.list()
  live me = await Server.account.me()
  live is_admin = @me.role is :admin
  live role_options =
    Role.all.map(role => FilterOption { value: role.name, label: words.role_name(role) })
  live columns = [
    column("name", "Name"),
    column("email", "Email"),
    column("role", "Role", options: @role_options),
    data_table.actions_column("Changes"),
  ]
  live table = data_table.table(@everyone, person => person.id, @columns, default_sort: "name")
  var is_inviting = false
  var withdrawn: List<Withdrawn> = []

  <title>"People"</title>
  <header>
    <h1>"People"</h1>
    <button class="primary" on.click={@is_inviting = true}>
      <Icon name={icons.user_plus}/>"Invite someone"
    </button>
  </header>
  if not @withdrawn.is_empty() {
    <WithdrawalNotice key={@withdrawn.size} withdrawn={@withdrawn} on.dismiss={@withdrawn = []}/>
  }
  <data_table.DataTable table={@table} label="People">
    view cell(person, field) {
      match field {
        "role" => <RoleCell person={person}/>
        "actions" => if person.may_change {
          <PersonMenu person={person} is_admin={@is_admin} on.withdraw={@withdrawn += value}/>
        }
        else => "{@table.cell_text(person, field)}"
      }
    }
  </data_table.DataTable>
  if @is_inviting {
    <InviteDialog is_admin={@is_admin} on.close={@is_inviting = false}/>
  }
}

view RoleCell(person: Person) {
  <span class="row">
    {words.role_name(person.role)}
    if person.is_invited { <span class="badge">"Invited"</span> }
    if person.is_disabled { <span class="badge danger">"Disabled"</span> }
  </span>
}

view PersonMenu(person: Person, is_admin: Bool, on.withdraw: List<Withdrawn>) {
  live other_roles = Role.all.filter(
    role => is_admin and role != person.role and (role is not :judge or person.may_judge)
  )

  <menus.Menu class="ghost icon small" aria-label="Change {person.email}">
    view label() { <Icon name={icons.ellipsis}/> }
    for role in @other_roles key role {
      <menus.MenuItem on.click={await on.withdraw(await change_role(person, role))}>
        "Make {role.name}"
      </menus.MenuItem>
    }
    <menus.MenuItem
      on.click={
        await on.withdraw(await Server.people.set_disabled(person.id, not person.is_disabled))
      }
    >
      if person.is_disabled { "Enable" } else { "Disable" }
    </menus.MenuItem>
    if person.is_invited {
      <menus.MenuItem on.click={Server.people.withdraw(person.id)}>
        "Withdraw invitation"
      </menus.MenuItem>
    }
  </menus.Menu>
}

fn change_role(person: Person, role: Role) -> List<Withdrawn> {
  if role is :keeper | :admin and person.may_judge {
    detail = "They'll see who grew each vase, so they can never be a judge afterward."
    if not await dialog.confirm(
      "Make {person.name} {role.name}?",
      detail: detail,
      accept: "Change role",
    ) {
      return []
    }
  }

  await Server.people.set_role(person.id, role)
}

// It stays until it's dismissed, so that each address can be invited again.
view WithdrawalNotice(withdrawn: List<Withdrawn>, on.dismiss) {
  <div class="alert withdrawn" role="alert" on.mount={element.scroll_into_view()}>
    <Invitees
      lead="These invitations were withdrawn, and can be sent again:"
      people={withdrawn.filter(it => not it.has_batch)}
    />
    <Invitees
      lead="These people have a batch, so they're now invited as growers:"
      people={withdrawn.filter(it => it.has_batch)}
    />
    <button class="small" on.click={on.dismiss()}>"Dismiss"</button>
  </div>
}

view Invitees(lead: Str, people: List<Withdrawn>) {
  if people.is_empty() { return }
  <p>{lead}</p>
  <ul>
    for i, person in people key i {
      <li>"{person.email} ({person.name}, {person.role.name})"</li>
    }
  </ul>
}

view InviteDialog(is_admin: Bool, on.close) {
  <dialog.Dialog aria-label="Invite someone" on.close={on.close()}>
    <form
      on.submit={
        _ = await Server.people.invite(form)
        toasts.show("The invitation is on its way.", kind: :success)
        on.close()
      }
    >
      <h2>"Invite someone"</h2>
      <Field label="Their name" name="name" required autocomplete="off"/>
      <Field label="Their email" name="email" type="email" required autocomplete="off"/>
      <label>
        "Their role"
        <select name="role">
          for role in Role.all.filter(it => is_admin or it is :grower | :judge) key role {
            <option value={role}>{words.role_name(role)}</option>
          }
        </select>
      </label>
      if is_admin {
        <p class="muted">"An admin can demote or disable any other admin, including you."</p>
      }
      <footer>
        <button type="button" on.click={on.close()}>"Cancel"</button>
        <button class="primary">"Send invitation"</button>
      </footer>
    </form>
  </dialog.Dialog>
}

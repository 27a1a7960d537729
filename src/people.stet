// What keepers and admins do to other people's accounts. Each can change those of a lower rank, and
// admins can also demote or disable each other. Nobody can change their own, so an admin is always
// left.
//
// Nothing here sets a password or an address, since whoever can do that can sign in as anyone, and
// read what's private to them. People choose their own passwords, by a link that's mailed to them.
import fields
import server/backend { After, Staff, Tx }
import server/members
import server/password_reset
import ./account { UserName }
import ./account_mail
import ./roles
import ./roles { Role }
import ./state { database, State }

// If the role went to whoever came first, a stranger could take over a new server. If no admin
// can sign in, a new ADMIN_EMAIL adds another, who can then disable the old ones.
pub fn add_first_admin() {
  members.add_admin_from_env_with(
    "ADMIN_EMAIL",
    "ADMIN_PASSWORD",
    database,
    Role.admin.rank(),
    (draft, admin) => {
      draft.state.set_name(admin.id, "Admin")
      draft.state.add_insider(admin.id)
    },
  )
}

pub data Person {
  key id: Text,
  name: Text,
  email: Text,
  role: Role,
  is_invited: Bool,
  is_disabled: Bool,
  may_change: Bool,
  may_judge: Bool,
}

pub Person is fields.Fields

export query list(staff: Staff) -> List<Person> {
  database.members().list().items.map(member => Person {
    id: member.id,
    name: database.state().name_of(staff, member.id),
    email: member.name,
    role: roles.with_rank(member.role),
    is_invited: member.invited,
    is_disabled: member.disabled,
    may_change: member.role < staff.role
      or (member.role == staff.role and staff.role >= Role.admin.rank() and member.id != staff.id),
    may_judge: not database.state().is_insider(staff, member.id),
  })
}

// Adds a member, mails them a link, and returns their id. Until they've used it, inviting them
// again sends a new one.
//
// Checking the mail settings needs a port, which a transaction can't use. So this returns `After`,
// and Invitation's `save` is the transaction.
export mutation invite(
  _: Staff,
  name: UserName,
  email: Text,
  role: Role,
) -> After<Invitation, Text> {
  account_mail.check_can_send()
  After(Invitation { name, email, role })
}

data Invitation { name: UserName, email: Text, role: Role }

Invitation is backend.Change {
  fn save(self, staff: Staff, edit db: State, edit tx: Tx) -> Text {
    if @role.keeps_room() { state.check_admin(staff) }
    member = password_reset.invite(edit tx, @email, members.as_staff(staff), database)
    db.give_role(staff, edit tx, member.id, @role)
    db.set_name(member.id, @name)
    member.id
  }
}

// Removes someone who hasn't accepted, which ends their link and frees their address.
export mutation withdraw(staff: Staff, edit db: State, edit tx: Tx, id: Text) {
  members.withdraw_invitation(edit tx, id, members.as_staff(staff), database)
  db.forget(id)
}

export mutation set_role(
  staff: Staff,
  edit db: State,
  edit tx: Tx,
  id: Text,
  role: Role,
) -> List<Withdrawn> {
  state.check_admin(staff)
  is_removal = role is not :admin and is_accepted_admin(tx, id)
  db.give_role(staff, edit tx, id, role)
  if is_removal { withdraw_keepers_invitations(staff, edit db, edit tx) } else { [] }
}

// For someone who has left. They're signed out and can't sign in, and their rows stay.
export mutation set_disabled(
  staff: Staff,
  edit db: State,
  edit tx: Tx,
  id: Text,
  is_disabled: Bool,
) -> List<Withdrawn> {
  if not is_disabled {
    members.enable(edit tx, id, members.as_staff(staff), database)
    return []
  }

  members.disable(edit tx, id, members.as_staff(staff), database)
  if is_accepted_admin(tx, id) { withdraw_keepers_invitations(staff, edit db, edit tx) } else { [] }
}

fn is_accepted_admin(tx: Tx, id: Str) -> Bool {
  tx.members.get(id) is some(member)
    and roles.with_rank(member.role) is :admin
    and not member.invited
}

// Someone who was invited in this role until an admin was removed. If they have a batch, they're
// still invited, as a grower.
pub data Withdrawn { name: Text, email: Text, role: Role, has_batch: Bool }

// Any of these addresses may be the removed admin's own, whoever sent its invitation.
fn withdraw_keepers_invitations(staff: Staff, edit db: State, edit tx: Tx) -> List<Withdrawn> {
  var withdrawn = List<Withdrawn>()
  for member in tx.members.list().items {
    role = roles.with_rank(member.role)
    if not (member.invited and role.keeps_room()) { continue }
    (name, has_batch) = (db.name_of(staff, member.id), db.is_grower_of_any(staff, member.id))

    // They may have been made a keeper before `give_role` began refusing anyone who has a batch.
    // Under a new account, they could judge it.
    if has_batch {
      db.give_role(staff, edit tx, member.id, :grower)
    } else {
      withdraw(staff, edit db, edit tx, member.id)
    }

    withdrawn.push(Withdrawn { name, email: member.name, role, has_batch })
  }

  withdrawn
}

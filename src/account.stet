// Signing in, and a user's own account.
import calls
import server/backend { Password, Session, User }
import ./roles { Role }
import ./state { database, State }

pub type UserName = state.UserName

pub data Me { name: Text, role: Role, keeps_room: Bool }

export query me(user: User, db: State) -> Me {
  role = roles.with_rank(user.role)
  Me { name: db.own_name(user), role, keeps_room: role.keeps_room() }
}

// Everyone comes by invitation (people.stet), and no screen calls this. It's here to say so to
// anyone who sends the request by which growers once created their own accounts.
export mutation join(
  edit _session: Session,
  name: UserName,
  email: Text,
  password: Password,
  code: Text?,
) by anyone {
  safe to repeat

  _ = (name, email, password, code)  // These name the request's fields, so they have to stay.
  fail calls.forbidden("You need an invitation to join.")
}

export mutation sign_in(edit session: Session, email: Text, password: Password) by anyone {
  safe to repeat

  backend.sign_in(edit session, email, password, database)
}

export mutation change_password(
  edit session: Session,
  user: User,
  old_password: Password,
  new_password: Password,
) {
  backend.change_password(edit session, user, old_password, new_password, database, (_, _) => {})
}

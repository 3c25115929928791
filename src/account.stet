// Signing in, and a user's own account.
import server/backend { Password, Session, User }
import ../share/roles { Role }
import ./state { database, State }

pub data Me { id: Text, name: Text, role: Role }

export query me(user: User, db: State) -> Me {
  Me { id: user.id, name: db.name_of(user.id), role: roles.with_rank(user.role) }
}

// Lets the sign-in screen of a new server say how to add its first admin.
export query has_accounts(_user: User?, db: State) -> Bool by anyone { db.colleagues.size() > 0 }

export mutation sign_in(edit session: Session, email: Text, password: Password) by anyone {
  safe to repeat

  backend.sign_in(edit session, email, password, database)
}

export mutation change_password(
  edit session: Session,
  user: User,
  old_password: Password,
  new_password: Password,
) {
  backend.change_password(edit session, user, old_password, new_password, database, (_, _) => {})
}

// Signing in, and a user's own account.
import calls { Edit }
import server/backend { Password, Session, Tx, User }
import ../share/profile { PersonName }
import ../share/roles { Role }
import ./access
import ./colleague_names
import ./records { Colleague }
import ./requests
import ./state { database, State }

pub data Preferences { name: PersonName, is_away: Bool }
pub data Me { id: Text, role: Role, preferences: Preferences, open_requests: Int }

export query me(user: User, db: State) -> Me {
  Colleague { name, is_away, .. } =
    db.colleagues.get(user.id) else panic("every account has a name")
  Me {
    id: user.id,
    role: roles.with_rank(user.role),
    preferences: Preferences { name, is_away },
    open_requests: access.own_request_keys(db, user).size,
  }
}

export mutation update(
  user: User,
  edit db: State,
  edit tx: Tx,
  change: Edit<Preferences>,
) -> Preferences {
  saved = me(user, db).preferences
  chosen = change.over(saved)
  colleague_names.check_name(db, user.id, chosen.name)
  _ = db.colleagues.update(user.id, it => { (it.name, it.is_away) = (chosen.name, chosen.is_away) })
  if chosen.is_away {
    for key in access.own_request_keys(db, user) { requests.pull_out(edit db, edit tx, key) }
  }

  chosen
}

// Lets the sign-in screen of a new server say how to add its first admin.
export query has_accounts(_user: User?, db: State) -> Bool by anyone { db.colleagues.size() > 0 }

export mutation sign_in(edit session: Session, email: Text, password: Password) by anyone {
  safe to repeat

  backend.sign_in(edit session, email, password, database)
}

export mutation change_password(
  edit session: Session,
  user: User,
  old_password: Password,
  new_password: Password,
) {
  backend.change_password(edit session, user, old_password, new_password, database, (_, _) => {})
}

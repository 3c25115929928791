// Signing in, and a user's own account.
import calls { Edit }
import unicode
import server/backend { Password, Session, Tx, User }
import ../share/profile { PersonName }
import ../share/roles { Role }
import ./access
import ./records { Colleague }
import ./requests
import ./state { database, State }

pub data Preferences { name: PersonName, is_away: Bool }
pub data Me { id: Text, role: Role, preferences: Preferences, open_requests: Int }

export query me(user: User, db: State) -> Me {
  Colleague { name, is_away, .. } =
    db.colleagues.get(user.id) else panic("every account has a name")
  Me {
    id: user.id,
    role: roles.with_rank(user.role),
    preferences: Preferences { name, is_away },
    open_requests: access.own_request_keys(db, user).size,
  }
}

export mutation update(
  user: User,
  edit db: State,
  edit tx: Tx,
  change: Edit<Preferences>,
) -> Preferences {
  saved = me(user, db).preferences
  chosen = change.over(saved)
  check_name(db, user.id, chosen.name)
  _ = db.colleagues.update(user.id, it => { (it.name, it.is_away) = (chosen.name, chosen.is_away) })
  if chosen.is_away {
    for key in access.own_request_keys(db, user) { requests.pull_out(edit db, edit tx, key) }
  }

  chosen
}

// Scorecards and panels show only a name, so nobody may take a colleague's, or one that could be
// drawn like it. Anyone may keep the name that they have.
pub fn check_name(db: State, person_id: Str, name: Str) {
  if db.colleagues.get(person_id) is some(it) and not it.has_left and it.name == name { return }
  if name.chars.any(letter => sets_direction(letter)) {
    fail calls.invalid(
      "That name has an invisible character that sets the direction of text. Type it afresh.",
      field: "name",
    )
  }

  if not name.chars.any(it => records.is_legible(it) and unicode.mark_category(it) is none) {
    fail calls.invalid("A name needs a letter or a digit.", field: "name")
  }

  if is_taken(db, person_id, name) {
    fail calls.invalid("A colleague has that name. Add an initial or a team.", field: "name")
  }
}

// These are Unicode's Bidi_Control characters.
fn sets_direction(letter: Char) -> Bool {
  letter is '\u{61c}' | '\u{200e}' | '\u{200f}' | '\u{202a}'..='\u{202e}' | '\u{2066}'..='\u{2069}'
}

// For someone who isn't there to choose another name. If theirs is taken, this adds a number.
pub fn free_name(db: State, person_id: Str, wanted: PersonName) -> PersonName {
  claim not is_taken(db, person_id, result)

  var name = copy wanted, number = 1
  while is_taken(db, person_id, name) {
    number += 1
    name = "{wanted.first_bytes(90)} ({number})"  // A name has room for 100 characters.
  }

  name
}

fn is_taken(db: State, person_id: Str, name: Str) -> Bool {
  wanted = records.as_read(name)
  db.colleagues.all().to_list().any(((id, other)) => {
    id != person_id and not other.has_left and records.as_read(other.name) == wanted
  })
}

// Lets the sign-in screen of a new server say how to add its first admin.
export query has_accounts(_user: User?, db: State) -> Bool by anyone { db.colleagues.size() > 0 }

export mutation sign_in(edit session: Session, email: Text, password: Password) by anyone {
  safe to repeat

  backend.sign_in(edit session, email, password, database)
}

export mutation change_password(
  edit session: Session,
  user: User,
  old_password: Password,
  new_password: Password,
) {
  backend.change_password(edit session, user, old_password, new_password, database, (_, _) => {})
}

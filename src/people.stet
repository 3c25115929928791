// What's done to other people's accounts. Managers invite interviewers, and admins give roles and
// disable people, including each other. Nobody can change their own, so an admin is always left.
//
// Nothing here sets a password or an address, since whoever can do that can sign in as anyone, and
// read what's private to them. People choose their own passwords, by a link that's mailed to them.
import server/backend { After, Staff, Tx }
import server/members
import server/password_reset
import ../share/profile { PersonName }
import ../share/roles { Role }
import ./access
import ./account_mail
import ./colleague_names
import ./records { Colleague }
import ./state { database, State }

// If the role went to whoever joined first, a stranger could take over a new server. If no admin
// can sign in, a new ADMIN_EMAIL adds another, who can then disable the old ones.
pub fn add_first_admin() {
  members.add_admin_from_env_with(
    "ADMIN_EMAIL",
    "ADMIN_PASSWORD",
    database,
    Role.admin.rank,
    (draft, admin) => {
      name = colleague_names.free_name(draft.state, admin.id, "Admin")
      draft.state.colleagues.insert(admin.id, Colleague { name })
    },
  )
}

pub data Person {
  key id: Text,
  name: Text,
  email: Text,
  role: Role,
  is_invited: Bool,
  is_disabled: Bool,
  may_change: Bool,
}

export query list(staff: Staff) -> List<Person> {
  database.members().list().items.map(member => Person {
    id: member.id,
    name: database.state().name_of(member.id),
    email: member.name,
    role: roles.with_rank(member.role),
    is_invited: member.invited,
    is_disabled: member.disabled,
    may_change: member.role < staff.role
      or (member.role == staff.role and staff.role >= Role.admin.rank and member.id != staff.id),
  })
}

// Adds a member, and mails them a link. Until they've used it, inviting them again sends a new one.
// Checking the mail settings needs a port, which a transaction can't use. So this returns `After`,
// and Invitation's `save` is the transaction.
export mutation invite(
  _: Staff,
  name: PersonName,
  email: Text,
  role: Role,
) -> After<Invitation, ()> {
  account_mail.check_can_send()
  After(Invitation { name, email, role })
}

data Invitation { name: PersonName, email: Text, role: Role }

Invitation is backend.Change {
  fn save(self, staff: Staff, edit db: State, edit tx: Tx) {
    if @role is not :interviewer { access.check_admin(staff.role) }
    member = password_reset.invite(edit tx, @email, members.as_staff(staff), database)
    members.set_role(edit tx, member.id, @role.rank, members.as_staff(staff), database)
    colleague_names.check_name(db, member.id, @name)
    db.colleagues.put(member.id, Colleague { name: @name })
  }
}

// Removes someone who hasn't accepted, which ends their link and frees their address.
export mutation withdraw(staff: Staff, edit db: State, edit tx: Tx, id: Text) {
  members.withdraw_invitation(edit tx, id, members.as_staff(staff), database)
  record_leaving(edit db, id)
}

export mutation set_role(staff: Staff, edit _db: State, edit tx: Tx, id: Text, role: Role) {
  access.check_admin(staff.role)
  members.set_role(edit tx, id, role.rank, members.as_staff(staff), database)
}

// For someone who has left. They're signed out and can't sign in, and their rows stay.
export mutation set_disabled(
  staff: Staff,
  edit db: State,
  edit tx: Tx,
  id: Text,
  is_disabled: Bool,
) {
  access.check_admin(staff.role)
  if is_disabled {
    record_leaving(edit db, id)
    members.disable(edit tx, id, members.as_staff(staff), database)
  } else {
    record_return(edit db, id)
    members.enable(edit tx, id, members.as_staff(staff), database)
  }
}

// A leaver's interviews are dropped, so that the boards suggest someone else for them.
fn record_leaving(edit db: State, id: Str) {
  _ = db.colleagues.update(id, it => { it.has_left = true })
  for key in db.requests.all_with_key(it => it.interviewer, id).keys() { db.requests.remove(key) }
}

// Their name was free for others to take while they were gone.
fn record_return(edit db: State, id: Str) {
  person = db.colleagues.get(id) else return
  name = colleague_names.free_name(db, id, person.name)
  db.colleagues.put(id, Colleague { ..person, name, has_left: false })
}

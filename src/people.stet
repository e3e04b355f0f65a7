// What admins do to other people's accounts. They can demote or disable each other, but nobody can
// change their own account, so an admin is always left.
//
// Nothing here sets a password or an address, since whoever can do that can sign in as anyone, and
// read what's private to them. People choose their own passwords, by a link that's mailed to them.
import calls
import fields
import server/backend { After, Staff, Tx }
import server/members
import server/password_reset
import ../share/role { Role }
import ./account { UserName }
import ./account_mail
import ./roles
import ./state { database, State }

// If the role went to whoever joined first, a stranger could take over a new server. If no admin
// can sign in, a new ADMIN_EMAIL adds another, who can then disable the old ones.
pub fn add_first_admin() {
  members.add_admin_from_env_with(
    "ADMIN_EMAIL",
    "ADMIN_PASSWORD",
    database,
    roles.rank(:admin),
    (draft, admin) => { draft.state.names.insert(admin.id, "Admin") },
  )
}

pub data Person {
  key id: Text,
  name: Text,
  email: Text,
  role: Role,
  supervisor_id: Text?,
  supervisor: Text,
  is_invited: Bool,
  is_disabled: Bool,
  may_change: Bool,
}

pub Person is fields.Fields

export query list(staff: Staff) -> List<Person> {
  db = database.state()
  database.members().list().items.map(member => Person {
    id: member.id,
    name: account.name_of(db, member.id),
    email: member.name,
    role: roles.with_rank(member.role),
    supervisor_id: db.supervisors.get(member.id),
    supervisor: account.name_of(db, db.supervisors.get(member.id) else ""),
    is_invited: member.invited,
    is_disabled: member.disabled,
    may_change: member.id != staff.id,
  })
}

// Adds a member, and mails them a link. Until they've used it, inviting them again sends a new one.
// Checking the mail settings needs a port, which a transaction can't use. So this returns `After`,
// and Invitation's `save` is the transaction.
export mutation invite(_: Staff, name: UserName, email: Text, role: Role) -> After<Invitation, ()> {
  account_mail.check_can_send()
  After(Invitation { name, email, role })
}

data Invitation { name: UserName, email: Text, role: Role }

Invitation is backend.Change {
  fn save(self, staff: Staff, edit db: State, edit tx: Tx) {
    member = password_reset.invite(edit tx, @email, members.as_staff(staff), database)
    members.set_role(edit tx, member.id, roles.rank(@role), members.as_staff(staff), database)
    db.names.put(member.id, @name)
    if @role is not :technician { db.supervisors.remove(member.id) }
    if @role is not :supervisor { release_technicians(edit db, member.id) }
    db.look_at_every_job(tx.now)
  }
}

// Removes someone who hasn't accepted, which ends their link and frees their address.
export mutation withdraw(staff: Staff, edit db: State, edit tx: Tx, id: Text) {
  members.withdraw_invitation(edit tx, id, members.as_staff(staff), database)
  db.names.remove(id)
  db.supervisors.remove(id)
  release_technicians(edit db, id)
}

// Gives someone a role, and a technician their supervisor.
export mutation assign(
  staff: Staff,
  edit db: State,
  edit tx: Tx,
  id: Text,
  role: Role,
  supervisor_id: Text?,
) {
  members.set_role(edit tx, id, roles.rank(role), members.as_staff(staff), database)
  if role is not :supervisor { release_technicians(edit db, id) }
  db.supervisors.remove(id)
  db.look_at_every_job(tx.now)

  chosen_id = supervisor_id else return
  if role is not :technician { fail calls.invalid("Only a technician has a supervisor.") }
  can_sign = tx.members.get(chosen_id) is some(chosen)
    and chosen.role == roles.rank(:supervisor)
    and not chosen.disabled
  if not can_sign {
    fail calls.invalid("That person isn't a supervisor. Choose another.")
  }

  db.supervisors.put(id, chosen_id)
}

// When a supervisor can no longer sign, the list then shows that their technicians need another.
fn release_technicians(edit db: State, supervisor_id: Str) {
  for technician_id in db.supervisors.all().keys() {
    if db.supervisors.get(technician_id) == supervisor_id { db.supervisors.remove(technician_id) }
  }
}

// For someone who has left. They're signed out and can't sign in, and their rows stay.
export mutation set_disabled(
  staff: Staff,
  edit db: State,
  edit tx: Tx,
  id: Text,
  is_disabled: Bool,
) {
  if is_disabled {
    members.disable(edit tx, id, members.as_staff(staff), database)
    release_technicians(edit db, id)
  } else {
    members.enable(edit tx, id, members.as_staff(staff), database)
    db.look_at_every_job(tx.now)
  }
}

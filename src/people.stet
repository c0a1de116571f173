// What clerks and admins do to other people's accounts. Each can change those of a lower rank, and
// admins can also demote or disable each other. Nobody can change their own, so an admin is always
// left.
//
// Nothing here sets a password or an address, since whoever can do that can sign in as anyone, and
// read what's private to them. People choose their own passwords, by a link that's mailed to them.
import calls
import fields
import server/backend { After, Now, Staff, Tx, User }
import server/members
import server/password_reset
import ../share/facts { Name }
import ./access
import ./account
import ./account_mail
import ./roles
import ./roles { Role }
import ./state { database, State }

// If the role went to whoever joined first, a stranger could take over a new server. If no admin
// can sign in, a new ADMIN_EMAIL adds another, who can then disable the old ones.
pub fn add_first_admin() {
  members.add_admin_from_env_with(
    "ADMIN_EMAIL",
    "ADMIN_PASSWORD",
    database,
    Role.admin.rank(),
    (draft, admin) => { draft.state.names.insert(admin.id, "Admin") },
  )
}

pub data Person {
  key id: Text,
  name: Text,
  email: Text,
  role: Role,
  standing: Text,
  is_invited: Bool,
  is_disabled: Bool,
  has_record: Bool,
  has_left: Bool,
  may_change: Bool,
}

pub Person is fields.Fields

table standing(role: Role, is_employee: Bool) -> Str {
  :admin  | _     => "Admin"
  :clerk  | _     => "Clerk"
  :member | true  => "Employee"
  :member | false => "Outsider"
}

fn has_record(db: State, id: Str) -> Bool { db.records.find(it => it.account, id) is not none }

export query list(staff: Staff, now: Now) -> List<Person> {
  database.members().list().items.map(member => {
    employee = access.find_employee(database.state(), User.of_staff(staff), member.id)
    Person {
      id: member.id,
      name: account.name_of(database.state(), member.id),
      email: member.name,
      role: roles.with_rank(member.role),
      standing: standing(roles.with_rank(member.role), employee is not none),
      is_invited: member.invited,
      is_disabled: member.disabled,
      has_record: employee is not none,
      has_left: employee?.record.facts.has_left(now) == true,
      may_change: member.role < staff.role
        or (member.role == staff.role
          and staff.role >= Role.admin.rank()
          and member.id != staff.id),
    }
  })
}

// Adds a member, and mails them a link. Until they've used it, inviting them again sends a new one.
// With no `role` they keep the one that they have, so a screen that's out of date can't restore
// one. Checking the mail settings needs a port, which a transaction can't use. So this returns
// `After`, and Invitation's `save` is the transaction.
export mutation invite(_: Staff, name: Name, email: Text, role: Role?) -> After<Invitation, ()> {
  account_mail.check_can_send()
  After(Invitation { name, email, role })
}

data Invitation { name: Name, email: Text, role: Role? }

Invitation is backend.Change {
  fn save(self, staff: Staff, edit db: State, edit tx: Tx) {
    if @role is some(:clerk | :admin) { roles.check_at_least(staff.role, :admin) }
    member = password_reset.invite(edit tx, @email, members.as_staff(staff), database)
    if @role is some(role) { give_role(staff, edit tx, member.id, role) }
    db.names.put(member.id, @name)
  }
}

// Removes someone who hasn't accepted, which ends their link and frees their address.
export mutation withdraw(staff: Staff, edit db: State, edit tx: Tx, id: Text) {
  if has_record(db, id) {
    fail calls.invalid("They have a personnel record. Remove that first.")
  }

  members.withdraw_invitation(edit tx, id, members.as_staff(staff), database)
  db.names.remove(id)
}

export mutation set_role(staff: Staff, edit _db: State, edit tx: Tx, id: Text, role: Role) {
  roles.check_at_least(staff.role, :admin)
  give_role(staff, edit tx, id, role)
}

fn give_role(staff: Staff, edit tx: Tx, id: Str, role: Role) {
  demotes_admin = is_admin(tx, id) and role is not :admin
  members.set_role(edit tx, id, role.rank(), members.as_staff(staff), database)
  if demotes_admin { make_invitees_members(staff, edit tx) }
}

fn is_admin(tx: Tx, id: Str) -> Bool {
  tx.members.get(id) is some(member) and member.role >= Role.admin.rank()
}

// An admin who is disabled or demoted could come back by an invitation to another address of
// theirs. Nothing says whose an address is, so no invitation that's waiting keeps its role.
fn make_invitees_members(staff: Staff, edit tx: Tx) {
  for member in tx.members.list().items {
    if member.invited and member.role > Role.member.rank() {
      members.set_role(edit tx, member.id, Role.member.rank(), members.as_staff(staff), database)
    }
  }
}

// For a leaver or an impostor. They're signed out and can't sign in, and their rows stay.
export mutation set_disabled(
  staff: Staff,
  edit _db: State,
  edit tx: Tx,
  id: Text,
  is_disabled: Bool,
) {
  // An outsider's queries read only these tables, so they can't show that an employee is disabled.
  claim identical(_db, old _db)

  if is_disabled {
    members.disable(edit tx, id, members.as_staff(staff), database)
    if is_admin(tx, id) { make_invitees_members(staff, edit tx) }
  } else {
    members.enable(edit tx, id, members.as_staff(staff), database)
  }
}

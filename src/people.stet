// What supervisors and admins do to other people's accounts. Each can change those of a lower rank,
// and admins can also demote or disable each other. Nobody can change their own, so an admin is
// always left.
//
// Nothing here sets a password or an address, since whoever can do that can sign in as anyone, and
// read what's private to them. People choose their own passwords, by a link that's mailed to them.
import server/backend { After, Now, Staff, Tx }
import server/members
import server/password_reset
import ./access
import ./account
import ./account { UserName }
import ./account_mail
import ./departures
import ./dismissal
import ./roles
import ./roles { Role }
import ./state { database, State }
import ./sweeps { only_passes_on, only_trims }

// If the role went to whoever joined first, a stranger could take over a new server. If no admin
// can sign in, a new ADMIN_EMAIL adds another, who can then disable the old ones.
pub fn add_first_admin() {
  members.add_admin_from_env_with(
    "ADMIN_EMAIL",
    "ADMIN_PASSWORD",
    database,
    Role.admin.rank(),
    (draft, admin) => { draft.state.names.insert(admin.id, "Admin") },
  )
}

pub data Person {
  key id: Text,
  name: Text,
  email: Text,
  role: Role,
  is_invited: Bool,
  is_disabled: Bool,
  may_change: Bool,
}

export query list(staff: Staff) -> List<Person> {
  database.members().list().items.map(member => Person {
    id: member.id,
    name: account.name_of(database.state(), member.id),
    email: member.name,
    role: roles.with_rank(member.role),
    is_invited: member.invited,
    is_disabled: member.disabled,
    may_change: member.role < staff.role
      or (member.role == staff.role and staff.role >= Role.admin.rank() and member.id != staff.id),
  })
}

// Adds a member, and mails them a link. Until they've used it, inviting them again sends a new one
// and sets their name. They then keep their role, which is returned.
// Checking the mail settings needs a port, which a transaction can't use. So this returns `After`,
// and Invitation's `save` is the transaction.
export mutation invite(
  _: Staff,
  name: UserName,
  email: Text,
  role: Role,
) -> After<Invitation, Role?> {
  account_mail.check_can_send()
  After(Invitation { name, email, role })
}

data Invitation { name: UserName, email: Text, role: Role }

Invitation is backend.Change {
  fn save(self, staff: Staff, edit db: State, edit tx: Tx) -> Role? {
    claim identical(db.sheets, (old db).sheets)

    member = password_reset.invite(edit tx, @email, members.as_staff(staff), database)
    check_may_give(staff, @role)
    is_new = not db.names.has(member.id)
    db.names.put(member.id, @name)
    if not is_new { return roles.with_rank(member.role) }
    members.set_role(edit tx, member.id, @role.rank(), members.as_staff(staff), database)
    none
  }
}

// Removes someone who hasn't accepted, which ends their link and frees their address. Their
// name stays, since a past sheet may show it.
export mutation withdraw(staff: Staff, edit db: State, edit tx: Tx, id: Text) {
  members.withdraw_invitation(edit tx, id, members.as_staff(staff), database)
  departures.take_off_sheets(edit db, edit tx)
}

export mutation set_role(staff: Staff, edit db: State, edit tx: Tx, id: Text, role: Role) {
  check_may_give(staff, role)
  is_new_role = tx.members.get(id)?.role != role.rank()
  members.set_role(edit tx, id, role.rank(), members.as_staff(staff), database)
  if is_new_role { departures.take_off_sheets(edit db, edit tx) }
}

fn check_may_give(staff: Staff, role: Role) {
  if role is :supervisor | :admin { roles.check_at_least(staff.role, :admin) }
}

// Counts the breaks that disabling this relief would pass on or cancel.
export query breaks_to_come(_: Staff, db: State, now: Now, id: Text) -> Int {
  dismissal.breaks_to_come(db, id, now)
}

// For someone who has left. They're signed out and can't sign in, and past sheets stay.
export mutation set_disabled(
  staff: Staff,
  edit db: State,
  edit tx: Tx,
  id: Text,
  is_disabled: Bool,
) {
  claim if access.works_as(old tx, id, :relief) { only_passes_on(old db, db, id, old tx.now) }
  claim only_passes_on(old db, db, id, old tx.now) or only_trims(old db, db, old tx.now)

  if is_disabled {
    is_relief = access.works_as(tx, id, :relief)
    members.disable(edit tx, id, members.as_staff(staff), database)
    if is_relief {
      dismissal.dismiss(edit db, edit tx, id)
    } else {
      departures.take_off_sheets(edit db, edit tx)
    }
  } else {
    members.enable(edit tx, id, members.as_staff(staff), database)
  }
}

// Who may do what. Queries and mutations ask these functions, and don't test the user themselves.
import calls
import server/backend { Tx, User }
import ./roles { Role }

pub fn is_supervisor(user: User) -> Bool { user.role >= Role.supervisor.rank() }
pub fn is_admin(user: User) -> Bool { user.role >= Role.admin.rank() }

pub fn check_admin(user: User) {
  if not is_admin(user) { fail calls.forbidden("Only an admin can change the plaza.") }
}

// People act for themselves, and a supervisor may act for anyone. `refusal` is what others are
// told.
pub fn check_acts_for(user: User, person: Str, refusal: Str) {
  claim succeeds == (user.id == person or user.role >= Role.supervisor.rank())

  if user.id != person and not is_supervisor(user) { fail calls.forbidden(refusal) }
}

pub fn works_as(tx: Tx, person: Str, role: Role) -> Bool {
  tx.members.get(person) is some(member) and not member.disabled and member.role == role.rank()
}

pub fn check_works_as(tx: Tx, person: Str, role: Role) {
  if tx.members.get(person) is none { fail calls.not_found("That person no longer works here.") }
  if not works_as(tx, person, role) {
    fail calls.forbidden("That's only for someone who works here as a {role.name}.")
  }
}

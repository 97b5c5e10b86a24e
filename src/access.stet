// Who may do what. Queries and mutations ask these functions, and don't test the user themselves.
import calls
import server/backend { Tx, User }
import ./roles { Role }

pub fn is_supervisor(user: User) -> Bool { user.role >= Role.supervisor.rank() }
pub fn is_admin(user: User) -> Bool { user.role >= Role.admin.rank() }

pub fn check_admin(user: User) {
  if not is_admin(user) { fail calls.forbidden("Only an admin can change the plaza.") }
}

// People act for themselves, and a supervisor may act for anyone. `refusal` is what others are
// told.
pub fn check_acts_for(user: User, person: Str, refusal: Str) {
  claim succeeds == (user.id == person or user.role >= Role.supervisor.rank())

  if user.id != person and not is_supervisor(user) { fail calls.forbidden(refusal) }
}

// Fails unless this person works at the plaza, in this role.
pub fn check_works_as(tx: Tx, person: Str, role: Role) {
  member = tx.members.get(person) else fail calls.not_found("That person no longer works here.")
  if member.disabled or member.role != role.rank() {
    fail calls.forbidden("That's only for someone who works here as a {role.name}.")
  }
}

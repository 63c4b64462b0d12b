// Who may see and do what. Queries and mutations get their rows from these functions, and don't
// test the user themselves.
import calls
import server/backend { User }
import ./roles { Role }

pub fn check_is_animator(user: User) {
  if user.role < Role.animator.rank() { fail calls.forbidden("Only the animator can do that.") }
}

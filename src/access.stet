// Who may see and do what. Queries and mutations ask these functions, and don't test the user
// themselves.
import calls
import server/backend { User }
import ./roles { Role }

// An owner is a moderator too.
pub fn is_moderator(user: User) -> Bool { user.role >= Role.moderator.rank() }
pub fn is_owner(user: User) -> Bool { user.role >= Role.owner.rank() }

pub fn check_owner(user: User) {
  if not is_owner(user) { fail calls.forbidden("Only the club's owner can do that.") }
}

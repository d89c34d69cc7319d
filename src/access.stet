// Who may see and do what. Queries and mutations ask these functions, and don't test the user
// themselves. An export that's only for coordinators takes `Staff`.
import calls
import server/backend { User }
import ./roles
import ./state { Helper }

// An owner may add a helper who's missing, or they couldn't record having told them.
pub fn check_may_add(user: User, helper: Helper) {
  if helper.last_day is not none and not roles.is_coordinator(user.role) {
    fail calls.forbidden("Only a coordinator can set a leaving date.")
  }
}

// Checks the name of a helper, a team member or a login, before it's saved. The three differ only
// in whose names count as taken, and in what the refusal says.
import calls
import server/backend { User }
import ./access
import ./account
import ./lookalikes
import ./state { State }

// `saved` is the name that they have now, if any. It may be kept just as it's written, since
// earlier releases saved some that clash or can't be seen. That's also why the type Name can't
// refuse those.
fn check(name: Str, saved: Text?, refusal_if_taken: fn() -> Text?) {
  if name == saved { return }
  if not lookalikes.can_be_seen(name) { fail calls.invalid(state.name_is_needed, field: "name") }
  if refusal_if_taken() is some(refusal) { fail calls.invalid(refusal, field: "name") }
}

pub fn check_helper(db: State, id: Str, name: Str) {
  saved = db.helpers.get(id)?.name
  check(name, saved, () => {
    namesakes = db.helpers.count_by(it => it.name, lookalikes.key(name))
    if not has_others(namesakes, name, saved) { return none }
    "Another helper has that name. Add an initial or a nickname."
  })
}

pub fn check_team_member(db: State, id: Str, name: Str) {
  saved = db.names.get(id)
  check(name, saved, () => {
    namesakes = db.names.count_by(it => it.name, lookalikes.key(name))
    if not has_others(namesakes, name, saved) { return none }
    "Someone else on the team has that name. Add an initial or a nickname."
  })
}

// Someone who is respelling their name is among its namesakes. The rules' proofs need a count here,
// and can't follow a search for the others.
fn has_others(namesakes: Int, name: Str, saved: Text?) -> Bool {
  is_respelled = saved is some(it) and lookalikes.key(it) == lookalikes.key(name)
  namesakes > if is_respelled { 1 } else { 0 }
}

// `id` and `saved` are none for a login that's being added.
pub fn check_login(db: State, user: User, id: Text?, name: Str, saved: Text?) {
  claim succeeds
    == (name == saved or (lookalikes.can_be_seen(name) and not is_login_taken(db, user, name, id)))

  // This looks only at the logins that the user may see, or a refusal would give away someone
  // else's.
  check(name, saved, () => {
    name_key = lookalikes.key(name)
    logins = access.logins(db, user)
    other = try logins.first_where(it => it.id != id and lookalikes.key(it.login.name) == name_key)
    owner = account.name_of(db, other.owner_id)
    "There's already a login called {other.login.name}, which {owner} owns."
  })
}

// Whether a login that this user may see, other than `own_id`, has a name that compares the same.
pub spec fn is_login_taken(db: State, user: User, name: Str, own_id: Text?) -> Bool {
  any id: Text {
    id != own_id
      and access.may_see(db, user, id)
      and db.saved_login(id) is some(other)
      and lookalikes.key(other.name) == lookalikes.key(name)
  }
}

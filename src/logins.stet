// Adding, editing and removing the shared logins.
import calls { Edit, Seen }
import server/backend { Tx, User }
import server/private_rows { Private }
import ./access
import ./account
import ./history
import ./lookalikes
import ./state { DaysAllowed, Kind, Login, Name, State }

// There's no field for notes, where someone might be tempted to put the password.
pub data Details { name: Name, kind: Kind = :social, days_allowed: DaysAllowed = 3 }

pub fn Details.new(login: Login) -> Details {
  Details { name: login.name, kind: login.kind, days_allowed: login.days_allowed }
}

// Whoever adds a login owns it. Returns its id.
export mutation add(user: User, edit db: State, edit tx: Tx, details: Details) -> Text {
  access.check_is_on_team(db, user)
  Details { name, kind, days_allowed } = details
  check_name_is_free(db, user, name)
  id = tx.new_id()
  db.logins.insert(id, Private(user.id, Login { name, kind, days_allowed }))
  history.record(edit db, edit tx, id, :added)
  id
}

export mutation update(
  user: User,
  edit db: State,
  edit tx: Tx,
  id: Text,
  change: Edit<Details>,
) -> Details {
  saved = access.own_login(db, user, id)
  details = change.over(Details(saved))
  Details { name, kind, days_allowed } = details

  // It may keep the name that it has, even if that's repeated.
  if name != saved.name { check_name_is_free(db, user, name, own_id: id) }
  db.logins.put(id, Private(user.id, Login { ..saved, name, kind, days_allowed }))
  if days_allowed != saved.days_allowed {
    history.record(edit db, edit tx, id, :allowed(days_allowed))
  }

  details
}

export mutation remove(user: User, edit db: State, id: Text, seen: Seen<Details>) {
  saved = access.own_login(db, user, id)
  seen.check_unchanged(Details(saved))
  if not saved.told.is_empty() {
    fail calls.invalid(
      "Helpers still know this password. Confirm a change that shuts them out first."
    )
  }

  db.logins.remove(id)
  _ = db.history.remove_range(:under(id))
}

// The ids of the logins whose names are repeated in this user's list.
export query repeated(user: User, db: State) -> List<Text> {
  name_keys = access.logins(db, user).map(it => (it.id, lookalikes.key(it.login.name)))
  var counts = Map<Text, Int>()
  for (_, name_key) in name_keys { counts.get_or_insert(name_key, 0) += 1 }
  name_keys.filter(((_, name_key)) => counts[name_key] > 1).map(((id, _)) => id)
}

// This looks only at the logins that the user may see, or a refusal would give away someone else's.
fn check_name_is_free(db: State, user: User, name: Str, own_id: Text? = none) {
  name_key = lookalikes.key(name)
  for other in access.logins(db, user) {
    if other.id != own_id and lookalikes.key(other.login.name) == name_key {
      owner = account.name_of(db, other.owner_id)
      fail calls.invalid(
        "There's already a login called {other.login.name}, which {owner} owns.",
        field: "name",
      )
    }
  }
}

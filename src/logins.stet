// Adding, editing and removing the shared logins.
import calls { Edit, Seen }
import server/backend { Tx, User }
import server/private_rows { Private }
import ./access
import ./history
import ./lookalikes
import ./naming
import ./state { DaysAllowed, Kind, Login, Name, State }

// There's no field for notes, where someone might be tempted to put the password.
pub data Details { name: Name, kind: Kind = :social, days_allowed: DaysAllowed = 3 }

pub fn Details.new(login: Login) -> Details {
  Details { name: login.name, kind: login.kind, days_allowed: login.days_allowed }
}

// Whoever adds a login owns it. Returns its id.
export mutation add(user: User, edit db: State, edit tx: Tx, details: Details) -> Text {
  claim succeeds
    == (db.names.has(user.id)
      and lookalikes.can_be_seen(details.name)
      and not naming.is_login_taken(old db, user, details.name, none))
  claim if fails { identical(db, old db) }

  access.check_is_on_team(db, user)
  Details { name, kind, days_allowed } = details
  naming.check_login(db, user, none, name, none)
  id = tx.new_id()
  db.logins.insert(id, Private(user.id, Login { name, kind, days_allowed }))
  history.record(edit db, edit tx, id, :added)
  id
}

export mutation update(
  user: User,
  edit db: State,
  edit tx: Tx,
  id: Text,
  change: Edit<Details>,
) -> Details {
  claim if succeeds {
    db.saved_login(id) is some(login)
      and ((old db).saved_login(id)?.name == login.name
        or not naming.is_login_taken(old db, user, login.name, id))
  }

  // It edits nothing else. The rules' proofs go by these claims.
  claim if succeeds { db.differs_only_in_login(old db, id) }
  claim if succeeds {
    (old db).logins.row(id)?.owner == user.id
      and (old db).saved_login(id) is some(before)
      and db.saved_login(id) is some(after)
      and identical(after, Login {
        ..before,
        name: result.name,
        kind: result.kind,
        days_allowed: result.days_allowed,
      })
      and (after.name == before.name or lookalikes.can_be_seen(after.name))
  }

  claim if fails { identical(db, old db) }

  saved = access.own_login(db, user, id)
  details = change.over(Details(saved))
  Details { name, kind, days_allowed } = details
  naming.check_login(db, user, id, name, saved.name)
  db.logins.put(id, Private(user.id, Login { ..saved, name, kind, days_allowed }))
  if days_allowed != saved.days_allowed {
    history.record(edit db, edit tx, id, :allowed(days_allowed))
  }

  details
}

export mutation remove(user: User, edit db: State, id: Text, seen: Seen<Details>) {
  saved = access.own_login(db, user, id)
  seen.check_unchanged(Details(saved))
  if not saved.told.is_empty() {
    fail calls.invalid(
      "Helpers still know this password. Confirm a change that shuts them out first."
    )
  }

  db.logins.remove(id)
  _ = db.history.remove_range(:under(id))
}

// ## Repeated names

// The ids of the logins whose names are repeated in this user's list.
export query repeated(user: User, db: State) -> List<Text> {
  claim succeeds and every id: Text {
    result.has(id)
      == (access.may_see(db, user, id)
        and db.saved_login(id) is some(login)
        and naming.is_login_taken(db, user, login.name, id))
  }

  ids_with_repeats(access.logins(db, user)
    .map(it => Named { id: it.id, name_key: lookalikes.key(it.login.name) }))
}

data Named { id: Text, name_key: Text }

fn ids_with_repeats(named: [Named]) -> List<Text> {
  claim every id in result {
    any one in named {
      one.id == id and any other in named { other.id != id and other.name_key == one.name_key }
    }
  }

  claim every one in named {
    every other in named {
      if other.id != one.id and other.name_key == one.name_key { result.has(one.id) }
    }
  }

  // This keeps one login for each name, so a name is repeated if any other login has it.
  one_for_each = Map.of(named, it => (it.name_key, it.id))
  others = named.filter(it => one_for_each.get(it.name_key) != it.id)
  repeats = Set.of(others.map(it => it.name_key))
  named.filter(it => repeats.has(it.name_key)).map(it => it.id)
}

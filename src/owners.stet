// Handing a login from one owner to another.
import calls { Seen }
import unicode
import server/backend { Now, Tx, User }
import server/private_rows { Private }
import ./access
import ./account
import ./history
import ./reports
import ./state { State }

pub data Owner { key id: Text, name: Text, is_invited: Bool }
pub data Ownership { login_id: Text, owner_id: Text }

// Everyone who could take a login over.
export query list(_: User, db: State) -> List<Owner> {
  ids = db.names.all().keys().filter(id => not db.disabled.has(id))
  owners =
    ids.map(id => Owner { id, name: account.name_of(db, id), is_invited: db.invited.has(id) })
  owners.sorted_by(owner => unicode.name_key(owner.name))
}

// The ids of those in the list who are off on the day that this login first needs cover.
export query also_off(user: User, now: Now, db: State, id: Text) -> List<Text> {
  claim if succeeds {
    access.may_see(db, user, id) and every person_id in result {
      reports.one(user, now, db, id).plan.cover_day is some(cover_day)
        and db.saved_days_off(person_id).is_off(cover_day)
    }
  }

  day = reports.one(user, now, db, id).plan.cover_day else return []
  ids = list(user, db).map(owner => owner.id)
  ids.filter(person_id => access.is_off_on_cover_day(db, person_id, day))
}

export mutation hand_over(
  user: User,
  edit db: State,
  edit tx: Tx,
  seen: Seen<Ownership>,
  owner_id: Text,
) {
  spec id = seen.value.login_id
  claim if succeeds {
    access.may_see(old db, user, id)
      and db.names.has(owner_id)
      and db.logins.row(id)?.owner == owner_id
      and identical(db.saved_login(id), (old db).saved_login(id))
  }

  // It edits nothing else. The rules' proofs go by these claims.
  claim if succeeds {
    identical(db, State { ..old db, logins: db.logins, history: db.history })
      and db.logins.differs_only_at((old db).logins, id)
      and db.only_adds_history(old db, id)
  }

  login_id = seen.value.login_id
  visible = access.login_to_hand_over(db, user, login_id)
  seen.check_unchanged(Ownership { login_id, owner_id: visible.owner_id })
  if not db.names.has(owner_id) or db.disabled.has(owner_id) {
    fail calls.invalid("Choose someone who is on the team.", field: "owner_id")
  }

  if owner_id == visible.owner_id {
    fail calls.invalid("They own it already.", field: "owner_id")
  }

  db.logins.put(login_id, Private(owner_id, visible.login))
  history.record(edit db, edit tx, login_id, :handed_to(account.name_of(db, owner_id)))
}

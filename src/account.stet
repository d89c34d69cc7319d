// Signing in, and a user's own account.
import calls { Edit }
import server/backend { Password, Session, User }
import ./lookalikes
import ./roles
import ./roles { Role }
import ./state { database, State }

pub type UserName = state.Name

pub fn name_of(db: State, user_id: Str) -> Text { db.names.get(user_id) else "" }

const name_is_taken = "Someone else on the team has that name. Add an initial or a nickname."

// Someone may keep the name that they have, even if it clashes or can't be seen. A refusal undoes
// the whole change.
pub fn set_name(edit db: State, user_id: Str, name: UserName) {
  is_kept = db.names.get(user_id) == name
  if not is_kept { lookalikes.check_can_be_seen(name) }
  db.names.put(user_id, name)
  if not is_kept and db.names.count_by(it => it.name, lookalikes.key(name)) > 1 {
    fail calls.invalid(name_is_taken, field: "name")
  }
}

pub data Profile { name: UserName, is_coordinator: Bool, is_admin: Bool }

export query me(user: User, db: State) -> Profile {
  Profile {
    name: db.names.get(user.id) else panic("every account is given a name"),
    is_coordinator: roles.is_coordinator(user.role),
    is_admin: user.role >= Role.admin.rank(),
  }
}

export mutation rename(user: User, edit db: State, change: Edit<UserName>) -> UserName {
  name = change.over(me(user, db).name)
  set_name(edit db, user.id, name)
  name
}

// Any account can read the helpers' leaving dates, so a coordinator has to invite each of them. The
// page never calls this, but whoever does is told why not.
export mutation join(
  edit _session: Session,
  name: UserName,
  email: Text,
  password: Password,
  code: Text?,
) by anyone {
  safe to repeat

  // These name the request's fields, so an underscore on one would turn this refusal into a 400.
  _ = (name, email, password, code)
  fail calls.forbidden("You need an invitation to join.")
}

export mutation sign_in(edit session: Session, email: Text, password: Password) by anyone {
  safe to repeat

  backend.sign_in(edit session, email, password, database)
}

export mutation change_password(
  edit session: Session,
  user: User,
  old_password: Password,
  new_password: Password,
) {
  backend.change_password(edit session, user, old_password, new_password, database, (_, _) => {})
}

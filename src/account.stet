// Signing in, and a user's own account.
import calls { Edit }
import server/backend { Password, Session, User }
import ./naming
import ./roles
import ./roles { Role }
import ./state { database, Name, State }

pub fn name_of(db: State, user_id: Str) -> Text { db.names.get(user_id) else "" }

pub fn set_name(edit db: State, user_id: Str, name: Name) {
  naming.check_team_member(db, user_id, name)
  db.names.put(user_id, name)
}

pub data Profile { name: Name, is_coordinator: Bool, is_admin: Bool }

export query me(user: User, db: State) -> Profile {
  Profile {
    name: db.names.get(user.id) else panic("every account is given a name"),
    is_coordinator: roles.is_coordinator(user.role),
    is_admin: user.role >= Role.admin.rank(),
  }
}

export mutation rename(user: User, edit db: State, change: Edit<Name>) -> Name {
  name = change.over(me(user, db).name)
  set_name(edit db, user.id, name)
  name
}

// Any account can read the helpers' leaving dates, so a coordinator has to invite each of them. The
// page never calls this, but whoever does is told why not.
export mutation join(
  edit _session: Session,
  name: Name,
  email: Text,
  password: Password,
  code: Text?,
) by anyone {
  safe to repeat

  // These name the request's fields, so an underscore on one would turn this refusal into a 400.
  _ = (name, email, password, code)
  fail calls.forbidden("You need an invitation to join.")
}

export mutation sign_in(edit session: Session, email: Text, password: Password) by anyone {
  safe to repeat

  backend.sign_in(edit session, email, password, database)
}

export mutation change_password(
  edit session: Session,
  user: User,
  old_password: Password,
  new_password: Password,
) {
  backend.change_password(edit session, user, old_password, new_password, database, (_, _) => {})
}

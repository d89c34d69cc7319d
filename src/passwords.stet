// Who knows each login's password. The password itself never comes here.
import calls
import time
import server/backend { Now, User }
import server/private_rows { Private }
import ./access
import ./helpers
import ./state { Login, State }

// A helper who counts as knowing the password.
pub data Holder { key id: Text, name: Text, told_on: time.Date, last_day: time.Date? }

// They're in the order that they leave, and those with no date come last.
pub fn holders(db: State, login: Login) -> List<Holder> {
  everyone = login.told.map((id, told_on) => {
    helper = db.helpers.get(id) else panic("a helper who knows a password isn't removed")
    Holder { id, name: helper.name, told_on, last_day: helper.last_day }
  })

  everyone.sorted_by(
    holder => (holder.last_day is none, holder.last_day else holder.told_on, holder.name[..])
  )
}

// Someone who has left can be recorded too, since an owner may only find out afterward.
export mutation record_told(
  user: User,
  now: Now,
  edit db: State,
  id: Text,
  helper_ids: List<Text>,
) {
  var login = access.own_login(db, user, id)
  if helper_ids.is_empty() { fail calls.invalid("Choose who was told.") }

  helpers.check_exist(db, helper_ids)
  login.tell(helper_ids, db.today(now))
  db.logins.put(id, Private(user.id, login))
}

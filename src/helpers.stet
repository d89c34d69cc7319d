// The telethon's helpers, and their leaving dates. Helpers have no accounts.
import calls { Edit, Seen }
import server/backend { Staff, Tx, User }
import ../share/timing { Day }
import ./access
import ./naming
import ./state { Helper, Job, Name, State }

pub data Details { name: Name, job: Job = "", last_day: Day? = none }
pub data ListedHelper { key id: Text, details: Details }

fn Details.new(helper: Helper) -> Details {
  Details { name: helper.name, job: helper.job, last_day: helper.last_day }
}

fn Details.to_helper(self) -> Helper { Helper { name: @name, job: @job, last_day: @last_day } }

export query list(_: User, db: State) -> List<ListedHelper> {
  db.helpers
    .all_by(it => it.name)
    .map(row => ListedHelper { id: row.key(), details: Details(row.value()) })
}

export mutation add(user: User, edit db: State, edit tx: Tx, details: Details) -> Text {
  helper = details.to_helper()
  access.check_may_add(user, helper)
  id = tx.new_id()
  naming.check_helper(db, id, helper.name)
  db.helpers.insert(id, helper)
  id
}

export mutation update(_: Staff, edit db: State, id: Text, change: Edit<Details>) -> Details {
  details = change.over(Details(find(db, id)))
  naming.check_helper(db, id, details.name)
  db.helpers.put(id, details.to_helper())
  details
}

export mutation remove(staff: Staff, edit db: State, seen: Seen<ListedHelper>) {
  claim if succeeds {
    every login_id: Text {
      if db.saved_login(login_id) is some(login) { not login.told.has(seen.value.id) }
    }
  }

  id = seen.value.id
  seen.check_unchanged(ListedHelper { id, details: Details(find(db, id)) })
  if access.every_login(db, staff).first_where(it => it.login.told.has(id)) is some(known) {
    name = seen.value.details.name
    fail calls.invalid(
      "{name} still knows the password for {known.login.name}. Set their last day instead."
    )
  }

  db.helpers.remove(id)
}

// Names each of these helpers once, and refuses if any of them isn't on the list.
pub fn names(db: State, ids: [Text]) -> List<Text> {
  claim succeeds == every id in ids { db.helpers.has(id) }

  var found = List<Text>()
  for id in Set.of(ids) {
    helper = db.helpers.get(id)
      else fail calls.invalid("One of those helpers has been removed. Please choose again.")
    found.push(helper.name)
  }

  found
}

fn find(db: State, id: Str) -> Helper {
  db.helpers.get(id) else fail calls.not_found("That helper has been removed.")
}

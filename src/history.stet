// What has been done to each login, and by whom.
import time
import server/backend { Tx, User }
import server/private_rows { Private }
import ./access
import ./account
import ./state { Entry, Event, State }

pub data ListedEntry { key id: Text, day: time.Date, by: Text, event: Event }

// Call this in the change that it describes.
pub fn record(edit db: State, edit tx: Tx, login_id: Str, take event: Event) {
  claim identical(db, State { ..old db, history: db.history })
  claim db.only_adds_history(old db, login_id)

  entry = Entry { day: db.today(tx.now), by: account.name_of(db, tx.user_id), event }
  db.history.insert((login_id, tx.new_id()), Private(login_id, entry))
}

// The newest comes first.
export query of_login(user: User, db: State, id: Text) -> List<ListedEntry> {
  claim succeeds == access.may_see(db, user, id)
  claim if succeeds {
    every shown in result {
      db.has_entry(id, Entry { day: shown.day, by: shown.by, event: shown.event })
    }
  }

  access.history(db, access.login(db, user, id)).reversed().map(((entry_id, entry)) => {
    ListedEntry { id: entry_id, day: entry.day, by: entry.by, event: entry.event }
  })
}

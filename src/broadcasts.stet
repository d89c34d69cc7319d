// The broadcast days, on which no password may change, and the time zone in which days begin.
import calls { Edit, Seen }
import time
import tzdata
import server/backend { Now, Staff, User }
import ../share/timing { Day }
import ./state { Name, State }

pub data Broadcast { key day: time.Date, title: Text }
pub data Schedule { today: time.Date, time_zone: Text, broadcasts: List<Broadcast> }

// A longer run is far more likely to be a mistyped month or year.
const max_days_at_once = 31

export query schedule(_: User, now: Now, db: State) -> Schedule {
  Schedule {
    today: db.today(now),
    time_zone: db.time_zone,
    broadcasts: db.broadcasts.all().map(row => Broadcast { day: row.key(), title: row.value() }),
  }
}

// A day that's listed already keeps its title.
export mutation add(_: Staff, now: Now, edit db: State, title: Name, first: Day, last: Day?) {
  end = last else first
  if first < db.today(now) {
    fail calls.invalid("That day has already passed.", field: "first")
  }

  if end < first {
    fail calls.invalid("The last day can't be before the first.", field: "last")
  }

  if time.days_between(first, end) >= max_days_at_once {
    fail calls.invalid("Add up to {max_days_at_once} days at a time.", field: "last")
  }

  new_days = first.through(end).filter(day => not db.broadcasts.has(day))
  if new_days.is_empty() {
    fail calls.invalid("That's already on the list.", field: "first")
  }

  for day in new_days { db.broadcasts.put(day, title) }
}

export mutation remove(_: Staff, edit db: State, seen: Seen<Broadcast>) {
  day = seen.value.day
  title = db.broadcasts.get(day) else return
  seen.check_unchanged(Broadcast { day, title })
  db.broadcasts.remove(day)
}

export query time_zones(_: Staff) -> List<Text> { tzdata.names() }

export mutation set_time_zone(_: Staff, edit db: State, change: Edit<Text?>) -> Text? {
  name = change.over(some(db.time_zone)) else ""
  if tzdata.load(name) is none { fail calls.invalid("Choose a time zone from the list.") }
  db.time_zone = name
  name
}

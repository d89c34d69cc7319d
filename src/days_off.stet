// Each team member's weekly days off and absences. access.stet says who may see and change them.
import calls { Edit }
import time
import server/backend { Now, Tx, User }
import server/private_rows { Private }
import ../share/rota { Absence, Rota, Weekday }
import ../share/timing { Day }
import ./access
import ./account
import ./state { State }

pub data PersonRota { person_id: Text, name: Text, today: time.Date, rota: Rota }

const max_days_absent = 92

// Absences are saved in the order that they were entered, and shown in the order that they start.
pub fn in_order(saved: Rota) -> Rota {
  Rota { ..saved, absences: saved.absences.sorted_by(it => (it.first, it.last)) }
}

export query mine(user: User, now: Now, db: State) -> PersonRota {
  of_person(user, now, db, user.id)
}

export query of_person(user: User, now: Now, db: State, id: Text) -> PersonRota {
  rota = in_order(access.days_off(db, user, id))
  PersonRota { person_id: id, name: account.name_of(db, id), today: db.today(now), rota }
}

export mutation set_weekly(
  user: User,
  edit db: State,
  id: Text,
  change: Edit<List<Weekday>>,
) -> List<Weekday> {
  saved = access.days_off(db, user, id)
  weekdays = Set.of(change.over(saved.weekdays_off)).keys().sorted()
  db.days_off.put(id, Private(id, Rota { ..saved, weekdays_off: weekdays }))
  weekdays
}

export mutation add_absence(
  user: User,
  edit db: State,
  edit tx: Tx,
  id: Text,
  first: Day,
  last: Day,
) {
  var saved = access.days_off(db, user, id)
  if first < db.today(tx.now) {
    fail calls.invalid("That day has already passed.", field: "first")
  }

  if last < first {
    fail calls.invalid("The last day can't be before the first.", field: "last")
  }

  if time.days_between(first, last) >= max_days_absent {
    fail calls.invalid("An absence can last up to {max_days_absent} days.", field: "last")
  }

  saved.absences.push(Absence { id: tx.new_id(), first, last })
  db.days_off.put(id, Private(id, saved))
}

// An absence is never edited, so its id says all that the person saw.
export mutation remove_absence(user: User, edit db: State, id: Text, absence_id: Text) {
  var saved = access.days_off(db, user, id)
  saved.absences.retain(absence => absence.id != absence_id)
  db.days_off.put(id, Private(id, saved))
}

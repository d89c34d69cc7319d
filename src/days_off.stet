// Each team member's weekly days off and absences. access.stet says who may see and change them.
import calls { Edit }
import time
import server/backend { Now, Tx, User }
import server/private_rows { Private }
import ../share/rota { Absence, Rota, Weekday }
import ./access
import ./account
import ./state { Away, Day, DaysOff, State }

pub data PersonRota { person_id: Text, name: Text, today: time.Date, rota: Rota }

const max_days_absent = 92

// The absences are in the order that they start.
pub fn rota_of(saved: DaysOff) -> Rota {
  absences = saved.absences.map(away => Absence { id: away.id, first: away.first, last: away.last })
  Rota { weekdays_off: saved.weekdays, absences: absences.sorted_by(it => (it.first, it.last)) }
}

export query mine(user: User, now: Now, db: State) -> PersonRota {
  of_person(user, now, db, user.id)
}

export query of_person(user: User, now: Now, db: State, id: Text) -> PersonRota {
  rota = rota_of(access.days_off(db, user, id))
  PersonRota { person_id: id, name: account.name_of(db, id), today: db.today(now), rota }
}

export mutation set_weekly(
  user: User,
  edit db: State,
  id: Text,
  change: Edit<List<Weekday>>,
) -> List<Weekday> {
  saved = access.days_off(db, user, id)
  weekdays = Set.of(change.over(saved.weekdays)).keys().sorted()
  db.days_off.put(id, Private(id, DaysOff { ..saved, weekdays }))
  weekdays
}

export mutation add_absence(
  user: User,
  edit db: State,
  edit tx: Tx,
  id: Text,
  first: Day,
  last: Day,
) {
  var saved = access.days_off(db, user, id)
  if first < db.today(tx.now) {
    fail calls.invalid("That day has already passed.", field: "first")
  }

  if last < first {
    fail calls.invalid("The last day can't be before the first.", field: "last")
  }

  if time.days_between(first, last) >= max_days_absent {
    fail calls.invalid("An absence can last up to {max_days_absent} days.", field: "last")
  }

  saved.absences.push(Away { id: tx.new_id(), first, last })
  db.days_off.put(id, Private(id, saved))
}

// An absence is never edited, so its id says all that the person saw.
export mutation remove_absence(user: User, edit db: State, id: Text, absence_id: Text) {
  var saved = access.days_off(db, user, id)
  saved.absences.retain(away => away.id != absence_id)
  db.days_off.put(id, Private(id, saved))
}

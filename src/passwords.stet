// Who knows each login's password. The password itself never comes here.
import calls { Seen }
import time
import server/backend { Tx, User }
import server/private_rows { Private }
import ../share/timing { Day, has_left }
import ./access
import ./helpers
import ./history
import ./state { Login, State }
import ./wall_clock { WallClock }

// A helper who counts as knowing the password.
pub data Holder {
  key id: Text,
  name: Text,
  told_at: Moment,     // so that being told again on the same day changes the Knowledge
  told_on: time.Date,  // in the time zone that the telethon has now
  last_day: time.Date?,
}

// All that confirming a change depends on. If any of it has moved on since the owner looked,
// they're asked to look again.
pub data Knowledge {
  login_id: Text,
  today: time.Date,
  holders: List<Holder>,
  changed_on: List<time.Date>,
}

pub fn Knowledge.new(db: State, clock: WallClock, login_id: Str, login: Login) -> Knowledge {
  Knowledge {
    login_id,
    today: clock.today,
    holders: holders(db, clock, login),
    changed_on: login.changed_on,
  }
}

// Whatever else has happened since the owner looked, a change clears the people that it would have
// cleared then. Nothing calls this.
pub fn knowledge_settles_who_is_cleared(
  then: (State, WallClock, Login),
  now: (State, WallClock, Login),
  login_id: Text,
  helper_id: Text,
  day: time.Date,
) -> ProofOnly<Bool> {
  claim result

  seen = Knowledge(then.0, then.1, login_id, then.2)
  if seen != Knowledge(now.0, now.1, login_id, now.2) { return proof_only(true) }
  proof_only(
    state.is_cleared(then.2, helper_id, day, then.1)
      == state.is_cleared(now.2, helper_id, day, now.1)
  )
}

// Everyone who is recorded as told is there, with their own name and dates, and nobody else is.
pub spec fn are_the_holders(found: [Holder], db: State, clock: WallClock, login: Login) -> Bool {
  found.size == login.told.size
    and (every id, _ in login.told {
      any holder in found { holder.id == id }
    })
    and every holder in found {
      login.told.get(holder.id) == holder.told_at
        and holder.told_on == clock.date_of(holder.told_at)
        and db.helpers.row(holder.id) is some(helper)
        and holder.name == helper.name
        and holder.last_day == helper.last_day
    }
}

// They're in the order that they leave, and those with no date come last.
fn holders(db: State, clock: WallClock, login: Login) -> List<Holder> {
  claim are_the_holders(result, db, clock, login)

  everyone = login.told.map((id, told_at) => {
    helper = db.helpers.get(id) else panic("a helper who knows a password isn't removed")
    Holder {
      id,
      name: helper.name,
      told_at,
      told_on: clock.date_of(told_at),
      last_day: helper.last_day,
    }
  })

  everyone.sorted_by(
    holder => (holder.last_day is none, holder.last_day else holder.told_on, holder.name[..])
  )
}

pub data Waiter { key id: Text, name: Text, last_day: time.Date? }

pub spec fn is_waiting(waiter: Waiter, db: State, login: Login, day: time.Date) -> Bool {
  login.waiting.has(waiter.id)
    and db.helpers.row(waiter.id) is some(helper)
    and waiter.name == helper.name
    and waiter.last_day == helper.last_day
    and not (helper.last_day is some(last_day) and last_day < day)
}

// Those who are locked out until they're told the new password, and hadn't left by this day.
pub fn waiting(db: State, login: Login, day: time.Date) -> List<Waiter> {
  claim every waiter: Waiter { result.has(waiter) == is_waiting(waiter, db, login, day) }

  var waiters = List<Waiter>()
  for id in login.waiting {
    invariant every waiter: Waiter {
      waiters.has(waiter) == (is_waiting(waiter, db, login, day) and not _rest.has(waiter.id))
    }

    helper = db.helpers.get(id) else continue
    if has_left(helper.last_day, day) { continue }
    waiters.push(Waiter { id, name: helper.name, last_day: helper.last_day })
  }

  waiters.sorted_by(waiter => waiter.name[..])
}

// For a helper who doesn't need the new password after all.
export mutation stop_waiting(user: User, edit db: State, id: Text, helper_id: Text) {
  var login = access.own_login(db, user, id)
  _ = login.waiting.swap_remove(helper_id)
  db.logins.put(id, Private(user.id, login))
}

// Someone who has left can be recorded too, since an owner may only find out afterward.
export mutation record_told(
  user: User,
  edit db: State,
  edit tx: Tx,
  id: Text,
  helper_ids: List<Text>,
) {
  spec is_owner = old db.logins.row(id)?.owner == user.id
  spec are_listed = every helper_id in helper_ids { old db.helpers.has(helper_id) }
  claim succeeds == (is_owner and helper_ids.size > 0 and are_listed)

  // The rules' proofs go by these claims, and not by the code. Without the one about the name, they
  // couldn't tell that the login isn't given a name that can't be seen.
  claim if succeeds { db.differs_only_in_login(old db, id) }
  claim if succeeds { db.saved_login(id)?.name == (old db).saved_login(id)?.name }
  claim if succeeds {
    (old db).saved_login(id) is some(before)
      and db.saved_login(id) is some(after)
      and state.is_told(before, after, helper_ids, old tx.now)
      and state.nobody_is_forgotten(before, after, (old db).clock(old tx.now))
  }

  var login = access.own_login(db, user, id)
  if helper_ids.is_empty() { fail calls.invalid("Choose who was told.") }

  names = helpers.names(db, helper_ids)
  login.tell(helper_ids, tx.now)
  db.logins.put(id, Private(user.id, login))
  history.record(edit db, edit tx, id, :told(names))
}

export mutation confirm_change(
  user: User,
  edit db: State,
  edit tx: Tx,
  seen: Seen<Knowledge>,
  day: Day,
  helper_ids: List<Text>,
) {
  spec login_id = seen.value.login_id
  spec then = (old db).clock(old tx.now)
  claim succeeds
    == (old db.logins.row(login_id)?.owner == user.id
      and (old db).saved_login(login_id) is some(login)
      and seen.value == Knowledge(old db, then, login_id, login)
      and is_change_day(old db, login, day, then.today)
      and every helper_id in helper_ids { old db.helpers.has(helper_id) })

  // As in `record_told`, the rules' proofs go by these claims, including the one about the name.
  claim if succeeds { db.differs_only_in_login(old db, login_id) }
  claim if succeeds {
    db.saved_login(login_id)?.name == (old db).saved_login(login_id)?.name
  }

  claim if succeeds {
    (old db).saved_login(login_id) is some(before)
      and db.saved_login(login_id) is some(after)
      and state.is_confirmed(before, after, day, helper_ids, then)
      and state.nobody_is_forgotten(before, after, then)
  }

  id = seen.value.login_id
  var login = access.own_login(db, user, id)
  clock = db.clock(tx.now)
  seen.check_unchanged(Knowledge(db, clock, id, login))
  check_change_day(db, login, day, clock.today)
  names = helpers.names(db, helper_ids)
  login.confirm_change(day, helper_ids, clock)
  spec confirmed = login
  db.logins.put(id, Private(user.id, login))
  history.record(edit db, edit tx, id, :changed(day))
  if not names.is_empty() { history.record(edit db, edit tx, id, :told(names)) }

  // Adding to the history leaves the login as it was put. Without this step, the prover takes a
  // minute longer to carry `is_confirmed` over to what's saved.
  prove identical(db.saved_login(id), some(confirmed))
}

spec fn is_change_day(db: State, login: Login, day: time.Date, today: time.Date) -> Bool {
  is_latest = day == today or every confirmed in login.changed_on { confirmed <= day }
  day <= today and not db.broadcasts.has(day) and is_latest
}

fn check_change_day(db: State, login: Login, day: time.Date, today: time.Date) {
  claim succeeds == is_change_day(db, login, day, today)

  if day > today {
    fail calls.invalid("Confirm a change once you've made it.", field: "day")
  }

  if db.broadcasts.has(day) {
    fail calls.invalid("That's a broadcast day, when nothing may change.", field: "day")
  }

  if day < today and login.changed_on.any(confirmed => confirmed > day) {
    fail calls.invalid("A later change has already been confirmed.", field: "day")
  }
}

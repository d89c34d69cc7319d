// What the screens show of each login. Plans aren't saved, but are made afresh for each day.
import time
import unicode
import server/backend { Now, User }
import ../share/rota { Rota }
import ./access
import ./access { VisibleLogin }
import ./account
import ./days_off
import ./logins { Details }
import ./outlook { Outlook }
import ./owners { Ownership }
import ./passwords { Knowledge, Waiter }
import ./planner { Calendar }
import ./plans { Plan }
import ./state { State }
import ./wall_clock { WallClock }

pub data Report {
  key id: Text,
  details: Details,
  owner: Text,
  ownership: Ownership,
  owner_rota: Rota,
  is_owner_disabled: Bool,
  is_owner_invited: Bool,
  is_mine: Bool,
  today: time.Date,
  knowledge: Knowledge,

  // Everyone who is waiting for the password, and hadn't left by the last confirmed change. One who
  // has left since may have been given it at a change that isn't confirmed yet.
  waiters: List<Waiter>,
  plan: Plan,
}

// Whether a report follows from what's saved. `Plan.new`, `plans.calendar` and `plans.availability`
// have their own claims.
spec fn is_right(shown: Report, db: State, clock: WallClock, calendar: Calendar) -> Bool {
  opaque

  owner = plans.availability(db.saved_days_off(shown.ownership.owner_id))
  db.saved_login(shown.id) is some(login)
    and db.logins.row(shown.id)?.owner == shown.ownership.owner_id
    and shown.is_owner_disabled == db.disabled.has(shown.ownership.owner_id)
    and shown.is_owner_invited == db.invited.has(shown.ownership.owner_id)
    and shown.today == clock.today
    and shown.details.name == login.name
    and shown.details.days_allowed == login.days_allowed
    and shown.knowledge.login_id == shown.id
    and passwords.are_the_holders(shown.knowledge.holders, db, clock, login)
    and shown.plan
      == Plan(calendar, owner, login.days_allowed, shown.knowledge.holders, shown.waiters)
    and every waiter: Waiter {
      shown.waiters.has(waiter)
        == (passwords.is_waiting(waiter, db, login, clock.today)
          or login.changed_on.max() is some(day) and passwords.is_waiting(waiter, db, login, day))
    }
}

export query all(user: User, now: Now, db: State) -> List<Report> {
  spec then = db.clock(now)
  spec days = plans.calendar(db, then.today)
  claim succeeds and every shown in result { is_right(shown, db, then, days) }
  claim succeeds and every id: Text {
    access.may_see(db, user, id) == any shown in result { shown.id == id }
  }

  clock = db.clock(now)
  calendar = plans.calendar(db, clock.today)
  reports = access.logins(db, user).map(visible => report(db, user, visible, clock, calendar))
  reports.sorted_by(it => unicode.name_key(it.details.name))
}

export query one(user: User, now: Now, db: State, id: Text) -> Report {
  spec then = db.clock(now)
  claim succeeds == access.may_see(db, user, id)
  claim if succeeds {
    result.id == id and is_right(result, db, then, plans.calendar(db, then.today))
  }

  clock = db.clock(now)
  report(db, user, access.login(db, user, id), clock, plans.calendar(db, clock.today))
}

fn report(
  db: State,
  user: User,
  visible: VisibleLogin,
  clock: WallClock,
  calendar: Calendar,
) -> Report {
  claim result.id == visible.id
  claim if access.is_as_saved(db, visible) { is_right(result, db, clock, calendar) }

  saved_days_off = access.owners_days_off(db, visible)
  Outlook { knowledge, waiters, plan } =
    take Outlook(db, clock, calendar, visible.id, visible.login, saved_days_off)
  Report {
    id: visible.id,
    details: Details(visible.login),
    owner: account.name_of(db, visible.owner_id),
    ownership: Ownership { login_id: visible.id, owner_id: visible.owner_id },
    owner_rota: days_off.in_order(saved_days_off),
    is_owner_disabled: db.disabled.has(visible.owner_id),
    is_owner_invited: db.invited.has(visible.owner_id),
    is_mine: access.owns(user, visible),
    today: clock.today,
    knowledge,
    waiters,
    plan,
  }
}

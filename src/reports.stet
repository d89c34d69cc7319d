// What the screens show of each login. Plans aren't saved, but are made afresh for each day.
import time
import unicode
import server/backend { Now, User }
import ./access
import ./access { VisibleLogin }
import ./account
import ./logins { Details }
import ./owners { Ownership }
import ./passwords { Knowledge, Waiter }
import ./planner { Calendar }
import ./plans { Plan }
import ./state { State }
import ./wall_clock { WallClock }

pub data Report {
  key id: Text,
  details: Details,
  owner: Text,
  ownership: Ownership,
  is_owner_disabled: Bool,
  is_mine: Bool,
  today: time.Date,
  knowledge: Knowledge,
  waiting: List<Waiter>,
  plan: Plan,
}

export query all(user: User, now: Now, db: State) -> List<Report> {
  clock = db.clock(now)
  calendar = plans.calendar(db, clock.today)
  reports = access.logins(db, user).map(visible => report(db, user, visible, clock, calendar))
  reports.sorted_by(it => unicode.name_key(it.details.name))
}

export query one(user: User, now: Now, db: State, id: Text) -> Report {
  clock = db.clock(now)
  report(db, user, access.login(db, user, id), clock, plans.calendar(db, clock.today))
}

fn report(
  db: State,
  user: User,
  visible: VisibleLogin,
  clock: WallClock,
  calendar: Calendar,
) -> Report {
  today = clock.today
  knowledge = Knowledge(db, clock, visible.id, visible.login)
  Report {
    id: visible.id,
    details: Details(visible.login),
    owner: account.name_of(db, visible.owner_id),
    ownership: Ownership { login_id: visible.id, owner_id: visible.owner_id },
    is_owner_disabled: db.disabled.has(visible.owner_id),
    is_mine: access.owns(user, visible),
    today,
    waiting: passwords.waiting(db, visible.login, today),
    plan: Plan(calendar, visible.login.days_allowed, knowledge.holders),
    knowledge,
  }
}

// Puts a login's plan together from what's saved. The screens and the mail both get it from here.
import ../share/rota { Rota }
import ./access
import ./access { VisibleLogin }
import ./passwords { Knowledge, Waiter }
import ./planner { Calendar }
import ./plans { Change, Plan }
import ./state { Login, State }
import ./wall_clock { WallClock }

// A plan, and the people that it was made for.
pub data Outlook { knowledge: Knowledge, waiters: List<Waiter>, plan: Plan }

// `days_off` are those of the login's owner.
pub fn Outlook.new(
  db: State,
  clock: WallClock,
  calendar: Calendar,
  login_id: Str,
  login: Login,
  days_off: Rota,
) -> Outlook {
  knowledge = Knowledge(db, clock, login_id, login)

  // A new time zone can put the last change after today.
  last_change = min(login.changed_on.max() else clock.today, clock.today)
  waiters = passwords.waiting(db, login, last_change)
  owner = plans.availability(days_off)
  plan = Plan(calendar, owner, login.days_allowed, knowledge.holders, waiters)
  Outlook { knowledge, waiters, plan }
}

// The plan of the login that's saved under this id, for claims to read.
pub spec fn saved_plan(db: State, clock: WallClock, login_id: Str) -> Plan? {
  days_off = db.saved_days_off((try db.logins.row(login_id)).owner)
  login = try db.saved_login(login_id)
  Outlook(db, clock, plans.calendar(db, clock.today), login_id, login, days_off).plan
}

pub spec fn next_change(db: State, clock: WallClock, login_id: Str) -> Change? {
  (try saved_plan(db, clock, login_id)).changes.first()
}

pub fn plan_of(db: State, clock: WallClock, visible: VisibleLogin) -> Plan {
  claim if access.is_as_saved(db, visible) { saved_plan(db, clock, visible.id) == result }
  claim every change in result.changes { clock.today <= change.day <= change.latest_day }

  days_off = access.owners_days_off(db, visible)
  Outlook(db, clock, plans.calendar(db, clock.today), visible.id, visible.login, days_off).plan
}

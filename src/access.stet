// Who may see and do what. Queries and mutations ask these functions, and don't test the user
// themselves. An export that's only for coordinators takes `Staff`.
import calls
import time
import server/backend { Staff, User }
import server/jobs
import server/members
import server/private_rows { Private }
import ../share/rota { Rota }
import ./roles
import ./state { Entry, Helper, Login, State }

// An owner may add a helper who's missing, or they couldn't record having told them.
pub fn check_may_add(user: User, helper: Helper) {
  if helper.last_day is not none and not roles.is_coordinator(user.role) {
    fail calls.forbidden("Only a coordinator can set a leaving date.")
  }
}

// Every account is given a name as it's made, so this refuses nobody who can sign in. The
// proof that every login has an owner on the team needs it.
pub fn check_is_on_team(db: State, user: User) {
  if not db.names.has(user.id) { fail calls.forbidden("You aren't on the team.") }
}

// A coordinator's rank is written out, so that a slip in roles.stet can't change this too.
pub spec fn may_see(db: State, user: User, login_id: Str) -> Bool {
  db.logins.row(login_id) is some(stored) and (stored.owner == user.id or user.role >= 1)
}

// Only this module makes one of these, so holding one shows that the user may see that login.
pub check VisibleLogin {
  pub readonly id: Text,
  pub readonly owner_id: Text,
  pub readonly login: Login,
}

pub spec fn is_as_saved(db: State, visible: VisibleLogin) -> Bool {
  db.logins.row(visible.id)?.owner == visible.owner_id
    and identical(db.saved_login(visible.id), some(visible.login))
}

// Every export reads a login through this. Returns none if the user may not see it.
pub fn open(user: User, id: Str, stored: Private<Login>) -> VisibleLogin? {
  // A coordinator's rank is written out, so that a slip in roles.stet can't change this too.
  claim (result is not none) == (stored.owner == user.id or user.role >= 1)

  if stored.owner != user.id and not roles.is_coordinator(user.role) { return none }
  login = try stored.read(private_rows.read_as(stored.owner))
  VisibleLogin { id, owner_id: stored.owner, login }
}

pub fn logins(db: State, user: User) -> List<VisibleLogin> {
  claim every visible in result { may_see(db, user, visible.id) and is_as_saved(db, visible) }
  claim every id: Text {
    if may_see(db, user, id) {
      any visible in result { visible.id == id }
    }
  }

  db.logins.all().to_list().filter_map(((id, stored)) => open(user, id, stored))
}

// This refuses anyone who would see only some of them, in case `Staff` is ever given a lower rank.
pub fn every_login(db: State, staff: Staff) -> List<VisibleLogin> {
  roles.check_at_least(staff.role, :coordinator)
  logins(db, User.of_staff(staff))
}

// Someone else's login is refused in the same words as one that doesn't exist.
pub fn login(db: State, user: User, id: Str) -> VisibleLogin {
  claim succeeds == may_see(db, user, id)
  claim if succeeds { is_as_saved(db, result) and result.id == id }

  if db.logins.get(id) is some(stored) and open(user, id, stored) is some(visible) {
    return visible
  }

  fail calls.not_found("That login has been removed, or isn't yours.")
}

// A login's entries and their ids, oldest first.
pub fn history(db: State, visible: VisibleLogin) -> List<(Text, Entry)> {
  claim every item in result { db.has_entry(visible.id, item.1) }

  reader = private_rows.read_as(visible.id)
  rows = db.history.all().under(visible.id).to_list()
  rows.filter_map((((_, id), stored)) => (id, copy (try stored.read(reader))))
}

pub fn owns(user: User, visible: VisibleLogin) -> Bool { visible.owner_id == user.id }

// Returns a login that the user is about to change.
pub fn own_login(db: State, user: User, id: Str) -> Login {
  claim succeeds == (db.logins.row(id)?.owner == user.id)
  claim if succeeds { identical(db.saved_login(id), some(result)) }

  visible = login(db, user, id)
  if not owns(user, visible) { fail calls.forbidden("Only this login's owner can do that.") }
  visible.login
}

// Whoever may see a login may hand it over: its owner, or a coordinator.
pub fn login_to_hand_over(db: State, user: User, id: Str) -> VisibleLogin { login(db, user, id) }

// A reminder has no user, and reads just the logins of the owner that it's for.
pub fn logins_to_remind_of(db: State, job: jobs.Job<Text>) -> List<VisibleLogin> {
  claim every visible in result { visible.owner_id == job.value and is_as_saved(db, visible) }
  claim every id: Text {
    if db.logins.row(id)?.owner == job.value {
      any visible in result { visible.id == id }
    }
  }

  reader = private_rows.read_as(job.value)
  db.logins.all().to_list().filter_map(((id, stored)) => {
    VisibleLogin { id, owner_id: stored.owner, login: try stored.read(reader) }
  })
}

// A mail about cover has no user either. It reads every login for a coordinator, and else none.
pub fn logins_to_cover(db: State, reader: members.Member) -> List<VisibleLogin> {
  claim every visible in result { reader.role >= 1 and is_as_saved(db, visible) }
  claim every id: Text {
    if reader.role >= 1 and db.logins.has(id) {
      any visible in result { visible.id == id }
    }
  }

  if not roles.is_coordinator(reader.role) { return [] }
  db.logins.all().to_list().filter_map(((id, stored)) => {
    login = try stored.read(private_rows.read_as(stored.owner))
    VisibleLogin { id, owner_id: stored.owner, login }
  })
}

// ## Days off

// Whoever may see someone's days off may change them: that person, or a coordinator.
pub fn days_off(db: State, user: User, person_id: Str) -> Rota {
  claim succeeds == (db.names.has(person_id) and (person_id == user.id or user.role >= 1))
  claim if succeeds { identical(result, db.saved_days_off(person_id)) }

  if person_id != user.id and not roles.is_coordinator(user.role) {
    fail calls.forbidden("Only a coordinator can see or change someone else's days off.")
  }

  if not db.names.has(person_id) { fail calls.not_found("They aren't on the team.") }
  read_days_off(db, person_id)
}

// Only its owner and the coordinators see a login, and they may all see the owner's days off.
pub fn owners_days_off(db: State, visible: VisibleLogin) -> Rota {
  claim identical(result, db.saved_days_off(visible.owner_id))

  read_days_off(db, visible.owner_id)
}

// This is for a login's list of new owners, and is all that an owner learns of anyone else's days
// off. So the day has to come from that login's plan, and never from the caller.
pub fn is_off_on_cover_day(db: State, person_id: Str, cover_day: time.Date) -> Bool {
  claim result == db.saved_days_off(person_id).is_off(cover_day)

  read_days_off(db, person_id).is_off(cover_day)
}

// This tests nobody, so it has to stay private to this module.
fn read_days_off(db: State, person_id: Str) -> Rota {
  claim identical(result, db.saved_days_off(person_id))

  stored = db.days_off.get(person_id) else return Rota {}
  stored.read(private_rows.read_as(stored.owner)) else panic("its owner can read it")
}

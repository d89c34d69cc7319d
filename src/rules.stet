// The rules that run after every change, whichever mutation or job made it. If one is broken,
// nothing is saved. Each `proved require` has `stet prove` show that no change can break it.
part of state

pub State is saved_state.Stored {
  keeps_members = true
  keeps_jobs = true
  staff_role = Role.coordinator.rank()  // The lowest rank for an export that takes `Staff`.

  fn add_to_change(_before: State, edit after: State, edit tx: saved_state.Tx) {
    mail_schedule.look_if_day_is_ending(after, edit tx)
  }

  fn rules(before: State, after: State, edit tx: saved_state.Tx) {
    // A new table won't compile until it's listed here.
    State {
      names: _,
      disabled: _,
      invited: _,
      helpers: _,
      broadcasts: _,
      time_zone: _,
      days_off: _,
      reminded: _,
      advised: _,
      cover_mailed: _,
      logins: _,
      history: _,
    } = after

    is_coordinator = roles.is_coordinator(tx.role)
    clock = before.clock(tx.now)

    kept_leaving_dates = tx.keeps_rule(
      "only a coordinator sets a leaving date, or changes a helper",
      is_coordinator or only_adds_undated_helpers(before, after),
    )
    proved require kept_leaving_dates

    kept_schedule = tx.keeps_rule(
      "only a coordinator sets the broadcast days and the time zone",
      is_coordinator or has_same_schedule(before, after),
    )
    proved require kept_schedule

    kept_owners = tx.keeps_rule(
      "only its owner changes a login, but a coordinator may hand it over",
      only_changes_own_logins(before, after, tx.user_id, is_coordinator),
    )
    proved require kept_owners

    kept_knowledge = tx.keeps_rule(
      "someone who was told knows until a later change",
      forgets_nobody(before, after, clock),
    )
    proved require kept_knowledge

    kept_change_days = tx.keeps_rule(
      "a change is only added, for a day that has come and has no broadcast",
      confirms_on_allowed_days(before, after, clock.today),
    )
    proved require kept_change_days

    kept_accounts = tx.keeps_rule(
      "only a coordinator changes someone else's account",
      is_coordinator or only_renames(before, after, tx.user_id),
    )
    proved require kept_accounts

    kept_days_off = tx.keeps_rule(
      "only the person or a coordinator changes their days off",
      only_changes_own_days_off(before, after, tx.user_id, is_coordinator),
    )
    proved require kept_days_off

    kept_history = tx.keeps_rule("a login's history isn't rewritten", keeps_history(before, after))
    proved require kept_history

    kept_advice = tx.keeps_rule(
      "no user changes the record of what a reminder allowed",
      tx.user_id == "" or after.advised.all_changes(before.advised, (_, _, _) => false),
    )
    proved require kept_advice

    kept_helpers_apart =
      tx.keeps_rule("a helper isn't given another's name", gives_helpers_free_names(before, after))
    proved require kept_helpers_apart

    kept_team_apart = tx.keeps_rule(
      "nobody on the team is given another's name, but an admin who is added at start-up",
      gives_team_free_names(before, after, tx.user_id),
    )
    proved require kept_team_apart

    kept_names_visible = tx.keeps_rule(
      "no login, helper or team member is given a name that can't be seen",
      gives_visible_names(before, after),
    )
    proved require kept_names_visible

    // A query can't read the accounts along with the State, so a login's flag goes by these tables.
    are_in_step = tx.members.list().items.all(account => is_in_step(after, account))
    tx.guard_rule("just the accounts that are disabled or invited are listed so", are_in_step)

    // The invariants below look only at what has changed. This says the same of every login.
    if not tx.skips_proof {
      proved require if before.has_no_loose_ends() { after.has_no_loose_ends() }
    }
  }

  // These are also tested on all the rows when a release starts, so they cover upgraded ones.
  fn invariants(before: State, after: State, edit checks: saved_state.Checks) {
    kept_helpers = checks.keeps_rule(
      "everyone who knows a password is a listed helper",
      told_helpers_exist(before, after),
    )
    proved require kept_helpers

    kept_team =
      checks.keeps_rule("every login has an owner on the team", owners_exist(before, after))
    proved require kept_team
  }
}

// ## Who may change what

fn only_adds_undated_helpers(before: State, after: State) -> Bool {
  after.helpers.all_changes(before.helpers, (_, old_helper, new_helper) => {
    old_helper is none and new_helper?.last_day is none
  })
}

fn has_same_schedule(before: State, after: State) -> Bool {
  after.time_zone == before.time_zone
    and after.broadcasts.all_changes(before.broadcasts, (_, _, _) => false)
}

fn only_changes_own_logins(before: State, after: State, user_id: Str, may_hand_over: Bool) -> Bool {
  after.logins.all_changes(before.logins, (_, old_row, new_row) => {
    previous = old_row else return new_row?.owner == user_id
    if previous.owner == user_id { return true }
    may_hand_over and new_row is some(current) and inside(current) == inside(previous)
  })
}

fn only_renames(before: State, after: State, user_id: Str) -> Bool {
  after.names.all_changes(before.names, (id, _, _) => id == user_id)
    and after.disabled.all_changes(before.disabled, (_, _, _) => false)
}

fn only_changes_own_days_off(
  before: State,
  after: State,
  user_id: Str,
  may_keep_all: Bool,
) -> Bool {
  after.days_off.all_changes(before.days_off, (id, _, new_row) => {
    (id == user_id or may_keep_all) and (new_row is none or new_row?.owner == id)
  })
}

fn is_in_step(db: State, account: members.Member) -> Bool {
  db.disabled.has(account.id) == account.disabled and db.invited.has(account.id) == account.invited
}

// ## Names

fn gives_helpers_free_names(before: State, after: State) -> Bool {
  after.helpers.all_new_values(
    before.helpers,
    helper => helper.name,
    name => after.helpers.count_by(it => it.name, lookalikes.key(name)) <= 1,
  )
}

// An admin who is added at start-up makes their own account, which is called "Admin".
fn gives_team_free_names(before: State, after: State, user_id: Str) -> Bool {
  after.names.all_changes(before.names, (id, old_name, new_name) => {
    name = new_name else return true
    if old_name is none and id == user_id and name == "Admin" { return true }
    after.names.count_by(it => it.name, lookalikes.key(name)) <= 1
  })
}

// Earlier releases saved some that can't be seen, and those may be kept.
fn gives_visible_names(before: State, after: State) -> Bool {
  after.logins.all_new_values(
    before.logins,
    row => inside(row).name,
    name => lookalikes.can_be_seen(name),
  )
    and after.helpers.all_new_values(
      before.helpers,
      helper => helper.name,
      name => lookalikes.can_be_seen(name),
    )
    and after.names.all_new_values(before.names, name => name, name => lookalikes.can_be_seen(name))
}

// ## Who knows a password

fn forgets_nobody(before: State, after: State, clock: WallClock) -> Bool {
  after.logins.all_changes(before.logins, (_, old_row, new_row) => {
    previous = inside(old_row else return true)
    current = inside(new_row else return previous.told.is_empty())
    only_a_later_change_clears(previous, current, clock)
  })
}

// Each mutation that edits `told` claims this of itself. The rule's proof then only has to match
// that claim, and `opaque` keeps it from searching inside, where a harmless edit could lose it.
pub spec fn nobody_is_forgotten(previous: Login, current: Login, clock: WallClock) -> Bool {
  opaque

  every id, told_at in previous.told {
    told_on = clock.date_of(told_at)
    (current.told.get(id) is some(latest) and latest >= told_at)
      or (new_change(previous, current) is some(day)
        and (day > told_on or day == told_on == clock.today))
  }
}

// This doesn't call `is_later_change`, so that a slip there can't get past it.
fn only_a_later_change_clears(previous: Login, current: Login, clock: WallClock) -> Bool {
  claim result == nobody_is_forgotten(previous, current, clock)
  claim if identical(current.told, previous.told) { result }

  previous.told.all((id, told_at) => {
    if current.told.get(id) is some(latest) and latest >= told_at { return true }
    day = new_change(previous, current) else return false
    told_on = clock.date_of(told_at)
    day > told_on or (day == told_on and day == clock.today)
  })
}

// The day of the change that's being confirmed, if there is one.
fn new_change(previous: Login, current: Login) -> time.Date? {
  if current.changed_on.size > previous.changed_on.size { current.changed_on.last() } else { none }
}

fn confirms_on_allowed_days(before: State, after: State, today: time.Date) -> Bool {
  after.logins.all_changes(before.logins, (_, old_row, new_row) => {
    earlier: List<time.Date> = if old_row is some(row) { inside(row).changed_on } else { [] }
    days = inside(new_row else return true).changed_on
    if days == earlier { return true }
    day = days.last() else return false
    days == earlier + [day] and day <= today and not before.broadcasts.has(day)
  })
}

// ## History

// An entry is private to the login that it's filed under, and only goes when that login does.
fn keeps_history(before: State, after: State) -> Bool {
  after.history.all_changes(before.history, ((login_id, _), old_row, new_row) => {
    if old_row is none { return new_row?.owner == login_id }
    new_row is none and not after.logins.has(login_id)
  })
}

// ## References
// Each can be broken by saving a login, or by removing the row that it refers to.

spec fn State.has_no_loose_ends(self) -> Bool {
  every login_id: Text {
    if @logins.row(login_id) is some(row) {
      @names.has(row.owner) and every id, _ in inside(row).told { @helpers.has(id) }
    }
  }
}

pub proof fn new_state_has_no_loose_ends() { claim State {}.has_no_loose_ends() }

fn told_helpers_exist(before: State, after: State) -> Bool {
  are_listed = after.logins.all_changes(before.logins, (_, old_row, new_row) => {
    current = inside(new_row else return true)
    earlier: Map<Text, Moment> = if old_row is some(row) { inside(row).told } else { Map() }
    current.told.all((id, _) => earlier.has(id) or after.helpers.has(id))
  })

  are_listed and after.helpers.all_changes(before.helpers, (id, _, helper) => {
    helper is not none or after.logins.all().values().all(row => not inside(row).told.has(id))
  })
}

fn owners_exist(before: State, after: State) -> Bool {
  after.logins.all_new_values(before.logins, row => row.owner, id => after.names.has(id))
    and after.names.all_changes(before.names, (id, _, name) => {
      name is not none or not after.has_logins_of(id)
    })
}

// The rules may look inside any login, since they show nothing to anyone.
fn inside(row: Private<Login>) -> Login {
  row.read(private_rows.read_as(row.owner)) else panic("its owner can read it")
}

// The rules that run after every change, whichever mutation or job made it. If one is broken,
// nothing is saved. Each `proved require` has `stet prove` show that no change can break it.
part of state

pub State is saved_state.Stored {
  keeps_members = true
  keeps_jobs = true
  staff_role = Role.coordinator.rank()  // The lowest rank for an export that takes `Staff`.

  fn rules(before: State, after: State, edit tx: saved_state.Tx) {
    State { names, disabled, helpers, broadcasts, time_zone, reminded_on: _, logins, history } =
      after
    is_coordinator = roles.is_coordinator(tx.role)

    only_own_name = names.all_changes(before.names, (id, _, _) => id == tx.user_id)
    tx.guard_rule("only a coordinator names someone else", is_coordinator or only_own_name)

    nobody_disabled = disabled.all_changes(before.disabled, (_, _, _) => false)
    tx.guard_rule("only a coordinator disables an account", is_coordinator or nobody_disabled)

    only_adds_names = helpers.all_changes(before.helpers, (_, old_helper, new_helper) => {
      old_helper is none and new_helper?.last_day is none
    })

    kept_leaving_dates = tx.keeps_rule(
      "only a coordinator sets a leaving date, or changes a helper",
      is_coordinator or only_adds_names,
    )
    proved require kept_leaving_dates

    same_schedule = time_zone == before.time_zone
      and broadcasts.all_changes(before.broadcasts, (_, _, _) => false)
    kept_schedule = tx.keeps_rule(
      "only a coordinator sets the broadcast days and the time zone",
      is_coordinator or same_schedule,
    )
    proved require kept_schedule

    only_by_owner = logins.all_changes(before.logins, (_, old_row, new_row) => {
      previous = old_row else return new_row?.owner == tx.user_id
      if previous.owner == tx.user_id { return true }
      is_coordinator and new_row is some(current) and inside(current) == inside(previous)
    })

    kept_owners = tx.keeps_rule(
      "only its owner changes a login, but a coordinator may hand it over",
      only_by_owner,
    )
    proved require kept_owners

    nobody_is_forgotten = logins.all_changes(before.logins, (_, old_row, new_row) => {
      previous = inside(old_row else return true)
      current = inside(new_row else return previous.told.is_empty())
      only_a_later_change_clears(previous, current, before.today(tx.now))
    })

    kept_knowledge =
      tx.keeps_rule("someone who was told knows until a later change", nobody_is_forgotten)
    proved require kept_knowledge

    changes_are_allowed = logins.all_changes(before.logins, (_, old_row, new_row) => {
      earlier: List<time.Date> = if old_row is some(row) { inside(row).changed_on } else { [] }
      days = inside(new_row else return true).changed_on
      if days == earlier { return true }
      day = days.last() else return false
      days == earlier + [day] and day <= before.today(tx.now) and not before.broadcasts.has(day)
    })

    kept_change_days = tx.keeps_rule(
      "a change is only added, for a day that has come and has no broadcast",
      changes_are_allowed,
    )
    proved require kept_change_days

    told_helpers_exist = logins.all_new_values(
      before.logins,
      row => inside(row).told.keys(),
      ids => ids.all(id => helpers.has(id)),
    )
    tx.guard_rule("only a listed helper is told a password", told_helpers_exist)

    told_helpers_stay = helpers.all_changes(before.helpers, (id, _, helper) => {
      helper is not none or logins.all().values().all(row => not inside(row).told.has(id))
    })

    tx.guard_rule("a helper who knows a password isn't removed", told_helpers_stay)

    owners_exist = logins.all_new_values(before.logins, row => row.owner, id => names.has(id))
    owners_stay = names.all_changes(before.names, (id, _, name) => {
      name is not none or not after.has_logins_of(id)
    })

    tx.guard_rule("every login has an owner on the team", owners_exist and owners_stay)

    history_stays = history.all_old_rows(before.history, row => not logins.has(row.owner))
    tx.guard_rule("a login's history isn't rewritten", history_stays)
  }
}

// The day of the change that's being confirmed, if there is one.
fn new_change(previous: Login, current: Login) -> time.Date? {
  if current.changed_on.size > previous.changed_on.size { current.changed_on.last() } else { none }
}

pub fn only_a_later_change_clears(previous: Login, current: Login, today: time.Date) -> Bool {
  previous.told.all((id, told_on) => {
    if current.told.get(id) is some(latest) and latest >= told_on { return true }
    day = new_change(previous, current) else return false
    day > told_on or (day == told_on and day == today)
  })
}

// The rules may look inside any login, since they show nothing to anyone.
fn inside(row: Private<Login>) -> Login {
  row.read(private_rows.read_as(row.owner)) else panic("its owner can read it")
}

// The rules that run after every change, whichever mutation or job made it. If one is broken,
// nothing is saved. Each `proved require` has `stet prove` show that no change can break it.
part of state

pub State is saved_state.Stored {
  keeps_members = true
  keeps_jobs = true
  staff_role = Role.coordinator.rank()  // The lowest rank for an export that takes `Staff`.

  fn rules(before: State, after: State, edit tx: saved_state.Tx) {
    State { names, helpers, broadcasts, time_zone, logins } = after
    is_coordinator = roles.is_coordinator(tx.role)

    only_own_name = names.all_changes(before.names, (id, _, _) => id == tx.user_id)
    tx.guard_rule("only a coordinator names someone else", is_coordinator or only_own_name)

    only_adds_names = helpers.all_changes(before.helpers, (_, old_helper, new_helper) => {
      old_helper is none and new_helper?.last_day is none
    })

    kept_leaving_dates = tx.keeps_rule(
      "only a coordinator sets a leaving date, or changes a helper",
      is_coordinator or only_adds_names,
    )
    proved require kept_leaving_dates

    same_schedule = time_zone == before.time_zone
      and broadcasts.all_changes(before.broadcasts, (_, _, _) => false)
    kept_schedule = tx.keeps_rule(
      "only a coordinator sets the broadcast days and the time zone",
      is_coordinator or same_schedule,
    )
    proved require kept_schedule

    only_by_owner = logins.all_changes(before.logins, (_, old_row, new_row) => {
      (old_row?.owner else tx.user_id) == tx.user_id
        and (new_row?.owner else tx.user_id) == tx.user_id
    })

    kept_owners = tx.keeps_rule("only its owner changes a login", only_by_owner)
    proved require kept_owners
  }
}

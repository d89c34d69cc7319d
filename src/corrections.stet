// Whether an owner's latest reminder about a login has stopped being true. That goes by the days
// that it allowed, which are saved in `State.advised`. Only this module edits that table.
import time
import ./access
import ./access { VisibleLogin }
import ./notices { Notice }
import ./outlook
import ./plans { Change }
import ./state { Advice, State }
import ./wall_clock { WallClock }

// ## When one is needed

// Whether the latest reminder to its present owner allows this day, with no change confirmed since.
pub spec fn was_allowed(db: State, login_id: Str, day: time.Date) -> Bool {
  db.logins.row(login_id) is some(row)
    and db.advised.row((row.owner, login_id)) is some(advice)
    and db.saved_login(login_id)?.changed_on.size == advice.changes_so_far
    and advice.days.has(day)
}

pub spec fn is_needed(db: State, clock: WallClock, login_id: Str) -> Bool {
  any day: time.Date {
    was_allowed(db, login_id, day)
      and ((day >= clock.today and db.broadcasts.has(day))
        or (outlook.next_change(db, clock, login_id) is some(change) and change.latest_day < day))
  }
}

// The days from today on that a reminder allows, and those of them that have since gone on air.
pub data LatestReminder { days_left: List<time.Date>, now_on_air: List<time.Date> }

pub fn LatestReminder.new(db: State, visible: VisibleLogin, today: time.Date) -> LatestReminder {
  days_left = days_still_allowed(db, visible, today)
  LatestReminder { now_on_air: days_left.filter(day => db.broadcasts.has(day)), days_left }
}

pub fn LatestReminder.is_untrue(self, next_change: Change?) -> Bool {
  is_sooner = next_change is some(change) and @days_left.any(day => day > change.latest_day)
  is_sooner or not @now_on_air.is_empty()
}

// A confirmation ends them all.
fn days_still_allowed(db: State, visible: VisibleLogin, today: time.Date) -> List<time.Date> {
  claim if access.is_as_saved(db, visible) {
    every day: time.Date {
      result.has(day) == (day >= today and was_allowed(db, visible.id, day))
    }
  }

  advice = db.advised.get((visible.owner_id, visible.id)) else return []
  if advice.changes_so_far != visible.login.changed_on.size { return [] }
  advice.days.filter(day => day >= today)
}

// ## Keeping the record

// A mail is recorded as `in_doubt` just before it goes to the relay, and then as `sent` once it's
// taken, or as `not_sent` if it surely wasn't. After a crash or a lost reply it stays in doubt.
pub type Delivery = in_doubt | sent | not_sent

// Saves the days on which this owner may believe that they can change each of these passwords.
pub fn record(edit db: State, owner_id: Str, news: [Notice], delivery: Delivery) {
  for notice in news {
    days = match delivery {
      :in_doubt => Set.of(notice.allowed_before + notice.days_allowed()).keys()
      :sent => notice.days_allowed()
      :not_sent => notice.allowed_before
    }

    advice = Advice { changes_so_far: notice.changes_so_far, days }
    db.advised.put((owner_id, notice.login_id), advice)
  }
}

pub fn forget_before(edit db: State, earliest: time.Date) {
  for (key, advice) in db.advised.all().to_list() {
    if advice.days.all(day => day < earliest) or not db.logins.has(key.1) { db.advised.remove(key) }
  }
}

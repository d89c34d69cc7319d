// When to look for mail that the team is owed. reminders.stet has the owners' mail, and cover.stet
// the coordinators'.
import server/backend
import server/jobs
import server/saved_state { Tx }
import ./corrections
import ./cover
import ./reminders
import ./state { database, State }
import ./team_mail

// How often it looks. That leaves half of the hour for the mail relay.
const period = 30m

pub fn add_jobs(edit router: backend.Router) {
  router.background(() => jobs.every(database, "queue reminders", period, look))
  router.background(reminders.send_queued)
  router.background(cover.send_queued)
}

fn look(edit db: State, edit tx: Tx) {
  clock = db.clock(tx.now)

  // A new time zone can put the date back by two days.
  earliest = clock.date_of(tx.now - 72h)
  reminders.forget_before(edit db, earliest)
  corrections.forget_before(edit db, earliest)
  cover.forget_before(edit db, earliest)

  if clock.hour() >= team_mail.first_hour { queue_for_everyone(db, edit tx) }
}

// This runs in every change. One that's made just before midnight can't wait for the next look. A
// job's has no user, so mail doesn't set off more of itself.
pub fn look_if_day_is_ending(db: State, edit tx: Tx) {
  clock = db.clock(tx.now)
  is_ending = clock.date_of(tx.now + period) > clock.today
  if is_ending and tx.user_id != "" { queue_for_everyone(db, edit tx) }
}

fn queue_for_everyone(db: State, edit tx: Tx) {
  reminders.queue_for_every_owner(db, edit tx)
  cover.queue_for_every_coordinator(edit tx)
}

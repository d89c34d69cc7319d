// Each morning, an owner is mailed a list of the passwords that they should change that day.
import error
import smtp
import time
import zone
import server/backend
import server/jobs
import server/mail
import server/saved_state { Tx }
import ../share/on_air
import ./access
import ./access { VisibleLogin }
import ./account_mail
import ./mail_settings { Mailer }
import ./passwords { Knowledge }
import ./planner { Calendar }
import ./plans { Plan }
import ./state { database, State }
import ./wall_clock { WallClock }

const first_hour = 7

// A job holds just an owner's id, so one that's tried again says what's true by then.
data Reminders {}

Reminders is jobs.Queue { name = "reminders" }

pub fn add_jobs(edit router: backend.Router) {
  // This looks every hour, since a coordinator can change the time zone while the server runs.
  router.background(() => jobs.every(database, "queue reminders", 1h, queue_if_due))
  router.background(send_queued)
}

fn queue_if_due(edit db: State, edit tx: Tx) {
  clock = db.clock(tx.now)
  if clock.hour() < first_hour or db.reminded_on == clock.today { return }
  db.reminded_on = clock.today
  for id in db.names.all().keys() {
    Reminders {}.remove_for(edit tx, id)  // Yesterday's may still be waiting for the mail relay.
    if db.has_logins_of(id) { Reminders {}.add(edit tx, id, id) }
  }
}

// `account_mail.send_links` logs what's wrong with the settings.
fn send_queued() {
  (mailer, site_url) = account_mail.read_settings() catch _ { return }
  Reminders {}.run_calls(database, :one_peer, job => remind(mailer, site_url, job))
}

fn remind(mailer: Mailer, site_url: Href, job: jobs.Job<Text>) {
  owner = database.members().get(job.value) else return
  db = database.state()
  clock = db.clock(Clock.now())
  calendar = plans.calendar(db, clock.today)
  lines = access.logins_to_remind_of(db, job).filter_map(it => line_for(db, clock, calendar, it))
  if owner.disabled or lines.is_empty() { return }

  address = smtp.Address.parse_international(owner.name)
    else fail jobs.give_up(error.other("the owner's address can't be mailed"))
  message = smtp.Mail {
    sender: smtp.Mailbox { name: "Changeover", address: mailer.sender },
    to: [smtp.Mailbox { name: "", address }],
    subject: "{lines.size.with_noun("password", "passwords")} to change today",
    text: "{lines.join("\n")}\n\nOnce you've made a change, confirm it at {site_url}\n",
  }

  with mail.Transport = mailer.relay { jobs.require_sent(mail.try_send("", message)) }
}

// Mail gets forwarded, so this doesn't say who could get in.
fn line_for(db: State, clock: WallClock, calendar: Calendar, visible: VisibleLogin) -> Text? {
  login = visible.login
  holders = Knowledge(db, clock, visible.id, login).holders
  plan = Plan(calendar, login.days_allowed, holders, passwords.waiting(db, login, clock.today))
  change = try plan.changes.first()
  if change.day.day_number() != calendar.today { return none }
  if change.is_late {
    return "{login.name}: change it today, as a deadline has been missed."
  }

  if change.latest_day == change.day { return "{login.name}: change it today." }
  line: Text = "{login.name}: change it today, or by {day_text(change.latest_day)} at the latest."
  warning = on_air.warning(change.avoid, day_text) else return line
  "{line} {warning}"
}

fn day_text(day: time.Date) -> Text { zone.format("%a, %b %-d", day.start_of_day()) }

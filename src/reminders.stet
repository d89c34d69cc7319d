// From 07:00, an owner is mailed about each password that they should change that day.
import error
import smtp
import time
import zone
import server/backend
import server/jobs
import server/mail
import server/members
import server/saved_state { Tx }
import ../share/on_air { Run }
import ./access
import ./access { VisibleLogin }
import ./account_mail
import ./cover
import ./mail_settings { Mailer }
import ./passwords { Knowledge }
import ./plans { Plan }
import ./state { database, DaysOff, Login, State }
import ./wall_clock { WallClock }

pub const first_hour = 7

// How often it looks for changes that are due. That leaves half of the hour for the mail relay.
const period = 30m

// A job holds just an owner's id, so one that's tried again says what's true by then.
data Reminders {}

Reminders is jobs.Queue { name = "reminders" }

pub fn add_jobs(edit router: backend.Router) {
  router.background(() => jobs.every(database, "queue reminders", period, look))
  router.background(send_queued)
  router.background(cover.send_queued)
}

// ## When to look

fn look(edit db: State, edit tx: Tx) {
  clock = db.clock(tx.now)

  // A new time zone can put the date back by two days.
  earliest = clock.date_of(tx.now - 72h)
  _ = db.reminded.remove_range(:before(earliest))
  _ = db.cover_mailed.remove_range(:before(earliest))
  if clock.hour() >= first_hour { queue_for_everyone(db, edit tx) }
}

// This runs in every change. One that's made just before midnight can't wait for the next look. A
// job's has no user, so reminders don't set off more of themselves.
pub fn look_if_day_is_ending(db: State, edit tx: Tx) {
  clock = db.clock(tx.now)
  is_ending = clock.date_of(tx.now + period) > clock.today
  if is_ending and tx.user_id != "" { queue_for_everyone(db, edit tx) }
}

fn queue_for_everyone(db: State, edit tx: Tx) {
  queue_for_every_owner(db, edit tx)
  cover.queue_for_every_coordinator(edit tx)
}

// An owner's first job may already have read their logins, but their second hasn't begun.
fn queue_for_every_owner(db: State, edit tx: Tx) {
  for id in Set.of(db.logins.all().map(row => row.value().owner)) {
    if Reminders {}.count_for(tx, id) < 2 { Reminders {}.add(edit tx, id, id) }
  }
}

// ## What's new

// All that a mail is written from. Mail gets forwarded, so this has no helper's name.
data Due {
  login_id: Text,
  name: Text,
  changes_so_far: Int,
  day: time.Date,
  latest_day: time.Date,
  avoid: List<Run>,
  is_late: Bool,
  needs_cover: Bool,
}

spec fn is_news(db: State, clock: WallClock, owner_id: Str, login_id: Str) -> Bool {
  db.logins.row(login_id)?.owner == owner_id
    and db.saved_login(login_id) is some(login)
    and plan_for(db, clock, login_id, login, db.saved_days_off(owner_id)).changes.first()?.day
      == clock.today
    and db.reminded.row((clock.today, owner_id, login_id)) != login.changed_on.size
}

fn news_for(db: State, clock: WallClock, job: jobs.Job<Text>) -> List<Due> {
  claim every id: Text {
    is_news(db, clock, job.value, id) == any due in result { due.login_id == id }
  }

  claim every due in result { db.saved_login(due.login_id)?.name == due.name }

  access.logins_to_remind_of(db, job).filter_map(visible => news_of(db, clock, visible))
}

fn news_of(db: State, clock: WallClock, visible: VisibleLogin) -> Due? {
  (login, today) = (visible.login, clock.today)
  changes_so_far = login.changed_on.size
  if db.reminded.get((today, visible.owner_id, visible.id)) == changes_so_far { return none }
  days_off = access.owners_days_off(db, visible)
  change = try plan_for(db, clock, visible.id, login, days_off).changes.first()
  if change.day != today { return none }
  Due {
    login_id: visible.id,
    name: login.name,
    changes_so_far,
    day: today,
    latest_day: change.latest_day,
    avoid: change.avoid,
    is_late: change.is_late,
    needs_cover: change.needs_cover,
  }
}

pub fn plan_for(
  db: State,
  clock: WallClock,
  login_id: Str,
  login: Login,
  days_off: DaysOff,
) -> Plan {
  holders = Knowledge(db, clock, login_id, login).holders
  waiting = passwords.waiting(db, login, clock.today)
  owner = plans.availability(days_off)
  Plan(plans.calendar(db, clock.today), owner, login.days_allowed, holders, waiting)
}

// ## Mailing it

// `account_mail.send_links` logs what's wrong with the settings.
fn send_queued() {
  (mailer, site_url) = account_mail.read_settings() catch _ { return }
  Reminders {}.run(
    database,
    :one_peer,
    job => remind(mailer, site_url, job),
    record,
    options: job_options(),
  )
}

pub fn job_options() -> jobs.Options {
  jobs.Options {
    max_concurrent_per_owner: 1,  // or two jobs could find the same news
    keep_given_up_for: 24h,       // since each look adds another for an address that's refused
  }
}

// Returns what they were mailed about.
fn remind(mailer: Mailer, site_url: Href, job: jobs.Job<Text>) -> List<Due> {
  // It goes to nobody but that owner, and only if they can sign in.
  claim before mail.try_send(_, message) {
    any members.Members.get(_, id) returned found {
      id == job.value
        and found is some(account)
        and not account.disabled
        and not account.invited
        and (message.to.size, message.cc.size, message.bcc.size) == (1, 0, 0)
        and smtp.Address.parse_international(account.name) == message.to[0].address
    }
  }

  owner = database.members().get(job.value) else return []
  db = database.state()
  news = news_for(db, db.clock(Clock.now()), job)
  if owner.disabled or owner.invited or news.is_empty() { return [] }

  send(
    mailer,
    owner,
    "{news.size.with_noun("password", "passwords")} to change today",
    "{news.map(line_for).join("\n")}\n\nOnce you've made a change, confirm it at {site_url}\n",
  )

  news
}

pub fn send(mailer: Mailer, member: members.Member, subject: Str, text: Str) {
  address = smtp.Address.parse_international(member.name)
    else fail jobs.give_up(error.other("that address can't be mailed"))
  message = smtp.Mail {
    sender: smtp.Mailbox { name: "Changeover", address: mailer.sender },
    to: [smtp.Mailbox { name: "", address }],
    subject,
    text,
  }

  with mail.Transport = mailer.relay { jobs.require_sent(mail.try_send("", message)) }
}

fn record(edit db: State, edit _tx: Tx, owner_id: Text, mailed: List<Due>) {
  for due in mailed {
    db.reminded.put((due.day, owner_id, due.login_id), due.changes_so_far)
  }
}

fn line_for(due: Due) -> Text {
  cover = if due.needs_cover { " It needs cover, as you're off." } else { "" }
  "{timing_of(due)}{cover}"
}

fn timing_of(due: Due) -> Text {
  if due.is_late {
    return "{due.name}: change it today, as a deadline has been missed."
  }

  if due.latest_day == due.day { return "{due.name}: change it today." }
  line: Text = "{due.name}: change it today, or by {day_text(due.latest_day)} at the latest."
  warning = on_air.warning(due.avoid, day_text) else return line
  "{line} {warning}"
}

pub fn day_text(day: time.Date) -> Text { zone.format("%a, %b %-d", day.start_of_day()) }

// From 07:00, an owner is mailed about each password that they should change that day, and about
// each that corrections.stet says needs a correction. notices.stet words the mail, and
// mail_schedule.stet says when to look.
import smtp
import time
import server/jobs
import server/mail
import server/members
import server/rules
import server/saved_state { Tx }
import ./access
import ./access { VisibleLogin }
import ./account_mail
import ./corrections { Delivery, LatestReminder }
import ./mail_settings { Mailer }
import ./notices { Notice, Timing }
import ./outlook { next_change }
import ./plans { Change }
import ./state { database, State }
import ./team_mail
import ./wall_clock { WallClock }

// A job holds just an owner's id, so one that's tried again says what's true by then.
data Reminders {}

Reminders is jobs.Queue { name = "reminders" }

// An owner's first job may already have read their logins, but their second hasn't begun.
pub fn queue_for_every_owner(db: State, edit tx: Tx) {
  for id in Set.of(db.logins.all().map(row => row.value().owner)) {
    if Reminders {}.count_for(tx, id) < 2 { Reminders {}.add(edit tx, id, id) }
  }
}

pub fn forget_before(edit db: State, earliest: time.Date) {
  _ = db.reminded.remove_range(:before(earliest))
}

// ## What's new

spec fn is_news(db: State, clock: WallClock, owner_id: Str, login_id: Str) -> Bool {
  db.logins.row(login_id)?.owner == owner_id
    and db.saved_login(login_id) is some(login)
    and ((next_change(db, clock, login_id)?.day == clock.today
        and db.reminded.row((clock.today, owner_id, login_id)) != login.changed_on.size)
      or (clock.hour() >= 7 and corrections.is_needed(db, clock, login_id)))
}

// It gives the plan's days, and leaves the owner believing that they may use no broadcast day.
spec fn is_true(notice: Notice, db: State, clock: WallClock) -> Bool {
  change = next_change(db, clock, notice.login_id)
  db.saved_login(notice.login_id)?.name == notice.name
    and notice.next_change?.day == change?.day
    and notice.next_change?.latest_day == change?.latest_day
    and every day: time.Date {
      is_on_air = day >= clock.today and db.broadcasts.has(day)
      is_at_stake = corrections.was_allowed(db, notice.login_id, day)
        or (change is some(it) and day <= it.latest_day)
      if notice.says_to_avoid(day) { is_on_air } else { not (is_on_air and is_at_stake) }
    }
}

fn news_for(db: State, clock: WallClock, job: jobs.Job<Text>) -> List<Notice> {
  claim every id: Text {
    is_news(db, clock, job.value, id) == any notice in result { notice.login_id == id }
  }

  claim every notice in result { is_true(notice, db, clock) }

  access.logins_to_remind_of(db, job).filter_map(visible => news_of(db, clock, visible))
}

fn news_of(db: State, clock: WallClock, visible: VisibleLogin) -> Notice? {
  claim if access.is_as_saved(db, visible) {
    (result is not none) == is_news(db, clock, visible.owner_id, visible.id)
  }

  claim if result is some(notice) {
    notice.login_id == visible.id
      and if access.is_as_saved(db, visible) { is_true(notice, db, clock) }
  }

  plan = outlook.plan_of(db, clock, visible)
  change = plan.changes.first()
  latest = LatestReminder(db, visible, clock.today)

  // A job that's tried again after midnight leaves a correction to the morning's look.
  is_correction_due = latest.is_untrue(change) and clock.hour() >= team_mail.first_hour
  if not is_correction_due and not is_reminder_due(db, clock.today, visible, change) { return none }
  write_notice(db, clock.today, visible, change, latest)
}

// An owner hears of a login once a day, and again if they've confirmed a change since.
fn is_reminder_due(db: State, today: time.Date, visible: VisibleLogin, change: Change?) -> Bool {
  change?.day == today
    and db.reminded.get((today, visible.owner_id, visible.id)) != visible.login.changed_on.size
}

// Whichever is due, the notice says the same, and takes the place of the latest reminder.
fn write_notice(
  db: State,
  today: time.Date,
  visible: VisibleLogin,
  change: Change?,
  latest: LatestReminder,
) -> Notice {
  last_to_name = max(change?.latest_day else today, latest.now_on_air.max() else today)
  Notice {
    login_id: visible.id,
    name: visible.login.name,
    changes_so_far: visible.login.changed_on.size,
    today,
    next_change: change.map(it => Timing(it)),
    avoid: plans.broadcasts_through(db, today, last_to_name),
    allowed_before: latest.days_left,
    is_correction: latest.is_untrue(change),
  }
}

// ## Mailing it

// `account_mail.send_links` logs what's wrong with the settings.
pub fn send_queued() {
  (mailer, site_url) = account_mail.read_settings() catch _ { return }
  Reminders {}.run(
    database,
    :one_peer,
    job => remind(mailer, site_url, job),
    record_sent,
    options: team_mail.job_options(),
  )
}

// Returns what they were mailed about.
fn remind(mailer: Mailer, site_url: Href, job: jobs.Job<Text>) -> List<Notice> {
  // It goes to nobody but that owner, and only if they can sign in.
  claim before mail.try_send(_, message) {
    any members.Members.get(_, id) returned found {
      id == job.value
        and found is some(account)
        and not account.disabled
        and not account.invited
        and (message.to.size, message.cc.size, message.bcc.size) == (1, 0, 0)
        and smtp.Address.parse_international(account.name) == message.to[0].address
    }
  }

  owner = database.members().get(job.value) else return []
  db = database.state()
  news = news_for(db, db.clock(Clock.now()), job)
  if owner.disabled or owner.invited or news.is_empty() { return [] }

  save_delivery(job.value, news, :in_doubt)
  team_mail.send(mailer, owner, notices.subject(news), notices.body(news, site_url)) catch e {
    if e.had_no_effect() { save_delivery(job.value, news, :not_sent) }
    fail e
  }

  news
}

fn save_delivery(owner_id: Str, news: [Notice], delivery: Delivery) {
  database.change(rules.no_caller(), (db, _) => {
    corrections.record(edit db, owner_id, news, delivery)
  })
}

// This runs in the change that removes the job.
fn record_sent(edit db: State, edit _tx: Tx, owner_id: Text, news: List<Notice>) {
  corrections.record(edit db, owner_id, news, :sent)
  for notice in news {
    key = (notice.today, owner_id, notice.login_id)
    if notice.says_today() { db.reminded.put(key, notice.changes_so_far) }

    // Someone who is told that no change is planned has to hear if one becomes due after all.
    if notice.next_change is none { db.reminded.remove(key) }
  }
}

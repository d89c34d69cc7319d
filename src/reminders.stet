// From 07:00, an owner is mailed about each password that they should change that day, and
// about each whose latest reminder has stopped being true. mail_schedule.stet says when to look.
import smtp
import time
import server/jobs
import server/mail
import server/members
import server/rules
import server/saved_state { Tx }
import ../share/on_air { Run }
import ./access
import ./access { VisibleLogin }
import ./account_mail
import ./mail_settings { Mailer }
import ./outlook
import ./plans { Change }
import ./state { Advice, database, State }
import ./team_mail { day_text }
import ./wall_clock { WallClock }

// A job holds just an owner's id, so one that's tried again says what's true by then.
data Reminders {}

Reminders is jobs.Queue { name = "reminders" }

// An owner's first job may already have read their logins, but their second hasn't begun.
pub fn queue_for_every_owner(db: State, edit tx: Tx) {
  for id in Set.of(db.logins.all().map(row => row.value().owner)) {
    if Reminders {}.count_for(tx, id) < 2 { Reminders {}.add(edit tx, id, id) }
  }
}

pub fn forget_before(edit db: State, earliest: time.Date) {
  _ = db.reminded.remove_range(:before(earliest))
  for (key, advice) in db.advised.all().to_list() {
    if advice.days.all(day => day < earliest) or not db.logins.has(key.1) { db.advised.remove(key) }
  }
}

// ## What's new

// All that a mail is written from. Mail gets forwarded, so this has no helper's name.
data Due {
  login_id: Text,
  name: Text,
  changes_so_far: Int,
  today: time.Date,
  timing: Timing?,  // none if no change is planned any more
  avoid: List<Run>,
  allowed_before: List<time.Date>,  // by the reminder that this one replaces
  is_correction: Bool,
}

data Timing { day: time.Date, latest_day: time.Date, is_late: Bool, needs_cover: Bool }

fn Due.says_to_avoid(self, day: time.Date) -> Bool {
  @avoid.any(run => run.first <= day <= run.last)
}

fn Due.days_allowed(self) -> List<time.Date> {
  timing = @timing else return []
  timing.day.through(timing.latest_day).filter(day => not @says_to_avoid(day))
}

spec fn next_change(db: State, clock: WallClock, login_id: Str) -> Change? {
  (try outlook.saved_plan(db, clock, login_id)).changes.first()
}

// Whether the latest reminder to its present owner allows this day, with no change confirmed since.
spec fn was_allowed(db: State, login_id: Str, day: time.Date) -> Bool {
  db.logins.row(login_id) is some(row)
    and db.advised.row((row.owner, login_id)) is some(advice)
    and db.saved_login(login_id)?.changed_on.size == advice.changes_so_far
    and advice.days.has(day)
}

spec fn needs_correction(db: State, clock: WallClock, login_id: Str) -> Bool {
  any day: time.Date {
    was_allowed(db, login_id, day)
      and ((day >= clock.today and db.broadcasts.has(day))
        or (next_change(db, clock, login_id) is some(change) and change.latest_day < day))
  }
}

spec fn is_news(db: State, clock: WallClock, owner_id: Str, login_id: Str) -> Bool {
  db.logins.row(login_id)?.owner == owner_id
    and db.saved_login(login_id) is some(login)
    and ((next_change(db, clock, login_id)?.day == clock.today
        and db.reminded.row((clock.today, owner_id, login_id)) != login.changed_on.size)
      or (clock.hour() >= 7 and needs_correction(db, clock, login_id)))
}

// It gives the plan's days, and leaves the owner believing that they may use no broadcast day.
spec fn is_true(due: Due, db: State, clock: WallClock) -> Bool {
  change = next_change(db, clock, due.login_id)
  db.saved_login(due.login_id)?.name == due.name
    and due.timing?.day == change?.day
    and due.timing?.latest_day == change?.latest_day
    and every day: time.Date {
      is_on_air = day >= clock.today and db.broadcasts.has(day)
      is_at_stake =
        was_allowed(db, due.login_id, day) or (change is some(it) and day <= it.latest_day)
      if due.says_to_avoid(day) { is_on_air } else { not (is_on_air and is_at_stake) }
    }
}

fn news_for(db: State, clock: WallClock, job: jobs.Job<Text>) -> List<Due> {
  claim every id: Text {
    is_news(db, clock, job.value, id) == any due in result { due.login_id == id }
  }

  claim every due in result { is_true(due, db, clock) }

  access.logins_to_remind_of(db, job).filter_map(visible => news_of(db, clock, visible))
}

fn news_of(db: State, clock: WallClock, visible: VisibleLogin) -> Due? {
  claim if access.is_as_saved(db, visible) {
    (result is not none) == is_news(db, clock, visible.owner_id, visible.id)
  }

  claim if result is some(due) {
    due.login_id == visible.id and if access.is_as_saved(db, visible) { is_true(due, db, clock) }
  }

  (login, today) = (visible.login, clock.today)
  changes_so_far = login.changed_on.size
  plan = outlook.plan_of(db, clock, visible)
  change = plan.changes.first()
  is_due = change?.day == today
    and db.reminded.get((today, visible.owner_id, visible.id)) != changes_so_far

  allowed_before = days_still_allowed(db, visible, today)
  now_on_air = allowed_before.filter(day => db.broadcasts.has(day))
  is_sooner = change is some(it) and allowed_before.any(day => day > it.latest_day)
  is_correction = is_sooner or not now_on_air.is_empty()

  // A job that's tried again after midnight leaves a correction to the morning's look.
  if not is_due and not (is_correction and clock.hour() >= team_mail.first_hour) { return none }
  last_to_name = max(change?.latest_day else today, now_on_air.max() else today)
  Due {
    login_id: visible.id,
    name: login.name,
    changes_so_far,
    today,
    timing: change.map(it => Timing {
      day: it.day,
      latest_day: it.latest_day,
      is_late: it.is_late,
      needs_cover: it.needs_cover,
    }),
    avoid: plans.broadcasts_through(db, today, last_to_name),
    allowed_before,
    is_correction,
  }
}

// What's left of the days that its owner's latest reminder allows. A confirmation ends them all.
fn days_still_allowed(db: State, visible: VisibleLogin, today: time.Date) -> List<time.Date> {
  claim if access.is_as_saved(db, visible) {
    every day: time.Date {
      result.has(day) == (day >= today and was_allowed(db, visible.id, day))
    }
  }

  advice = db.advised.get((visible.owner_id, visible.id)) else return []
  if advice.changes_so_far != visible.login.changed_on.size { return [] }
  advice.days.filter(day => day >= today)
}

// ## Mailing it

// `account_mail.send_links` logs what's wrong with the settings.
pub fn send_queued() {
  (mailer, site_url) = account_mail.read_settings() catch _ { return }
  Reminders {}.run(
    database,
    :one_peer,
    job => remind(mailer, site_url, job),
    record,
    options: team_mail.job_options(),
  )
}

// Returns what they were mailed about.
fn remind(mailer: Mailer, site_url: Href, job: jobs.Job<Text>) -> List<Due> {
  // It goes to nobody but that owner, and only if they can sign in.
  claim before mail.try_send(_, message) {
    any members.Members.get(_, id) returned found {
      id == job.value
        and found is some(account)
        and not account.disabled
        and not account.invited
        and (message.to.size, message.cc.size, message.bcc.size) == (1, 0, 0)
        and smtp.Address.parse_international(account.name) == message.to[0].address
    }
  }

  owner = database.members().get(job.value) else return []
  db = database.state()
  news = news_for(db, db.clock(Clock.now()), job)
  if owner.disabled or owner.invited or news.is_empty() { return [] }

  // A crash or a lost reply could hide that this has gone, so until it's recorded they may be going
  // by either reminder.
  note_allowed(job.value, news, due => Set.of(due.allowed_before + due.days_allowed()).keys())
  lines = news.map(line_for).join("\n")
  text: Text = "{lines}\n\nOnce you've made a change, confirm it at {site_url}\n"
  team_mail.send(mailer, owner, subject_for(news), text) catch e {
    if e.had_no_effect() { note_allowed(job.value, news, due => due.allowed_before) }
    fail e
  }

  news
}

fn note_allowed(owner_id: Str, news: [Due], days_of: fn(Due) -> List<time.Date>) {
  rows = news.map(
    due => (due.login_id, Advice { changes_so_far: due.changes_so_far, days: days_of(due) })
  )
  database.change(rules.no_caller(), (db, _) => {
    for (login_id, advice) in rows { db.advised.put((owner_id, login_id), advice) }
  })
}

fn record(edit db: State, edit _tx: Tx, owner_id: Text, mailed: List<Due>) {
  for due in mailed {
    advice = Advice { changes_so_far: due.changes_so_far, days: due.days_allowed() }
    db.advised.put((owner_id, due.login_id), advice)

    // Someone who is told that no change is planned has to hear if one becomes due after all.
    key = (due.today, owner_id, due.login_id)
    if due.timing is none { db.reminded.remove(key) }
    if due.timing?.day == due.today { db.reminded.put(key, due.changes_so_far) }
  }
}

fn subject_for(news: [Due]) -> Text {
  count = news.count(due => due.timing?.day == due.today)
  if count == 0 { return "Correction to your reminder" }
  prefix = if news.any(due => due.is_correction) { "Correction: " } else { "" }
  "{prefix}{count.with_noun("password", "passwords")} to change today"
}

fn line_for(due: Due) -> Text {
  var line: Text = "{due.name}: {timing_of(due)}"
  if on_air.warning(due.avoid, day_text) is some(warning) { line.add(" {warning}") }
  if due.timing?.needs_cover == true { line.add(" It needs cover, as you're off.") }
  line
}

fn timing_of(due: Due) -> Text {
  timing = due.timing else return "no change is planned now."
  is_today = timing.day == due.today
  day: Text = if is_today { "today" } else { "on {day_text(timing.day)}" }
  if timing.is_late {
    return "change it {day}, as a deadline {if is_today { "has been missed" } else { "can't be met" }}."
  }

  if timing.latest_day == timing.day { return "change it {day}." }
  "change it {day}, or by {day_text(timing.latest_day)} at the latest."
}

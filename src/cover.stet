// From 07:00, the coordinators are mailed about each login that will soon need cover.
// mail_schedule.stet says when to look.
import smtp
import time
import server/jobs
import server/mail
import server/members
import server/saved_state { Tx }
import ../share/rota
import ./access
import ./access { VisibleLogin }
import ./account
import ./account_mail
import ./mail_settings { Mailer }
import ./outlook
import ./roles
import ./state { database, State }
import ./team_mail
import ./wall_clock { WallClock }

const days_ahead = 2

// A job holds just a coordinator's id, so one that's tried again says what's true by then.
data CoverMails {}

CoverMails is jobs.Queue { name = "cover" }

// A coordinator's first job may already have read the logins, but their second hasn't begun.
pub fn queue_for_every_coordinator(edit tx: Tx) {
  for member in tx.members.list().items {
    if roles.is_coordinator(member.role) and CoverMails {}.count_for(tx, member.id) < 2 {
      CoverMails {}.add(edit tx, member.id, member.id)
    }
  }
}

pub fn forget_before(edit db: State, earliest: time.Date) {
  _ = db.cover_mailed.remove_range(:before(earliest))
}

// ## What's new

// All that a mail is written from. Mail gets forwarded, so this has no helper's name.
data Need { login_id: Text, name: Text, owner: Text, day: time.Date, found_on: time.Date }

// The day of this login's first change that needs cover, if they're owed a mail about it.
spec fn day_owed(db: State, clock: WallClock, reader_id: Str, login_id: Str) -> time.Date? {
  day = try outlook.saved_plan(db, clock, login_id)?.cover_day
  is_soon = day.day_number() <= clock.today.day_number() + 2
  if is_soon and not db.cover_mailed.has((clock.today, reader_id, login_id)) { day } else { none }
}

fn news_for(db: State, clock: WallClock, reader: members.Member) -> List<Need> {
  claim every id: Text {
    (reader.role >= 1 and day_owed(db, clock, reader.id, id) is not none)
      == any need in result { need.login_id == id }
  }

  claim every need in result {
    day_owed(db, clock, reader.id, need.login_id) == need.day
      and db.saved_login(need.login_id)?.name == need.name
  }

  access.logins_to_cover(db, reader).filter_map(visible => news_of(db, clock, reader.id, visible))
}

fn news_of(db: State, clock: WallClock, reader_id: Str, visible: VisibleLogin) -> Need? {
  if db.cover_mailed.has((clock.today, reader_id, visible.id)) { return none }
  day = try outlook.plan_of(db, clock, visible).cover_day
  if time.days_between(clock.today, day) > days_ahead { return none }
  Need {
    login_id: visible.id,
    name: visible.login.name,
    owner: account.name_of(db, visible.owner_id),
    day,
    found_on: clock.today,
  }
}

// ## Mailing it

// `account_mail.send_links` logs what's wrong with the settings.
pub fn send_queued() {
  (mailer, site_url) = account_mail.read_settings() catch _ { return }
  CoverMails {}.run(
    database,
    :one_peer,
    job => warn(mailer, site_url, job),
    record,
    options: team_mail.job_options(),
  )
}

// Returns what they were mailed about.
fn warn(mailer: Mailer, site_url: Href, job: jobs.Job<Text>) -> List<Need> {
  // It goes to nobody but that person, and only if they're a coordinator who can sign in.
  claim before mail.try_send(_, message) {
    any members.Members.get(_, id) returned found {
      id == job.value
        and found is some(member)
        and member.role >= 1
        and not member.disabled
        and not member.invited
        and (message.to.size, message.cc.size, message.bcc.size) == (1, 0, 0)
        and smtp.Address.parse_international(member.name) == message.to[0].address
    }
  }

  reader = database.members().get(job.value) else return []
  if reader.disabled or reader.invited { return [] }
  db = database.state()
  clock = db.clock(Clock.now())

  // A job that's tried again after midnight leaves the new day to the morning's look.
  if clock.hour() < team_mail.first_hour { return [] }
  news = news_for(db, clock, reader)
  if news.is_empty() { return [] }

  team_mail.send(
    mailer,
    reader,
    "Cover is needed for {news.size.with_noun("login", "logins")}",
    "{news.map(line_for).join("\n")}\n\nTo hand a login to someone who is in, go to {site_url}\n",
  )

  news
}

fn record(edit db: State, edit _tx: Tx, reader_id: Text, mailed: List<Need>) {
  for need in mailed {
    db.cover_mailed.put((need.found_on, reader_id, need.login_id), ())
  }
}

fn line_for(need: Need) -> Text {
  "{need.name} {rota.cover_warning(team_mail.day_text(need.day), need.owner)}"
}

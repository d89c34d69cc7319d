// What the server saves. Every change to it has to pass the rules in rules.stet.
part rules

import time
import tzdata
import unicode
import zone
import server/members
import server/private_rows { Private }
import server/saved_state
import server/store
import ../share/timing { is_later_change }
import ./roles
import ./roles { Role }

// A form shows the message that follows each `where`.
pub type Name = Text
  where not it.is_blank() and it.char_count() <= 100, "Enter a name of up to 100 characters."

pub type Job = Text where it.char_count() <= 60, "Keep the job to 60 characters."

// The limits catch a year that's mistyped, which would otherwise put a change off for good.
pub type Day = time.Date where 2000 <= it.year <= 2099, "Enter a date in this century."

// `last_day` is their leaving date. They still need their passwords on that day.
pub data Helper { name: Name, job: Job = "", last_day: Day? = none }

pub data HelperIndexes { name: store.Index<Text> }

// Owners pick helpers by name, so two with the same one could be mixed up.
pub HelperIndexes is store.Indexes<Text, Helper> {
  fn add_keys(edit self, _id: Text, helper: Helper) {
    @name.add_unique(unicode.name_key(helper.name))
  }
}

pub type Kind = social | donations | other

// How many days after someone's last day the password has to have changed.
pub type DaysAllowed = Int where 1 <= it <= 365, "Choose from 1 to 365 days."

pub data Login {
  name: Name,
  kind: Kind,
  days_allowed: DaysAllowed,

  // Everyone who counts as knowing the password, by helper id, and when they were last told it.
  told: Map<Text, time.Date> = Map(),
  changed_on: List<time.Date> = [],  // a day for each change that has been confirmed

  // The helpers who lost the password at a change, and haven't been given it again.
  waiting: Set<Text> = Set(),
}

pub fn Login.tell(edit self, helper_ids: [Text], today: time.Date) {
  claim every id in helper_ids { @told.has(id) }
  claim every id, told_on in old @told { @told.get(id) is some(day) and day >= told_on }
  claim identical(@changed_on, old @changed_on)

  // Today can go back a day if the time zone is changed, but a date that's recorded mustn't.
  for id in helper_ids { @told[id] = max(today, @told.get(id) else today) }
  for id in helper_ids { _ = @waiting.swap_remove(id) }
}

// `helper_ids` are those who have been given the new password.
pub fn Login.confirm_change(edit self, day: time.Date, helper_ids: [Text], today: time.Date) {
  claim only_a_later_change_clears(old self, self, today)
  claim @changed_on == old @changed_on + [day]

  @change_password(day, today)
  @tell(helper_ids, today)
}

fn Login.change_password(edit self, day: time.Date, today: time.Date) {
  // Whoever was told before the change stops knowing, and whoever may have been told after doesn't.
  claim every id, told_on in old @told {
    if told_on < day or (told_on == day and day == today) {
      not @told.has(id)
    } else {
      @told.get(id) == told_on
    }
  }

  claim @changed_on == old @changed_on + [day]

  for id, told_on in @told {
    if is_later_change(day, told_on, today) { _ = @waiting.add(id) }
  }

  @told.retain((_, told_on) => not is_later_change(day, told_on, today))
  @changed_on.push(day)
}

// People are named as they were at the time, so an entry still reads well once they're removed.
pub type Event = added | told(List<Text>) | changed(time.Date) | allowed(Int) | handed_to(Text)

pub data Entry { day: time.Date, by: Text, event: Event }

pub type State {
  pub names: store.Table<Text, Name> = store.Table(),  // by account id
  pub disabled: store.Table<Text, Moment> = store.Table(),  // when each such account was disabled
  pub helpers: store.Table<Text, Helper, store.InMemory, HelperIndexes> = store.Table(),  // by id
  pub broadcasts: store.Table<time.Date, Name> = store.Table(),  // what's on air that day
  pub time_zone: Text = "UTC",
  pub reminded_on: time.Date? = none,  // the last day whose reminders were queued

  // By id. These say who could get in where, so each is private to its owner. access.stet also lets
  // coordinators look.
  pub logins: store.Table<Text, Private<Login>> = store.Table(),

  // By the login's id and then the entry's. Each is private to its login.
  pub history: store.Table<(Text, Text), Private<Entry>> = store.Table(),
}

pub State is store.Tables

pub fn State.has_logins_of(self, account_id: Str) -> Bool {
  @logins.all().values().any(row => row.owner == account_id)
}

// The telethon has one calendar, wherever its people are.
pub fn State.today(self, now: Moment) -> time.Date { @local_time(now).date }
pub fn State.local_time(self, now: Moment) -> zone.LocalTime { time_in(@time_zone, now) }

fn time_in(time_zone: Str, now: Moment) -> zone.LocalTime {
  tzdata.load(time_zone)?.to_local(now) else panic("a time zone is checked before it's saved")
}

pub const database = saved_state.Database<State>.new()

// Users sign in with an email address that they've shown is theirs. Their session is in a cookie.
pub const store_options: saved_state.Options = saved_state.Options {
  members: members.Options {
    token_transport: :cookie,
    names: :confirmed_emails,
    top_role: Role.admin.rank(),  // so that an admin who leaves can be removed by another
  },
}

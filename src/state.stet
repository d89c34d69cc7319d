// What the server saves. Every change to it has to pass the rules in rules.stet.
part rules

import time
import unicode
import server/members
import server/private_rows { Private }
import server/saved_state
import server/store
import ../share/timing { is_later_change }
import ./roles
import ./wall_clock { WallClock }
import ./roles { Role }

// A form shows the message that follows each `where`.
pub type Name = Text
  where not it.is_blank() and it.char_count() <= 100, "Enter a name of up to 100 characters."

pub type Job = Text where it.char_count() <= 60, "Keep the job to 60 characters."

// The limits catch a year that's mistyped, which would otherwise put a change off for good.
pub type Day = time.Date where 2000 <= it.year <= 2099, "Enter a date in this century."

// `last_day` is their leaving date. They still need their passwords on that day.
pub data Helper { name: Name, job: Job = "", last_day: Day? = none }

pub data HelperIndexes { name: store.Index<Text> }

// Owners pick helpers by name, so two with the same one could be mixed up.
pub HelperIndexes is store.Indexes<Text, Helper> {
  fn add_keys(edit self, _id: Text, helper: Helper) {
    @name.add_unique(unicode.name_key(helper.name))
  }
}

pub type Kind = social | donations | other

// How many days after someone's last day the password has to have changed.
pub type DaysAllowed = Int where 1 <= it <= 365, "Choose from 1 to 365 days."

pub data Login {
  name: Name,
  kind: Kind,
  days_allowed: DaysAllowed,

  // Everyone who counts as knowing the password, by helper id, and when they were last told it.
  // A date wouldn't do, since it would mean another time once the time zone is changed.
  told: Map<Text, Moment> = Map(),
  changed_on: List<time.Date> = [],  // a day for each change that has been confirmed

  // The helpers who lost the password at a change, and haven't been given it again.
  waiting: Set<Text> = Set(),
}

pub Login is store.Row {
  version = 2

  // Noon in UTC is on the same date in nearly every zone, and on an earlier one in none.
  fn upgrade(take old: LoginV1) -> Login {
    Login {
      name: old.name,
      kind: old.kind,
      days_allowed: old.days_allowed,
      told: Map.of(
        old.told.entry_list(),
        (MapEntry { key: id, value: day }) => (id, day.start_of_day() + 12h),
      ),
      changed_on: old.changed_on,
      waiting: old.waiting,
    }
  }
}

// The first release saved only the date on which each helper was told.
data LoginV1 {
  name: Name,
  kind: Kind,
  days_allowed: DaysAllowed,
  told: Map<Text, time.Date> = Map(),
  changed_on: List<time.Date> = [],
  waiting: Set<Text> = Set(),
}

pub LoginV1 is store.Row

pub fn Login.tell(edit self, helper_ids: [Text], now: Moment) {
  claim every id: Text { @told.has(id) == ((old @told).has(id) or helper_ids.has(id)) }
  claim every id, told_at in old @told { @told.get(id) is some(latest) and latest >= told_at }
  claim identical(@changed_on, old @changed_on)

  // The server's clock can be set back, but a time that's recorded mustn't go back with it.
  for id in helper_ids { @told[id] = max(now, @told.get(id) else now) }
  for id in helper_ids { _ = @waiting.swap_remove(id) }
}

// `helper_ids` are those who have been given the new password.
pub fn Login.confirm_change(edit self, day: time.Date, helper_ids: [Text], clock: WallClock) {
  claim only_a_later_change_clears(old self, self, clock)
  claim every id, _ in @told { (old @told).has(id) or helper_ids.has(id) }
  claim @changed_on == old @changed_on + [day]

  @change_password(day, clock)
  @tell(helper_ids, clock.now)
}

fn Login.change_password(edit self, day: time.Date, clock: WallClock) {
  // Whoever was told before the change stops knowing, and whoever may have been told after doesn't.
  claim every id, told_at in old @told {
    told_on = clock.date_of(told_at)
    if told_on < day or (told_on == day and day == clock.today) {
      not @told.has(id)
    } else {
      @told.get(id) == told_at
    }
  }

  claim every id, _ in @told { (old @told).has(id) }
  claim @changed_on == old @changed_on + [day]

  for id, told_at in @told {
    if is_later_change(day, clock.date_of(told_at), clock.today) { _ = @waiting.add(id) }
  }

  @told.retain((_, told_at) => not is_later_change(day, clock.date_of(told_at), clock.today))
  @changed_on.push(day)
}

// People are named as they were at the time, so an entry still reads well once they're removed.
pub type Event = added | told(List<Text>) | changed(time.Date) | allowed(Int) | handed_to(Text)

pub data Entry { day: time.Date, by: Text, event: Event }

pub type State {
  pub names: store.Table<Text, Name> = store.Table(),  // by account id
  pub disabled: store.Table<Text, Moment> = store.Table(),  // when each such account was disabled
  pub helpers: store.Table<Text, Helper, store.InMemory, HelperIndexes> = store.Table(),  // by id
  pub broadcasts: store.Table<time.Date, Name> = store.Table(),  // what's on air that day
  pub time_zone: Text = "UTC",
  pub reminded_on: time.Date? = none,  // the last day whose reminders were queued

  // By id. These say who could get in where, so each is private to its owner. access.stet also lets
  // coordinators look.
  pub logins: store.Table<Text, Private<Login>> = store.Table(),

  // By the login's id and then the entry's. Each is private to its login.
  pub history: store.Table<(Text, Text), Private<Entry>> = store.Table(),
}

pub State is store.Tables

// What's saved under this id, for claims to read.
pub spec fn State.saved_login(self, id: Str) -> Login? {
  row = try @logins.row(id)
  row.read(private_rows.read_as(row.owner))
}

pub fn State.has_logins_of(self, account_id: Str) -> Bool {
  @logins.all().values().any(row => row.owner == account_id)
}

// The telethon has one calendar, wherever its people are.
pub fn State.clock(self, now: Moment) -> WallClock { WallClock(@time_zone, now) }
pub fn State.today(self, now: Moment) -> time.Date { @clock(now).today }

pub const database = saved_state.Database<State>.new()

// Users sign in with an email address that they've shown is theirs. Their session is in a cookie.
pub const store_options: saved_state.Options = saved_state.Options {
  members: members.Options {
    token_transport: :cookie,
    names: :confirmed_emails,
    top_role: Role.admin.rank(),  // so that an admin who leaves can be removed by another
  },
}

// What the server saves. Every change to it has to pass the rules in rules.stet.
part rules

import time
import server/members
import server/private_rows { Private }
import server/saved_state
import server/store
import ../share/rota { Rota }
import ../share/timing { Day, is_later_change }
import ./lookalikes
import ./mail_schedule
import ./roles
import ./wall_clock { WallClock }
import ./roles { Role }

// A form shows the message that follows each `where`.
pub type Name = Text
  where not it.is_blank() and it.char_count() <= 100, "Enter a name of up to 100 characters."

// A `where` can't take its message from a constant, so this repeats it, for a name that can't be
// seen.
pub const name_is_needed = "Enter a name of up to 100 characters."

pub type Job = Text where it.char_count() <= 60, "Keep the job to 60 characters."

// `last_day` is their leaving date. They still need their passwords on that day.
pub data Helper { name: Name, job: Job = "", last_day: Day? = none }

// People are picked by name, so a rule refuses one that's taken. These aren't unique, since earlier
// releases saved names that clash, and every admin who is added at start-up has the same one.
pub data HelperIndexes { name: store.Index<Text> }
pub data TeamIndexes { name: store.Index<Text> }

pub HelperIndexes is store.Indexes<Text, Helper> {
  fn add_keys(edit self, _id: Text, helper: Helper) { @name.add(lookalikes.key(helper.name)) }
}

pub TeamIndexes is store.Indexes<Text, Name> {
  fn add_keys(edit self, _id: Text, name: Name) { @name.add(lookalikes.key(name)) }
}

pub type Kind = social | donations | other

// How many days after someone's last day the password has to have changed.
pub type DaysAllowed = Int where 1 <= it <= 365, "Choose from 1 to 365 days."

pub data Login {
  name: Name,
  kind: Kind,
  days_allowed: DaysAllowed,

  // Everyone who counts as knowing the password, by helper id, and when they were last told it.
  // A date wouldn't do, since it would mean another time once the time zone is changed.
  told: Map<Text, Moment> = Map(),
  changed_on: List<time.Date> = [],  // a day for each change that has been confirmed

  // The helpers who lost the password at a change, and haven't been given it again.
  waiting: Set<Text> = Set(),
}

pub Login is store.Row {
  version = 2

  // Noon in UTC is on the same date in nearly every zone, and on an earlier one in none.
  fn upgrade(take old: LoginV1) -> Login {
    Login {
      name: old.name,
      kind: old.kind,
      days_allowed: old.days_allowed,
      told: Map.of(
        old.told.entry_list(),
        (MapEntry { key: id, value: day }) => (id, day.start_of_day() + 12h),
      ),
      changed_on: old.changed_on,
      waiting: old.waiting,
    }
  }
}

// The first release saved only the date on which each helper was told.
data LoginV1 {
  name: Name,
  kind: Kind,
  days_allowed: DaysAllowed,
  told: Map<Text, time.Date> = Map(),
  changed_on: List<time.Date> = [],
  waiting: Set<Text> = Set(),
}

pub LoginV1 is store.Row

// All that telling these helpers does to a login.
pub spec fn is_told(before: Login, after: Login, helper_ids: [Text], now: Moment) -> Bool {
  after.changed_on == before.changed_on and every id: Text {
    if helper_ids.has(id) {
      after.told.get(id) == max(now, before.told.get(id) else now) and not after.waiting.has(id)
    } else {
      after.told.get(id) == before.told.get(id) and after.waiting.has(id) == before.waiting.has(id)
    }
  }
}

pub fn Login.tell(edit self, helper_ids: [Text], now: Moment) {
  claim is_told(old self, self, helper_ids, now)

  for at, id in helper_ids {
    invariant is_told(old self, self, helper_ids[..at], now)

    // The server's clock can be set back, but a time that's recorded mustn't go back with it.
    @told[id] = max(now, @told.get(id) else now)
    _ = @waiting.swap_remove(id)
  }
}

// Whoever was told before a change stops knowing, and whoever may have been told after it doesn't.
pub spec fn is_cleared(login: Login, helper_id: Str, day: time.Date, clock: WallClock) -> Bool {
  told_at = login.told.get(helper_id) else return false
  told_on = clock.date_of(told_at)
  told_on < day or (told_on == day and day == clock.today)
}

// All that confirming a change does to who knows the password, and who is waiting for it.
pub spec fn is_confirmed(
  before: Login,
  after: Login,
  day: time.Date,
  given_to: [Text],
  clock: WallClock,
) -> Bool {
  opaque

  given_at = clock.latest_on(day)
  after.changed_on == before.changed_on + [day] and every id: Text {
    if given_to.has(id) {
      kept = if is_cleared(before, id, day, clock) { none } else { before.told.get(id) }
      after.told.get(id) == max(given_at, kept else given_at) and not after.waiting.has(id)
    } else if is_cleared(before, id, day, clock) {
      not after.told.has(id) and after.waiting.has(id)
    } else {
      after.told.get(id) == before.told.get(id) and after.waiting.has(id) == before.waiting.has(id)
    }
  }
}

// `helper_ids` are those who have been given the new password. They're dated with the change, even
// if it's confirmed late, since the password that they have only works until the next one.
pub fn Login.confirm_change(edit self, day: time.Date, helper_ids: [Text], clock: WallClock) {
  claim nobody_is_forgotten(old self, self, clock)
  claim is_confirmed(old self, self, day, helper_ids, clock)
  claim @name == old @name

  @change_password(day, clock)
  @tell(helper_ids, clock.latest_on(day))
}

fn Login.change_password(edit self, day: time.Date, clock: WallClock) {
  claim every id: Text {
    if is_cleared(old self, id, day, clock) {
      not @told.has(id) and @waiting.has(id)
    } else {
      @told.get(id) == (old @told).get(id) and @waiting.has(id) == (old @waiting).has(id)
    }
  }

  claim @changed_on == old @changed_on + [day]

  for id, told_at in @told {
    invariant every other: Text {
      @waiting.has(other)
        == ((old @waiting).has(other)
          or not _rest.has(other) and is_cleared(old self, other, day, clock))
    }

    if is_later_change(day, clock.date_of(told_at), clock.today) { _ = @waiting.add(id) }
  }

  @told.retain((_, told_at) => not is_later_change(day, clock.date_of(told_at), clock.today))
  @changed_on.push(day)
}

// People are named as they were at the time, so an entry still reads well once they're removed.
pub type Event = added | told(List<Text>) | changed(time.Date) | allowed(Int) | handed_to(Text)

pub data Entry { day: time.Date, by: Text, event: Event }

// The days on which a reminder lets an owner change a login's password, and how many of its changes
// had been confirmed by then.
pub data Advice { changes_so_far: Int, days: List<time.Date> }

pub type State {
  pub names: store.Table<Text, Name, store.InMemory, TeamIndexes> = store.Table(),  // by account id
  pub disabled: store.Table<Text, Moment> = store.Table(),  // when each such account was disabled
  pub invited: store.Table<Text, ()> = store.Table(),  // the accounts that haven't been accepted
  pub helpers: store.Table<Text, Helper, store.InMemory, HelperIndexes> = store.Table(),  // by id
  pub broadcasts: store.Table<time.Date, Name> = store.Table(),  // what's on air that day
  pub time_zone: Text = "UTC",

  // By account id, and each is private to that person. access.stet also lets coordinators look.
  pub days_off: store.Table<Text, Private<Rota>> = store.Table(),

  // What owners have been mailed about lately, by the day, the owner's id and the login's. Each row
  // is how many of that login's changes had been confirmed by then.
  pub reminded: store.Table<(time.Date, Text, Text), Int> = store.Table(),

  // What each owner's latest reminder about each login allows, by their id and the login's.
  pub advised: store.Table<(Text, Text), Advice> = store.Table(),

  // What coordinators have been told lately needs cover, by the day, their id and the login's.
  pub cover_mailed: store.Table<(time.Date, Text, Text), ()> = store.Table(),

  // By id. These say who could get in where, so each is private to its owner. access.stet also lets
  // coordinators look.
  pub logins: store.Table<Text, Private<Login>> = store.Table(),

  // By the login's id and then the entry's. Each is private to its login.
  pub history: store.Table<(Text, Text), Private<Entry>> = store.Table(),
}

pub State is store.Tables { removed = ["reminded_on"] }

// What's saved under this id, for claims to read.
pub spec fn State.saved_login(self, id: Str) -> Login? {
  row = try @logins.row(id)
  row.read(private_rows.read_as(row.owner))
}

pub spec fn State.saved_days_off(self, account_id: Str) -> Rota {
  row = @days_off.row(account_id) else return Rota {}
  row.read(private_rows.read_as(row.owner)) else Rota {}
}

// Whether this is saved in the history, and is private to this login.
pub spec fn State.has_entry(self, login_id: Str, entry: Entry) -> Bool {
  any key: (Text, Text) {
    @history.row(key) is some(row)
      and row.owner == login_id
      and row.read(private_rows.read_as(login_id)) == entry
  }
}

// Whether all that has happened since `before` is an edit of this login, and entries about it.
pub spec fn State.differs_only_in_login(self, before: State, id: Str) -> Bool {
  identical(self, State { ..before, logins: @logins, history: @history })
    and @logins.differs_only_at(before.logins, id)
    and @logins.row(id)?.owner == before.logins.row(id)?.owner
    and @only_adds_history(before, id)
}

pub spec fn State.only_adds_history(self, before: State, login_id: Str) -> Bool {
  @history.has_same_origin(before.history) and every key: (Text, Text) {
    identical(@history.row(key), before.history.row(key))
      or (before.history.row(key) is none
        and key.0 == login_id
        and @history.row(key)?.owner == login_id)
  }
}

pub fn State.has_logins_of(self, account_id: Str) -> Bool {
  @logins.all().values().any(row => row.owner == account_id)
}

// The telethon has one calendar, wherever its people are.
pub fn State.clock(self, now: Moment) -> WallClock { WallClock(@time_zone, now) }
pub fn State.today(self, now: Moment) -> time.Date { @clock(now).today }

pub const database = saved_state.Database<State>.new()

// Users sign in with an email address that they've shown is theirs. Their session is in a cookie.
pub const store_options: saved_state.Options = saved_state.Options {
  members: members.Options {
    token_transport: :cookie,
    names: :confirmed_emails,
    top_role: Role.admin.rank(),  // so that an admin who leaves can be removed by another
  },
}

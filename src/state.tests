// These tests break each rule on purpose. The mutations never do, so nothing else would notice if
// one were weakened.

import tzdata
import ./dates { march }

const coordinator = Role.coordinator.rank()

fn noon(day: Int) -> Moment { march(day).start_of_day() + 12h }

// Ann owns this login, and told Hal its password on March 4.
fn tiktok() -> Login {
  var login = Login { name: "TikTok", kind: :social, days_allowed: 3 }
  login.told["hal"] = noon(4)
  login
}

fn ann_may_edit(make_edit: fn(edit Login)) -> Bool {
  var login = tiktok()
  make_edit(edit login)
  is_allowed("ann", db => db.logins.put("tiktok", Private("ann", login)))
}

fn entry_by(name: Str, login_id: Str = "tiktok") -> Private<Entry> {
  Private(login_id, Entry { day: march(1), by: name, event: :added })
}

fn sample_state() -> State {
  var sample = State {}
  for id in ["ann", "bo", "cy"] { sample.names.insert(id, "Someone") }
  sample.helpers.insert("hal", Helper { name: "Hal", last_day: march(5) })
  sample.helpers.insert("jo", Helper { name: "Jo" })
  sample.broadcasts.insert(march(8), "Live show")
  sample.logins.insert("tiktok", Private("ann", tiktok()))
  sample.logins.insert("unused", Private("ann", Login { ..tiktok(), told: Map() }))
  sample.history.insert(("tiktok", "1"), entry_by("ann"))
  sample.history.insert(("unused", "1"), entry_by("ann", login_id: "unused"))
  sample
}

// Whether the rules let `user_id` make this edit to the sample, at noon on March 10.
fn is_allowed(user_id: Str, role: Int = 0, make_edit: fn(edit State)) -> Bool {
  before = sample_state()
  var after = copy before, tx = saved_state.fake_tx(user_id, noon(10), role)
  make_edit(edit after)
  saved_state.run_rules(before, after, edit tx)
  tx.broken_rule is none
}

test "only a coordinator names someone else" {
  expect is_allowed("ann", db => db.names.put("ann", "Ann"))
  expect not is_allowed("bo", db => db.names.put("ann", "Ann"))
  expect is_allowed("cy", coordinator, db => db.names.put("ann", "Ann"))
}

test "a helper isn't given another's name" {
  lookalike = Helper { name: " H\u{200b}AL" }
  expect not is_allowed("cy", coordinator, db => db.helpers.put(each("ida", "jo"), lookalike))
  expect is_allowed("cy", coordinator, db => db.helpers.put("hal", lookalike))
  expect is_allowed("cy", coordinator, db => db.helpers.put("ida", Helper { name: "Someone" }))
}

// Whether an admin may give this name to `id`, where Ann is called "ADMIN".
fn may_name(user_id: Str, id: Str, name: Name) -> Bool {
  var before = sample_state()
  before.names.put("ann", "ADMIN")
  var after = copy before, tx = saved_state.fake_tx(user_id, noon(10), Role.admin.rank())
  after.names.put(id, name)
  saved_state.run_rules(before, after, edit tx)
  tx.broken_rule is none
}

test "nobody on the team is given another's name, but an admin who adds themselves" {
  expect may_name("di", "di", "Admin") and may_name("cy", "bo", "Hal")
  expect not may_name("di", "di", "someone")
  expect not may_name("cy", each("di", "bo", "cy"), each("Admin", "someone"))
}

test "nothing is given a name that can't be seen" {
  name: Name = each("\u{ad}", "\u{2800} ", "\u{ad}I")
  (may, login) = (name.has('I'), Private("ann", Login { ..tiktok(), name }))
  expect is_allowed("ann", db => db.logins.put(each("tiktok", "another"), login)) == may
  expect is_allowed("cy", coordinator, db => db.helpers.put(each("jo", "ida"), Helper { name }))
    == may
  expect is_allowed("cy", coordinator, db => db.names.put(each("ann", "di"), name)) == may
}

test "only a coordinator sets a leaving date, or changes a helper" {
  leaver = Helper { name: "Ida", last_day: march(9) }
  expect is_allowed("ann", db => db.helpers.put("ida", Helper { name: "Ida" }))
  expect is_allowed("cy", coordinator, db => db.helpers.put("ida", leaver))
  expect not is_allowed("ann", db => db.helpers.put("ida", leaver))
  expect not is_allowed("ann", db => db.helpers.put("hal", Helper { name: "Hal" }))
  expect not is_allowed("ann", db => db.helpers.remove("jo"))
}

test "only a coordinator sets the broadcast days and the time zone" {
  role = each(0, coordinator)
  may = role == coordinator
  expect is_allowed("cy", role, db => db.broadcasts.put(march(12), "Finale")) == may
  expect is_allowed("cy", role, db => db.broadcasts.remove(march(8))) == may
  expect is_allowed("cy", role, db => { db.time_zone = "Asia/Tokyo" }) == may
}

test "only the person or a coordinator changes their days off" {
  var before = sample_state()
  before.days_off.put("ann", Private("ann", Rota { weekdays_off: [7] }))
  (user, role) = (each("ann", "bo"), each(0, coordinator))
  var after = copy before, tx = saved_state.fake_tx(user, noon(10), role)
  if each(false, true) {
    after.days_off.remove("ann")
  } else {
    after.days_off.put("ann", Private("ann", Rota { weekdays_off: [6, 7] }))
  }

  saved_state.run_rules(before, after, edit tx)
  expect (tx.broken_rule is none) == (user == "ann" or role == coordinator)
}

test "days off are private to the person that they're filed under" {
  days_off = Rota { weekdays_off: [7] }
  expect is_allowed("bo", db => db.days_off.put("bo", Private("bo", days_off)))
  expect not is_allowed(
    "bo",
    each(0, coordinator),
    db => db.days_off.put("bo", Private("ann", days_off)),
  )
}

test "only its owner changes a login" {
  user = each("ann", "cy")
  may = user == "ann"
  relaxed = Private("ann", Login { ..tiktok(), days_allowed: 99 })
  expect is_allowed(user, coordinator, db => db.logins.put("tiktok", relaxed)) == may
  expect is_allowed(user, coordinator, db => db.logins.put("another", relaxed)) == may
  expect is_allowed(user, coordinator, db => db.logins.remove("unused")) == may
}

test "someone who was told knows until a later change" {
  expect ann_may_edit(login => { login.told["hal"] = noon(10) })
  expect not ann_may_edit(login => { login.told["hal"] = noon(4) - each(1ms, 24h) })
  expect not ann_may_edit(login => { login.told = Map() })
  expect not is_allowed("ann", db => db.logins.remove("tiktok"))
  expect may_clear_with_change_on(march(5))
  expect not may_clear_with_change_on(march(each(3, 4)))
}

fn may_clear_with_change_on(day: time.Date) -> Bool {
  ann_may_edit(login => {
    login.told = Map()
    login.changed_on.push(day)
  })
}

test "a change is only added, for a day that has come and has no broadcast" {
  expect not ann_may_edit(login => { login.changed_on = [march(8), march(9)] })
  expect may_clear_with_change_on(march(10))
  expect not may_clear_with_change_on(march(each(8, 11)))
}

test "only a listed helper is told a password, and they stay listed" {
  expect ann_may_edit(login => { login.told["jo"] = noon(10) })
  expect not ann_may_edit(login => { login.told["nobody"] = noon(10) })
  expect is_allowed("cy", coordinator, db => db.helpers.remove("jo"))
  expect not is_allowed("cy", coordinator, db => db.helpers.remove("hal"))
  stranger = Login { ..tiktok(), told: Map.of(["nobody"], id => (Text(id), noon(10))) }
  expect not is_allowed("ann", db => db.logins.put("another", Private("ann", stranger)))
}

test "a coordinator may hand a login over, but not edit it on the way" {
  handed = Private("bo", tiktok())
  edited = Private("bo", Login { ..tiktok(), days_allowed: 99 })
  expect is_allowed("ann", db => db.logins.put("tiktok", handed))
  expect is_allowed("cy", coordinator, db => db.logins.put("tiktok", handed))
  expect not is_allowed("bo", db => db.logins.put("tiktok", handed))
  expect not is_allowed("cy", coordinator, db => db.logins.put("tiktok", edited))
}

test "every login has an owner on the team" {
  expect not is_allowed("ann", db => db.logins.put("tiktok", Private("nobody", tiktok())))
  expect not is_allowed("cy", coordinator, db => db.names.remove("ann"))
  expect is_allowed("cy", coordinator, db => db.names.remove("bo"))
}

// A release that's starting runs the invariants with nothing before, so that every row is new.
test "a start finds an old login whose helper or owner is missing" {
  var saved = sample_state()
  missing = each("nobody", "hal", "jo", "ann", "bo")
  saved.helpers.remove(missing)
  saved.names.remove(missing)
  expect told_helpers_exist(State {}, saved) == (missing != "hal")
  expect owners_exist(State {}, saved) == (missing != "ann")
}

test "only a coordinator disables an account" {
  role = each(0, coordinator)
  expect is_allowed("cy", role, db => db.disabled.put("bo", Moment.epoch()))
    == (role == coordinator)
}

test "an account is listed as disabled or invited just if it is" {
  var tx = saved_state.fake_tx("cy", noon(10), coordinator), after = State {}
  id = members.add_account(edit tx, "di@example.com", members.no_password(), database).id
  is_disabled = each(false, true)
  if is_disabled {
    members.disable(edit tx, id, members.allowed_by_app(), database)
  }

  (listed_as_invited, listed_as_disabled) = (each(false, true), each(false, true))
  if listed_as_invited { after.invited.put(id, ()) }
  if listed_as_disabled { after.disabled.put(id, noon(10)) }
  saved_state.run_rules(State {}, after, edit tx)
  expect (tx.broken_rule is none) == (listed_as_invited and listed_as_disabled == is_disabled)
}

test "no user changes the record of what a reminder allowed" {
  (user, advice) = (each("", "ann", "cy"), Advice { changes_so_far: 0, days: [march(10)] })
  expect is_allowed(user, coordinator, db => db.advised.put(("ann", "tiktok"), advice))
    == (user == "")
}

test "a login's history isn't rewritten" {
  expect is_allowed("ann", db => db.history.put(("tiktok", "2"), entry_by("ann")))
  expect not is_allowed("ann", db => db.history.put(("tiktok", "1"), entry_by("bo")))
  expect not is_allowed("ann", db => db.history.remove(("tiktok", "1")))
}

test "an entry is private to its own login, and may go with it" {
  expect not is_allowed("ann", db => db.history.put(("unused", "2"), entry_by("ann")))
  expect is_allowed("ann", db => {
    db.logins.remove("unused")
    db.history.remove(("unused", "1"))
  })
}

type Few = Int where 0 <= it <= 3
type Hour = Int where 0 <= it <= 23

// `wait` and `delay` are in days, and `hour` is the time of day at which it's confirmed.
data LateChange { wait: Few, delay: Few, hour: Hour, given_to: List<Few> }

// Summer time begins on March 14 in New York, and in Havana it skips that day's midnight.
test "however late changes are confirmed, they leave the same people knowing" (
  changes: [LateChange; 4],
) {
  zone_name = each("UTC", "America/New_York", "America/Havana", "Pacific/Kiritimati")
  zone = tzdata.load(zone_name) else panic("that's a zone")
  var prompt = tiktok(), late = tiktok(), day = 8, now = noon(8)
  for change in changes {
    day += 1 + change.wait
    helper_ids = change.given_to.map(number => Text("helper {number}"))
    prompt.confirm_change(
      march(day),
      helper_ids,
      WallClock(zone_name, zone.start_of_day(march(day))),
    )

    now = max(now, zone.start_of_day(march(day + change.delay)) + 1h * change.hour)
    clock = WallClock(zone_name, now)
    late.confirm_change(march(day), helper_ids, clock)
    expect dates_told(late, clock) == dates_told(prompt, clock) and late.waiting == prompt.waiting
    expect late.told.all((_, told_at) => told_at <= now)
  }
}

fn dates_told(login: Login, clock: WallClock) -> List<(Text, time.Date)> {
  login.told.map((id, told_at) => (id, clock.date_of(told_at))).sorted()
}

test "an old login keeps everyone who was told, and dates nobody earlier" {
  var first = LoginV1 { name: "TikTok", kind: :other, days_allowed: 9, changed_on: [march(2)] }
  first.told["hal"] = march(4)
  _ = first.waiting.add("jo")
  login = Login.upgrade(first)
  expect login == Login {
    ..tiktok(),
    kind: :other,
    days_allowed: 9,
    changed_on: [march(2)],
    waiting: Set.of(["jo"]),
  }

  for name in tzdata.names() {
    expect WallClock(name, noon(10)).date_of(login.told["hal"]) >= march(4)
  }
}

import calls { Edit }
import tasks
import test_tabs { css }
import zone
import server/scenarios {
  Checkpoint, TestClient, checkpoint, kill, move_clock, set_disk_fault, set_peer, start, wait,
}
import ../share/rota { Weekday }
import ./account { signed_in }
import ./broadcasts { Place, add_broadcast, remove_broadcast, set_zone }
import ./dates { march, wait_until }
import ./days_off
import ./helpers { add_helper, set_last_day }
import ./logins { add_login }
import ./mailbox { lines_to, mail_about, mail_to }
import ./main { play }
import ./owners { account_id, handing_over }
import ./passwords { confirm, tell }
import ./people { accept_invitation, new_owner, send_invitation }
import ./reports
import ./roles { Role }
import ./telethons { Telethon, instagram_only, telethon }

test "an owner is reminded once a day until they confirm, even across a restart" with scenarios {
  play(() => {
    (team, since) = (telethon(), checkpoint())
    wait(2h)
    expect (mail_to("bo", since).size, mail_to("ann", since).size) == (1, 0)
    expect mail_to("bo", since).last()?.lines
      == ["JustGiving: change it today, as a deadline has been missed."]
    expect ["Gus", "Ida", "Max"].all(helper => since.places_reached(helper).is_empty())

    kill()
    start([])
    wait(19h)
    expect mail_to("bo", since).size == 1
    wait(2h)
    expect mail_to("bo", since).size == 2

    confirm(team.bo, team.id("JustGiving"), march(2), [team.id("Ida")])
    wait(24h * 3)
    expect mail_to("bo", since).size == 2
    wait(24h)
    expect mail_to("bo", since).last()?.lines
      == ["JustGiving: change it today, or by Sun, Mar 7 at the latest."]
    expect mail_to("ann", since).last()?.lines == ["Instagram: change it today."]
  })
}

test "reminders wait for the telethon's own morning" with scenarios {
  play(() => {
    (team, since) = (telethon(), checkpoint())
    set_zone(team.admin, "America/Los_Angeles")  // It's just after 01:00 there.
    wait(5h + 30m)
    expect mail_to("bo", since).size == 0
    wait(1h)
    expect mail_to("bo", since).size == 1
  })
}

test "nobody is reminded on a broadcast day, or once they're disabled" with scenarios {
  play(() => {
    team = telethon()
    team.admin.send(Server.people.set_disabled(account_id(team.admin, "bo"), true))
    from_the_start = checkpoint()
    wait(24h * 10 + 15h)
    on_air = checkpoint()
    wait(24h * 3)
    expect mail_to("ann", from_the_start).size == 6 and mail_to("ann", on_air).size == 0
    expect mail_to("bo", from_the_start).size == 0
  })
}

// ## Changes that become due during the day

// Ann owns Instagram and TikTok, which allow a day. Hal and Ida know the one, and Jo the other.
// Nobody has a leaving date.
fn quiet_telethon() -> Telethon {
  var team = Telethon([("Hal", none), ("Ida", none), ("Jo", none)])
  team.share_login(team.ann, "Instagram", 1, ["Hal", "Ida"])
  team.share_login(team.ann, "TikTok", 1, ["Jo"])
  team
}

const instagram_is_due: Text = "Instagram: change it today."
const tiktok_is_due: Text = "TikTok: change it today."

test "a change that becomes due is mailed within the hour, and again only after a confirmation"
    with scenarios {
  play(() => {
    (team, since) = (quiet_telethon(), checkpoint())
    wait_until(2, 10h)
    set_last_day(team.admin, team.id("Hal"), march(1))
    wait_until(2, 11h)
    expect mail_about(:changes, "ann", since) == [[instagram_is_due]]

    wait_until(2, 11h + 30m)
    kill()
    start([])
    wait_until(2, 12h)
    confirm(team.ann, team.id("Instagram"), march(2), [team.id("Ida")])
    wait_until(2, 14h)
    expect mail_about(:changes, "ann", since) == [[instagram_is_due]]

    set_last_day(team.admin, team.id("Ida"), march(1))
    wait_until(2, 15h)
    expect mail_about(:changes, "ann", since) == [[instagram_is_due], [instagram_is_due]]
  })
}

test "a later mail names only what's new to its owner, such as a login that's handed to them"
    with scenarios {
  play(() => {
    (team, since) = (quiet_telethon(), checkpoint())
    set_last_day(team.admin, team.id("Jo"), march(1))
    wait_until(2, 7h + 1m)
    expect mail_about(:changes, "ann", since) == [[tiktok_is_due]]

    wait_until(2, 10h)
    set_last_day(team.admin, team.id("Hal"), march(1))
    wait_until(2, 14h)
    team.ann.send(handing_over(team.ann, team.id("TikTok"), account_id(team.ann, "bo")))
    wait_until(2, 15h)
    expect mail_about(:changes, "bo", since) == [[tiktok_is_due]]

    team.bo.send(handing_over(team.bo, team.id("TikTok"), account_id(team.bo, "ann")))
    wait_until(3, 6h)
    expect mail_about(:changes, "ann", since) == [[tiktok_is_due], [instagram_is_due]]
  })
}

test "a change that becomes due just before midnight is mailed that day" with scenarios {
  play(() => {
    (team, since) = (quiet_telethon(), checkpoint())
    wait_until(2, 23h + each(0m, 29m, 31m, 59m))
    set_last_day(team.admin, team.id("Hal"), march(1))
    wait_until(3, 6h)
    expect mail_about(:changes, "ann", since) == [[instagram_is_due]]
  })
}

test "an invitee isn't reminded until they accept, and then is within the hour" with scenarios {
  play(() => {
    (team, since) = (quiet_telethon(), checkpoint())
    set_last_day(team.admin, team.id("Hal"), march(1))
    team.ann.send(handing_over(team.ann, team.id("Instagram"), send_invitation(team.admin, "cy")))
    wait_until(2, each(10h, 23h + 59m))
    expect mail_about(:changes, "cy", since) == []

    accept_invitation("cy", since)
    wait(1h)
    expect mail_about(:changes, "cy", since) == [[instagram_is_due]]
      and mail_about(:changes, "ann", since) == []
  })
}

test "changes that are made while a mail is on its way are each mailed once" with scenarios {
  set_time_limit(2m)
  play(() => {
    (team, since) = (quiet_telethon(), checkpoint())
    move_clock(24h + 14h + 50m)
    wait(1m)
    set_peer("smtp", :slow(5s))
    set_disk_fault(each(:ok, :slow(1s)))
    simulate(only: [], () => {
      _ = tasks.map_index(3, i => {
        wait(2s * i)
        set_last_day(team.admin, team.id(["Hal", "Ida", "Jo"][i]), march(1))
      })

      wait(2m)
      expect mail_about(:changes, "ann", since) == [[instagram_is_due], [tiktok_is_due]]
    })
  })
}

test "a reminder that the relay didn't take is sent once it's back" with scenarios {
  play(() => {
    (team, since) = (quiet_telethon(), checkpoint())
    wait_until(2, 10h)
    set_peer("smtp", :down)
    set_last_day(team.admin, team.id("Hal"), march(1))
    wait_until(2, 13h)
    set_peer("smtp", :ok)
    wait_until(2, 13h + 15m)
    expect mail_about(:changes, "ann", since) == [[instagram_is_due]]
    wait_until(3, 6h)
    expect mail_about(:changes, "ann", since) == [[instagram_is_due]]
  })
}

test "what was mailed is remembered while a time zone could bring its day back, and no longer"
    with scenarios {
  play(() => {
    team = telethon()
    wait_until(1, 12h)  // Bo has been mailed by now.
    since = checkpoint()
    set_zone(team.admin, "Pacific/Pago_Pago")
    wait_until(2, 10h)  // That's 23:00 on the 1st, and midnight on the 3rd in Kiritimati.
    set_zone(team.admin, "Pacific/Kiritimati")
    wait(35m)
    set_zone(team.admin, "Pacific/Pago_Pago")
    wait(1h)
    expect mail_to("bo", since).size == 0

    confirm(team.bo, team.id("JustGiving"), march(2))
    expect scenarios.stored_rows("reminded").size == 1
    wait_until(5, 12h)
    expect scenarios.stored_rows("reminded").is_empty()
  })
}

// ## Days to avoid

// What the calendar and the login's screen, in that order, say of each change's days.
fn timing_on_screens(owner: TestClient, login_id: Str) -> List<List<Text>> {
  tab = owner.open_tab("/")
  on_calendar = tab.texts(css(".changes :is(.badge, .avoid)"))
  tab.visit("/logins/{login_id}")
  on_its_own = tab.texts(css(".changes :is(.badge, .avoid)"))
  tab.close()
  [on_calendar, on_its_own]
}

test "a change that can wait across a broadcast says so on both screens and in the mail"
    with scenarios, test_tabs {
  play(() => {
    (team, since) = (instagram_only(5, [("Hal", 4)]), checkpoint())
    add_broadcast(team.admin, march(6), march(7))

    warning = "Don't change it from Sat, Mar 6 to Sun, Mar 7, when the telethon is on air."
    for shown in timing_on_screens(team.ann, team.id("Instagram")) {
      expect shown == ["Tue, Mar 9 at the latest", warning]
    }

    wait(24h * 4)
    expect mail_to("ann", since).last()?.lines
      == ["Instagram: change it today, or by Tue, Mar 9 at the latest. {warning}"]
  })
}

test "broadcasts before a change or after its last day aren't named" with scenarios, test_tabs {
  play(() => {
    (team, since) = (instagram_only(5, [("Hal", 4)]), checkpoint())
    for day in [3, 9] { add_broadcast(team.admin, march(day)) }

    for shown in timing_on_screens(team.ann, team.id("Instagram")) {
      expect shown == ["Mon, Mar 8 at the latest"]
    }

    wait(24h * 4)
    expect mail_to("ann", since).last()?.lines
      == ["Instagram: change it today, or by Mon, Mar 8 at the latest."]
  })
}

type SoonDay = Int where 0 <= it <= 12
type Fortnight = Int where 1 <= it <= 14

fn written(day: Int) -> Text {
  weekdays: List<Text> = ["Sun", "Mon", "Tue", "Wed", "Thu", "Fri", "Sat"]
  "{weekdays[day % 7]}, Mar {day}"
}

// The sentence that has to go with a change's last day, if one does.
fn warning_for(change: plans.Change, on_air: Set<Int>) -> Text? {
  between = on_air.keys().filter(day => change.day < march(day) < change.latest_day).sorted()
  firsts = between.filter(day => not between.has(day - 1))
  lasts = between.filter(day => not between.has(day + 1))
  if firsts.is_empty() { return none }
  phrases = List.filled_by(firsts.size, i => {
    (first, last) = (written(firsts[i]), written(lasts[i]))
    if first == last { Text("on {first}") } else { Text("from {first} to {last}") }
  })

  "Don't change it {phrases.join(" or ")}, when the telethon is on air."
}

test "whatever is on air, no screen or mail lets a change wait across it unnamed" (
  is_on_air: [Bool; 26],
  last_days: [SoonDay; 2],
  days_allowed: Fortnight,
) with scenarios, test_tabs {
  set_time_limit(2m)
  play(() => {
    (admin, ann) = (signed_in("admin"), new_owner("ann"))
    (instagram, since) = (add_login(ann, "Instagram", days_allowed), checkpoint())
    on_air = Set.of(List.filled_by(26, i => i + 1).filter(day => is_on_air[day - 1]))
    for day in on_air { add_broadcast(admin, march(day)) }
    (hal, ida) = (march(last_days[0]), march(last_days[1]))
    tell(ann, instagram, [add_helper(admin, "Hal", hal), add_helper(admin, "Ida", ida)])

    changes = ann.send(Server.reports.one(instagram)).plan.changes
    for shown in timing_on_screens(ann, instagram) {
      expect shown.filter(text => text.contains("on air"))
        == changes.filter_map(change => warning_for(change, on_air))
    }

    move_clock(24h * time.days_between(march(1), changes[0].day))
    wait(1h, jumps: 4)
    line = lines_to("ann", since).last() else panic("no mail has come")
    expect line.cut_text(". ").1.map(it => Text(it)) == warning_for(changes[0], on_air)
  })
}

// ## Whatever makes a change due
// Each step is taken at ten to the hour, and is given an hour. The model takes what's due from a
// coordinator's reports, and works out who has to be mailed what from NOTES.md.

type Pair = Int where 0 <= it <= 1
type Trio = Int where 0 <= it <= 2
type Near = Int where -2 <= it <= 1  // days from today

table Hour | number: Int {
  dawn     | 6
  noon     | 12
  night    | 22
  last     | 23
}

type Step =
  | set_last_day(helper: Trio, day: Near)
  | tell(login: Pair, helper: Trio)
  | confirm(login: Pair, ticked: Trio?)
  | hand_over(login: Pair, to: Pair)
  | toggle_broadcast
  | toggle_disabled(owner: Pair)
  | set_days_off(owner: Pair, from: Trio, days: Trio)
  | toggle_coordinator(owner: Pair)
  | move_to(Place)
  | skip_to(Hour)
  | crash

const helper_names: List<Text> = ["Hal", "Ida", "Jo"]
const login_names: List<Text> = ["Instagram", "TikTok"]
const owner_names: List<Text> = ["ann", "bo"]

data Model {
  hour: Int = 9,  // since March began in UTC
  place: Place = :utc,
  broadcasts: Set<Int> = Set(),
  disabled: Set<Text> = Set(),
  heard: Set<(Text, Text, Int)> = Set(),          // by owner, login and day, since its last change
  advised: Map<(Text, Text), time.Date> = Map(),  // the one day that their latest mail allows
  coordinators: Set<Text> = Set.of(["admin"]),
  warned: Set<(Text, Text, Int)> = Set(),  // of cover, by coordinator, login and day
}

fn Model.today(self) -> Int { (@hour + @place.hours_ahead).floor_div(24) + 1 }
fn Model.local_hour(self) -> Int { (@hour + @place.hours_ahead).floor_mod(24) }

// Each owner and login that a mail is owed for.
fn Model.take_news(edit self, admin: TestClient) -> List<(Text, Text)> {
  var news = List<(Text, Text)>()
  if @local_hour() < 7 { return news }
  for report in admin.send(Server.reports.all()) {
    (owner, login) = (report.owner, Text(report.details.name))
    if @disabled.has(owner) { continue }
    planned = report.plan.changes.first()?.day  // With one day allowed, it's the last day too.
    is_new = planned == march(@today()) and @heard.add((owner, login, @today()))
    is_untrue = @advised.get((owner, login)) is some(day)
      and ((planned else day) < day
        or @broadcasts.keys().any(it => it >= @today() and march(it) == day))
    if not is_new and not is_untrue { continue }

    news.push((owner, login))
    if planned is some(day) {
      @advised[(owner, login)] = day
    } else {
      _ = (@advised.swap_remove((owner, login)), @heard.swap_remove((owner, login, @today())))
    }
  }

  news
}

// Each coordinator and sentence that a mail about cover is owed for.
fn Model.take_warnings(edit self, admin: TestClient) -> List<(Text, Text)> {
  var owed = List<(Text, Text)>()
  if @local_hour() < 7 { return owed }
  for report in admin.send(Server.reports.all()) {
    login = Text(report.details.name)
    soon = [0, 1, 2].map(days => march(@today() + days))
    change =
      report.plan.changes.first_where(it => it.needs_cover and soon.has(it.day)) else continue
    day = zone.format("%a, %b %-d", change.day.start_of_day())
    for name in @coordinators.keys() {
      if not @disabled.has(name) and @warned.add((name, login, @today())) {
        owed.push((name, "{login} needs cover on {day}, when {report.owner} is off."))
      }
    }
  }

  owed
}

fn take_step(team: Telethon, edit model: Model, step: Step) {
  (admin, today) = (team.admin, model.today())
  match step {
    :set_last_day(helper, day) =>
      set_last_day(admin, team.id(helper_names[helper]), march(today + day))
    :tell(login, helper) => {
      id = team.id(login_names[login])
      tell(owner_of(team, model, id) else return, id, [team.id(helper_names[helper])])
    }
    :confirm(login, ticked) => {
      id = team.id(login_names[login])
      if model.broadcasts.has(today) { return }
      given_to: List<Text> = if ticked is some(it) { [team.id(helper_names[it])] } else { [] }
      confirm(owner_of(team, model, id) else return, id, march(today), given_to)
      model.heard.retain(heard => heard.1 != login_names[login])
      model.advised.retain((key, _) => key.1 != login_names[login])
    }
    :hand_over(login, to) => {
      (id, name) = (team.id(login_names[login]), owner_names[to])
      if model.disabled.has(name) or admin.send(Server.reports.one(id)).owner == name { return }
      admin.send(handing_over(admin, id, team.id(name)))
    }
    :toggle_broadcast => {
      if model.broadcasts.add(today) { return add_broadcast(admin, march(today)) }
      _ = model.broadcasts.swap_remove(today)
      remove_broadcast(admin, march(today))
    }
    :toggle_disabled(owner) => {
      name = owner_names[owner]
      if not model.disabled.add(name) { _ = model.disabled.swap_remove(name) }
      admin.send(Server.people.set_disabled(team.id(name), model.disabled.has(name)))
    }
    :set_days_off(owner, from, days) => {
      first = today + from - 1
      weekdays = List.filled_by(days, i => Weekday((first + i).floor_mod(7) + 1))
      id = team.id(owner_names[owner])  // They may be disabled.
      was = admin.send(Server.days_off.of_person(id)).rota.weekdays_off
      _ = admin.send(Server.days_off.set_weekly(id, Edit.of(was, weekdays)))
    }
    :toggle_coordinator(owner) => {
      name = owner_names[owner]
      if not model.coordinators.add(name) { _ = model.coordinators.swap_remove(name) }
      role: Role = if model.coordinators.has(name) { :coordinator } else { :owner }
      admin.send(Server.people.set_role(team.id(name), role))
    }
    :move_to(place) => {
      set_zone(admin, place.zone)
      model.place = place
    }
    :skip_to(hour) => {
      hours = (hour.number - model.local_hour()).floor_mod(24)
      move_clock(1h * hours)
      model.hour += hours
    }
    :crash => {
      kill()
      start([])
    }
  }
}

// Returns none if they can't sign in.
fn owner_of(team: Telethon, model: Model, login_id: Str) -> TestClient? {
  name = team.admin.send(Server.reports.one(login_id)).owner
  if model.disabled.has(name) { none } else { signed_in(name) }
}

fn mailed_since(since: Checkpoint) -> List<(Text, Text)> {
  owner_names.flat_map(owner => {
    lines = mail_about(:changes, owner, since).flat_map(sent => sent)
    lines.map(line => (owner, Text(line.cut(':').0)))
  })
}

fn warned_since(since: Checkpoint) -> List<(Text, Text)> {
  (owner_names + ["admin"]).flat_map(name => {
    mail_about(:cover, name, since).flat_map(sent => sent).map(line => (name, line))
  })
}

test "each person hears of each change that's due or needs cover within the hour, and only once" (
  first_hour: Hour,
  days_off: Trio,
  steps: [Step; 24],
) with scenarios {
  set_time_limit(5m)
  play(() => {
    var team = quiet_telethon(), model = Model {}
    for name in owner_names { team.ids[name] = account_id(team.admin, name) }
    wait_until(1, 9h + 50m)
    from_the_start = checkpoint()
    opening: List<Step> = [
      :skip_to(first_hour),
      :set_last_day(0, -1),
      :set_last_day(2, -1),
      :set_days_off(0, 0, days_off),
    ]
    for step in opening + steps {
      since = checkpoint()
      take_step(team, edit model, step)
      at_once = model.take_news(team.admin)
      warned_at_once = model.take_warnings(team.admin)
      wait(1h, jumps: 6)
      model.hour += 1
      expect mailed_since(since).sorted() == (at_once + model.take_news(team.admin)).sorted()
      expect warned_since(since).sorted()
        == (warned_at_once + model.take_warnings(team.admin)).sorted()
    }

    expect helper_names.all(name => from_the_start.places_reached(name).is_empty())
  })
}

import test_tabs { css }
import server/scenarios {
  Checkpoint, TestClient, checkpoint, kill, last_as_reply, move_clock, start, wait,
}
import ./account { joined, signed_in }
import ./broadcasts { add_broadcast, set_zone }
import ./helpers { add_helper, march, set_last_day }
import ./logins { add_login }
import ./main { play }
import ./owners { account_id, handing_over }
import ./passwords { confirm, tell }
import ./people
import ./plans { Telethon, telethon }
import ./reports

fn count_mail(name: Str, since: Checkpoint) -> Int {
  since.outgoing_calls("MAIL {name}@example.com").size
}

fn first_line(name: Str, since: Checkpoint) -> Text {
  copy last_as_reply(since.outgoing_calls("MAIL {name}@example.com")).body.lines()[0]
}

test "an owner is reminded once a day until they confirm, even across a restart" with scenarios {
  play(() => {
    (team, since) = (telethon(), checkpoint())
    wait(2h)
    expect (count_mail("bo", since), count_mail("ann", since)) == (1, 0)
    expect first_line("bo", since) == "JustGiving: change it today, as a deadline has been missed."
    expect ["Gus", "Ida", "Max"].all(helper => since.places_reached(helper).is_empty())

    kill()
    start([])
    wait(19h)
    expect count_mail("bo", since) == 1
    wait(2h)
    expect count_mail("bo", since) == 2

    confirm(team.bo, team.id("JustGiving"), march(2), [team.id("Ida")])
    wait(24h * 3)
    expect count_mail("bo", since) == 2
    wait(24h)
    expect first_line("bo", since) == "JustGiving: change it today, or by Sun, Mar 7 at the latest."
    expect first_line("ann", since) == "Instagram: change it today."
  })
}

test "reminders wait for the telethon's own morning" with scenarios {
  play(() => {
    (team, since) = (telethon(), checkpoint())
    set_zone(team.admin, "America/Los_Angeles")  // It's just after 01:00 there.
    wait(5h + 30m)
    expect count_mail("bo", since) == 0
    wait(1h)
    expect count_mail("bo", since) == 1
  })
}

test "nobody is reminded on a broadcast day, or once they're disabled" with scenarios {
  play(() => {
    team = telethon()
    team.admin.send(Server.people.set_disabled(account_id(team.admin, "bo"), true))
    from_the_start = checkpoint()
    wait(24h * 10 + 15h)
    on_air = checkpoint()
    wait(24h * 3)
    expect count_mail("ann", from_the_start) == 6 and count_mail("ann", on_air) == 0
    expect count_mail("bo", from_the_start) == 0
  })
}

// ## Changes that become due during the day

// The lines about logins in each reminder that they've been sent.
fn reminders_to(name: Str, since: Checkpoint) -> List<List<Text>> {
  since.outgoing_calls("MAIL {name}@example.com")
    .filter(sent => sent.header("subject").ends_with("to change today"))
    .map(sent => sent.body.lines().filter(line => line.contains(": ")).map(line => Text(line)))
}

// Waits until this time in UTC, on this day of March.
fn wait_until(day: Int, time_of_day: Duration) {
  wait(Duration.from_ms((march(day).start_of_day() + time_of_day).ms() - checkpoint().at))
}

// Ann owns Instagram and TikTok, which allow a day. Hal and Ida know the one, and Jo the other.
// Nobody has a leaving date.
fn quiet_telethon() -> Telethon {
  (admin, ann, bo) = (signed_in("admin"), joined("ann"), joined("bo"))
  var ids = Map<Text, Text>()
  for name in ["Hal", "Ida", "Jo"] { ids[name] = add_helper(admin, name, none) }
  for name in ["Instagram", "TikTok"] { ids[name] = add_login(ann, name, 1) }
  tell(ann, ids["Instagram"], [ids["Hal"], ids["Ida"]])
  tell(ann, ids["TikTok"], [ids["Jo"]])
  Telethon { admin, ann, bo, ids }
}

const instagram_is_due: Text = "Instagram: change it today."
const tiktok_is_due: Text = "TikTok: change it today."

test "a change that becomes due is mailed within the hour, and again only after a confirmation"
    with scenarios {
  play(() => {
    (team, since) = (quiet_telethon(), checkpoint())
    wait_until(2, 10h)
    set_last_day(team.admin, team.id("Hal"), march(1))
    wait_until(2, 11h)
    expect reminders_to("ann", since) == [[instagram_is_due]]

    wait_until(2, 11h + 30m)
    kill()
    start([])
    wait_until(2, 12h)
    confirm(team.ann, team.id("Instagram"), march(2), [team.id("Ida")])
    wait_until(2, 14h)
    expect reminders_to("ann", since) == [[instagram_is_due]]

    set_last_day(team.admin, team.id("Ida"), march(1))
    wait_until(2, 15h)
    expect reminders_to("ann", since) == [[instagram_is_due], [instagram_is_due]]
  })
}

test "a later mail names only what's new to its owner, such as a login that's handed to them"
    with scenarios {
  play(() => {
    (team, since) = (quiet_telethon(), checkpoint())
    set_last_day(team.admin, team.id("Jo"), march(1))
    wait_until(2, 7h + 1m)
    expect reminders_to("ann", since) == [[tiktok_is_due]]

    wait_until(2, 10h)
    set_last_day(team.admin, team.id("Hal"), march(1))
    wait_until(2, 14h)
    team.ann.send(handing_over(team.ann, team.id("TikTok"), account_id(team.ann, "bo")))
    wait_until(2, 15h)
    expect reminders_to("bo", since) == [[tiktok_is_due]]

    team.bo.send(handing_over(team.bo, team.id("TikTok"), account_id(team.bo, "ann")))
    wait_until(3, 6h)
    expect reminders_to("ann", since) == [[tiktok_is_due], [instagram_is_due]]
  })
}

test "a change that becomes due just before midnight is mailed that day" with scenarios {
  play(() => {
    (team, since) = (quiet_telethon(), checkpoint())
    wait_until(2, 23h + each(0m, 29m, 31m, 59m))
    set_last_day(team.admin, team.id("Hal"), march(1))
    wait_until(3, 6h)
    expect reminders_to("ann", since) == [[instagram_is_due]]
  })
}

// ## Days to avoid

// What the calendar and the login's screen, in that order, say of each change's days.
fn timing_on_screens(owner: TestClient, login_id: Str) -> List<List<Text>> {
  tab = owner.open_tab("/")
  on_calendar = tab.texts(css(".changes :is(.badge, .avoid)"))
  tab.visit("/logins/{login_id}")
  on_its_own = tab.texts(css(".changes :is(.badge, .avoid)"))
  tab.close()
  [on_calendar, on_its_own]
}

test "a change that can wait across a broadcast says so on both screens and in the mail"
    with scenarios, test_tabs {
  play(() => {
    (admin, ann) = (signed_in("admin"), joined("ann"))
    (instagram, since) = (add_login(ann, "Instagram", 5), checkpoint())
    tell(ann, instagram, [add_helper(admin, "Hal", march(4))])
    add_broadcast(admin, march(6), march(7))

    warning = "Don't change it from Sat, Mar 6 to Sun, Mar 7, when the telethon is on air."
    for shown in timing_on_screens(ann, instagram) {
      expect shown == ["Tue, Mar 9 at the latest", warning]
    }

    wait(24h * 4)
    expect first_line("ann", since)
      == "Instagram: change it today, or by Tue, Mar 9 at the latest. {warning}"
  })
}

test "broadcasts before a change or after its last day aren't named" with scenarios, test_tabs {
  play(() => {
    (admin, ann) = (signed_in("admin"), joined("ann"))
    (instagram, since) = (add_login(ann, "Instagram", 5), checkpoint())
    tell(ann, instagram, [add_helper(admin, "Hal", march(4))])
    for day in [3, 9] { add_broadcast(admin, march(day)) }

    for shown in timing_on_screens(ann, instagram) { expect shown == ["Mon, Mar 8 at the latest"] }
    wait(24h * 4)
    expect first_line("ann", since) == "Instagram: change it today, or by Mon, Mar 8 at the latest."
  })
}

type SoonDay = Int where 0 <= it <= 12
type Fortnight = Int where 1 <= it <= 14

fn written(day: Int) -> Text {
  weekdays: List<Text> = ["Sun", "Mon", "Tue", "Wed", "Thu", "Fri", "Sat"]
  "{weekdays[day % 7]}, Mar {day}"
}

// The sentence that has to go with a change's last day, if one does.
fn warning_for(change: plans.Change, on_air: Set<Int>) -> Text? {
  between = on_air.keys().filter(day => change.day < march(day) < change.latest_day).sorted()
  firsts = between.filter(day => not between.has(day - 1))
  lasts = between.filter(day => not between.has(day + 1))
  if firsts.is_empty() { return none }
  phrases = List.filled_by(firsts.size, i => {
    (first, last) = (written(firsts[i]), written(lasts[i]))
    if first == last { Text("on {first}") } else { Text("from {first} to {last}") }
  })

  "Don't change it {phrases.join(" or ")}, when the telethon is on air."
}

test "whatever is on air, no screen or mail lets a change wait across it unnamed" (
  is_on_air: [Bool; 26],
  last_days: [SoonDay; 2],
  days_allowed: Fortnight,
) with scenarios, test_tabs {
  set_time_limit(2m)
  play(() => {
    (admin, ann) = (signed_in("admin"), joined("ann"))
    (instagram, since) = (add_login(ann, "Instagram", days_allowed), checkpoint())
    on_air = Set.of(List.filled_by(26, i => i + 1).filter(day => is_on_air[day - 1]))
    for day in on_air { add_broadcast(admin, march(day)) }
    (hal, ida) = (march(last_days[0]), march(last_days[1]))
    tell(ann, instagram, [add_helper(admin, "Hal", hal), add_helper(admin, "Ida", ida)])

    changes = ann.send(Server.reports.one(instagram)).plan.changes
    for shown in timing_on_screens(ann, instagram) {
      expect shown.filter(text => text.contains("on air"))
        == changes.filter_map(change => warning_for(change, on_air))
    }

    move_clock(24h * time.days_between(march(1), changes[0].day))
    wait(1h, jumps: 4)
    expect first_line("ann", since).cut_text(". ").1.map(it => Text(it))
      == warning_for(changes[0], on_air)
  })
}

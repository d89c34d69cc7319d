import test_tabs { css }
import server/scenarios {
  Checkpoint, TestClient, checkpoint, kill, last_as_reply, move_clock, start, wait,
}
import ./account { joined, signed_in }
import ./broadcasts { add_broadcast, set_zone }
import ./helpers { add_helper, march }
import ./logins { add_login }
import ./main { play }
import ./owners { account_id }
import ./passwords { confirm, tell }
import ./people
import ./plans { telethon }
import ./reports

fn count_mail(name: Str, since: Checkpoint) -> Int {
  since.outgoing_calls("MAIL {name}@example.com").size
}

fn first_line(name: Str, since: Checkpoint) -> Text {
  copy last_as_reply(since.outgoing_calls("MAIL {name}@example.com")).body.lines()[0]
}

test "an owner is reminded once a day until they confirm, even across a restart" with scenarios {
  play(() => {
    (team, since) = (telethon(), checkpoint())
    wait(2h)
    expect (count_mail("bo", since), count_mail("ann", since)) == (1, 0)
    expect first_line("bo", since) == "JustGiving: change it today, as a deadline has been missed."
    expect ["Gus", "Ida", "Max"].all(helper => since.places_reached(helper).is_empty())

    kill()
    start([])
    wait(19h)
    expect count_mail("bo", since) == 1
    wait(2h)
    expect count_mail("bo", since) == 2

    confirm(team.bo, team.id("JustGiving"), march(2), [team.id("Ida")])
    wait(24h * 3)
    expect count_mail("bo", since) == 2
    wait(24h)
    expect first_line("bo", since) == "JustGiving: change it today, or by Sun, Mar 7 at the latest."
    expect first_line("ann", since) == "Instagram: change it today."
  })
}

test "reminders wait for the telethon's own morning" with scenarios {
  play(() => {
    (team, since) = (telethon(), checkpoint())
    set_zone(team.admin, "America/Los_Angeles")  // It's just after 01:00 there.
    wait(5h + 30m)
    expect count_mail("bo", since) == 0
    wait(1h)
    expect count_mail("bo", since) == 1
  })
}

test "nobody is reminded on a broadcast day, or once they're disabled" with scenarios {
  play(() => {
    team = telethon()
    team.admin.send(Server.people.set_disabled(account_id(team.admin, "bo"), true))
    from_the_start = checkpoint()
    wait(24h * 10 + 15h)
    on_air = checkpoint()
    wait(24h * 3)
    expect count_mail("ann", from_the_start) == 6 and count_mail("ann", on_air) == 0
    expect count_mail("bo", from_the_start) == 0
  })
}

// ## Days to avoid

// What the calendar and the login's screen, in that order, say of each change's days.
fn timing_on_screens(owner: TestClient, login_id: Str) -> List<List<Text>> {
  tab = owner.open_tab("/")
  on_calendar = tab.texts(css(".changes :is(.badge, .avoid)"))
  tab.visit("/logins/{login_id}")
  on_its_own = tab.texts(css(".changes :is(.badge, .avoid)"))
  tab.close()
  [on_calendar, on_its_own]
}

test "a change that can wait across a broadcast says so on both screens and in the mail"
    with scenarios, test_tabs {
  play(() => {
    (admin, ann) = (signed_in("admin"), joined("ann"))
    (instagram, since) = (add_login(ann, "Instagram", 5), checkpoint())
    tell(ann, instagram, [add_helper(admin, "Hal", march(4))])
    add_broadcast(admin, march(6), march(7))

    warning = "Don't change it from Sat, Mar 6 to Sun, Mar 7, when the telethon is on air."
    for shown in timing_on_screens(ann, instagram) {
      expect shown == ["Tue, Mar 9 at the latest", warning]
    }

    wait(24h * 4)
    expect first_line("ann", since)
      == "Instagram: change it today, or by Tue, Mar 9 at the latest. {warning}"
  })
}

test "broadcasts before a change or after its last day aren't named" with scenarios, test_tabs {
  play(() => {
    (admin, ann) = (signed_in("admin"), joined("ann"))
    (instagram, since) = (add_login(ann, "Instagram", 5), checkpoint())
    tell(ann, instagram, [add_helper(admin, "Hal", march(4))])
    for day in [3, 9] { add_broadcast(admin, march(day)) }

    for shown in timing_on_screens(ann, instagram) { expect shown == ["Mon, Mar 8 at the latest"] }
    wait(24h * 4)
    expect first_line("ann", since) == "Instagram: change it today, or by Mon, Mar 8 at the latest."
  })
}

type SoonDay = Int where 0 <= it <= 12
type Fortnight = Int where 1 <= it <= 14

fn written(day: Int) -> Text {
  weekdays: List<Text> = ["Sun", "Mon", "Tue", "Wed", "Thu", "Fri", "Sat"]
  "{weekdays[day % 7]}, Mar {day}"
}

// The sentence that has to go with a change's last day, if one does.
fn warning_for(change: plans.Change, on_air: Set<Int>) -> Text? {
  between = on_air.keys().filter(day => change.day < march(day) < change.latest_day).sorted()
  firsts = between.filter(day => not between.has(day - 1))
  lasts = between.filter(day => not between.has(day + 1))
  if firsts.is_empty() { return none }
  phrases = List.filled_by(firsts.size, i => {
    (first, last) = (written(firsts[i]), written(lasts[i]))
    if first == last { Text("on {first}") } else { Text("from {first} to {last}") }
  })

  "Don't change it {phrases.join(" or ")}, when the telethon is on air."
}

test "whatever is on air, no screen or mail lets a change wait across it unnamed" (
  is_on_air: [Bool; 26],
  last_days: [SoonDay; 2],
  days_allowed: Fortnight,
) with scenarios, test_tabs {
  set_time_limit(2m)
  play(() => {
    (admin, ann) = (signed_in("admin"), joined("ann"))
    (instagram, since) = (add_login(ann, "Instagram", days_allowed), checkpoint())
    on_air = Set.of(List.filled_by(26, i => i + 1).filter(day => is_on_air[day - 1]))
    for day in on_air { add_broadcast(admin, march(day)) }
    (hal, ida) = (march(last_days[0]), march(last_days[1]))
    tell(ann, instagram, [add_helper(admin, "Hal", hal), add_helper(admin, "Ida", ida)])

    changes = ann.send(Server.reports.one(instagram)).plan.changes
    for shown in timing_on_screens(ann, instagram) {
      expect shown.filter(text => text.contains("on air"))
        == changes.filter_map(change => warning_for(change, on_air))
    }

    move_clock(24h * time.days_between(march(1), changes[0].day))
    wait(1h, jumps: 4)
    expect first_line("ann", since).cut_text(". ").1.map(it => Text(it))
      == warning_for(changes[0], on_air)
  })
}

import calls { Edit }
import tasks
import server/scenarios { Checkpoint, checkpoint, kill, move_clock, set_peer, start, wait }
import ../share/rota { Weekday }
import ./account { signed_in }
import ./broadcasts { add_broadcast, remove_broadcast }
import ./dates { day_of_march, march, wait_until }
import ./days_off { set_weekly_off }
import ./helpers { set_last_day }
import ./logins { remove_login, set_days_allowed }
import ./mailbox { Mail, lines_to, mail_to }
import ./main { play }
import ./owners { account_id, handing_over }
import ./passwords { confirm }
import ./people
import ./reports
import ./state { Name }
import ./telethons { Telethon, instagram_only }

// Hal leaves on Thursday, March 4, and Gus is staying.
const hal_and_gus: List<(Name, Int?)> = [("Hal", 4), ("Gus", none)]

const by_tuesday: Text = "Instagram: change it today, or by Tue, Mar 9 at the latest."
const from_monday: Text = "Instagram: change it on Mon, Mar 8, or by Tue, Mar 9 at the latest."

const not_at_the_weekend: Text =
  "Don't change it from Sat, Mar 6 to Sun, Mar 7, when the telethon is on air."

test "a reminder is corrected once when a day that it allowed goes on air" with scenarios {
  play(() => {
    (team, since) = (instagram_only(5, hal_and_gus), checkpoint())
    wait_until(5, 9h)
    expect lines_to("ann", since) == [by_tuesday]

    add_broadcast(team.admin, march(6), march(7))
    wait_until(5, 10h)
    expect lines_to("ann", since) == [by_tuesday, "{by_tuesday} {not_at_the_weekend}"]
    expect mail_to("ann", since).map(mail => mail.subject)
      == ["1 password to change today", "Correction: 1 password to change today"]

    corrected = checkpoint()
    kill()
    start([])
    wait_until(8, 6h + 59m)
    expect corrected.outgoing_calls("MAIL") == []
    wait_until(8, 8h)
    expect lines_to("ann", corrected) == [by_tuesday]
  })
}

test "there's no correction after a confirmation, or for a day that wasn't allowed" with scenarios {
  play(() => {
    team = instagram_only(5, hal_and_gus)
    wait_until(5, 9h)
    since = checkpoint()
    if each(false, true) {
      confirm(team.ann, team.id("Instagram"), march(5))
      add_broadcast(team.admin, march(6), march(7))
    } else {
      add_broadcast(team.admin, march(10))
    }

    wait_until(6, 6h + 59m)
    expect since.outgoing_calls("MAIL") == []
  })
}

test "a correction comes on a broadcast day, from 07:00, and doesn't say to change it today"
    with scenarios {
  play(() => {
    (team, hour) = (instagram_only(5, hal_and_gus), each(2, 9))
    wait_until(6, 1h * hour)
    since = checkpoint()
    add_broadcast(team.admin, march(6), march(7))
    if hour < 7 {
      wait_until(6, 6h + 59m)
      expect since.outgoing_calls("MAIL") == []
    }

    for (day, time_of_day) in [(6, 1h * (max(hour, 7) + 1)), (8, 6h)] {
      wait_until(day, time_of_day)
      expect lines_to("ann", since) == ["{from_monday} {not_at_the_weekend}"]
      expect mail_to("ann", since).map(mail => mail.subject) == ["Correction to your reminder"]
    }
  })
}

test "a reminder is corrected when its last day moves earlier, and only then" with scenarios {
  play(() => {
    (team, since) = (instagram_only(3, hal_and_gus), checkpoint())
    wait_until(5, 9h)
    by_sunday: Text = "Instagram: change it today, or by Sun, Mar 7 at the latest."
    last_day = each(2, 20)
    set_last_day(team.admin, team.id("Gus"), march(last_day))
    wait_until(5, 10h)
    corrections: List<Text> = if last_day == 2 { ["Instagram: change it today."] } else { [] }
    expect lines_to("ann", since) == [by_sunday] + corrections
    expect since.places_reached("Hal") == [] and since.places_reached("Gus") == []
  })
}

test "the morning's reminder serves as a correction, and names a broadcast after its last day"
    with scenarios {
  play(() => {
    team = instagram_only(5, hal_and_gus)
    wait_until(6, 2h)
    since = checkpoint()
    add_broadcast(team.admin, march(9), march(10))
    wait_until(7, 8h)
    by_monday: Text = "Instagram: change it today, or by Mon, Mar 8 at the latest."
    expect lines_to("ann", since)
      == ["{by_monday} Don't change it on Tue, Mar 9, when the telethon is on air.", by_monday]
  })
}

test "one mail has both a correction and a reminder, and counts only what's for today"
    with scenarios {
  play(() => {
    var team = Telethon([("Hal", 4), ("Jo", 5)])
    team.share_login(team.ann, "Instagram", 5, ["Hal"])
    team.share_login(team.ann, "TikTok", 1, ["Jo"])
    set_weekly_off(team.ann, "ann", [6, 7])
    wait_until(6, 2h)
    since = checkpoint()
    add_broadcast(team.admin, march(9))
    wait_until(6, 8h)
    expect mail_to("ann", since) == [
      Mail {
        subject: "Correction: 1 password to change today",
        lines: [
          "Instagram: change it on Mon, Mar 8. Don't change it on Tue, Mar 9, when the telethon is on air.",
          "TikTok: change it today. It needs cover, as you're off.",
        ],
        closing: "Once you've made a change, confirm it at https://app.example",
      },
    ]
  })
}

test "there's no correction just because a change's first day moves later" with scenarios {
  play(() => {
    team = instagram_only(3, [("Hal", 4)])
    wait_until(5, 9h)
    since = checkpoint()
    set_last_day(team.admin, team.id("Hal"), march(10))
    wait_until(11, 6h + 59m)
    expect mail_to("ann", since) == []
    wait_until(11, 8h)
    expect lines_to("ann", since)
      == ["Instagram: change it today, or by Sat, Mar 13 at the latest."]
  })
}

test "a day that a correction has ruled out can come off the air and go back on with no mail"
    with scenarios {
  play(() => {
    team = instagram_only(5, [("Hal", 4)])
    wait_until(5, 9h)
    since = checkpoint()
    add_broadcast(team.admin, march(6))
    wait_until(5, 11h)
    expect mail_to("ann", since).map(mail => mail.subject)
      == ["Correction: 1 password to change today"]

    corrected = checkpoint()
    remove_broadcast(team.admin, march(6))
    wait_until(5, 13h)
    add_broadcast(team.admin, march(6))
    wait_until(7, 6h + 59m)
    expect mail_to("ann", corrected) == []
    wait_until(7, 8h)
    expect lines_to("ann", corrected) == [by_tuesday]
  })
}

test "a correction says if a deadline can't be met, and that the change needs cover"
    with scenarios {
  play(() => {
    team = instagram_only(1, hal_and_gus)
    wait_until(5, 23h + 59m)
    set_weekly_off(team.ann, "ann", [6])
    since = checkpoint()
    add_broadcast(team.admin, march(5))
    wait_until(6, 6h)
    expect lines_to("ann", since) == [
      "Instagram: change it on Sat, Mar 6, as a deadline can't be met. Don't change it on Fri, Mar 5, when the telethon is on air. It needs cover, as you're off.",
    ]
  })
}

test "a correction says if no change is planned, and the owner hears if one is due after all"
    with scenarios {
  play(() => {
    team = instagram_only(5, hal_and_gus)
    wait_until(5, 9h)
    since = checkpoint()
    set_last_day(team.admin, team.id("Hal"), none)
    wait(1h)
    expect lines_to("ann", since) == []

    add_broadcast(team.admin, march(6), march(7))
    wait(1h)
    set_last_day(team.admin, team.id("Hal"), march(0))
    wait(1h)
    expect lines_to("ann", since) == [
      "Instagram: no change is planned now. {not_at_the_weekend}",
      "Instagram: change it today.",
    ]
  })
}

test "a correction waits for someone who is disabled, or has handed the login over" with scenarios {
  play(() => {
    team = instagram_only(5, hal_and_gus)
    (instagram, ann) = (team.id("Instagram"), account_id(team.admin, "ann"))
    wait_until(6, 9h + 10m)
    (since, is_handed_over) = (checkpoint(), each(false, true))
    if is_handed_over {
      team.admin.send(handing_over(team.admin, instagram, account_id(team.admin, "bo")))
    } else {
      team.admin.send(Server.people.set_disabled(ann, true))
    }

    add_broadcast(team.admin, march(6), march(7))
    wait(2h)
    expect since.outgoing_calls("MAIL") == []

    if is_handed_over {
      team.admin.send(handing_over(team.admin, instagram, ann))
    } else {
      team.admin.send(Server.people.set_disabled(ann, false))
    }

    wait(1h)
    expect lines_to("ann", since) == ["{from_monday} {not_at_the_weekend}"]
  })
}

test "what a reminder allowed is kept only while it could matter" with scenarios {
  play(() => {
    team = instagram_only(2, hal_and_gus)
    wait_until(5, 9h)
    confirm(team.ann, team.id("Instagram"), march(5))
    expect scenarios.stored_rows("advised").size == 1
    if each(false, true) {
      remove_login(team.ann, team.id("Instagram"))
    } else {
      wait_until(10, 0h)
    }

    wait(1h)
    expect scenarios.stored_rows("advised").is_empty()
  })
}

// ## When mail is slow or lost

const friday_is_on_air: Text = "Instagram: change it on Sat, Mar 6, or by Tue, Mar 9 at the latest. Don't change it on Fri, Mar 5, when the telethon is on air."

test "a correction that the relay didn't take is sent later, but not at night" with scenarios {
  play(() => {
    team = instagram_only(5, hal_and_gus)
    wait_until(5, 22h)
    since = checkpoint()
    set_peer("smtp", :down)
    add_broadcast(team.admin, march(6), march(7))
    wait_until(6, 1h)
    set_peer("smtp", :ok)
    wait_until(6, 6h + 59m)
    expect lines_to("ann", since) == []
    wait_until(6, 8h)
    expect lines_to("ann", since) == ["{from_monday} {not_at_the_weekend}"]
  })
}

test "a reminder that never went isn't corrected" with scenarios {
  play(() => {
    (team, since) = (instagram_only(5, hal_and_gus), checkpoint())
    wait_until(5, 6h)
    set_peer("smtp", :down)
    wait_until(5, 9h)
    add_broadcast(team.admin, march(5))
    set_peer("smtp", :ok)
    wait_until(6, 6h)
    expect lines_to("ann", since) == []
  })
}

test "a reminder is corrected if its day goes on air while it's on its way, even after a crash"
    with scenarios {
  play(() => {
    (team, since) = (instagram_only(5, hal_and_gus), checkpoint())
    wait_until(5, 6h + 59m + 50s)
    set_peer("smtp", :slow(5s))
    expect scenarios.becomes_true(1m, () => lines_to("ann", since) == [by_tuesday])
    add_broadcast(team.admin, march(5))
    if each(false, true) {
      kill()
      start([])
    }

    wait(1h)
    expect lines_to("ann", since) == [by_tuesday, friday_is_on_air]
  })
}

test "broadcasts that are added at the same time are all named" with scenarios {
  set_time_limit(2m)
  play(() => {
    team = instagram_only(5, hal_and_gus)
    wait_until(5, 23h + 50m)
    since = checkpoint()
    set_peer("smtp", :slow(5s))
    simulate(only: [], () => {
      _ = tasks.map_index(3, i => {
        wait(2s * i)
        add_broadcast(team.admin, march(5 + i))
      })

      wait(2m)
      expect lines_to("ann", since) == [
        friday_is_on_air,
        "{from_monday} Don't change it from Fri, Mar 5 to Sun, Mar 7, when the telethon is on air.",
      ]
    })
  })
}

// ## Whatever makes a reminder untrue
// The model reads each mail as its owner would, and knows nothing of what the server saves of it.
// Days are those of March, counted on past its end.

// The days that a text names, in order.
fn days_in(text: Str) -> List<Int> {
  words = text.replace(",", "").replace(".", "").words().list().map(word => Text(word))
  List.filled_by(words.size, i => i).filter_map(i => {
    day = try words[i].to_int()
    if words[i - 1] == "Apr" { day + 31 } else { day }
  })
}

fn days_from(first: Int, last: Int) -> List<Int> {
  List.filled_by(last - first + 1, i => first + i)
}

// `span` goes from the change's day to its last, and is empty if none is planned.
data Reading { span: List<Int>, on_air: List<Int> }

fn read_line(line: Str, today: Int) -> Reading {
  (timing, warning) = line.cut_text("Don't change it ")
  on_air = (warning else "").split_text(" or ").list().flat_map(phrase => span_of(days_in(phrase)))
  start: List<Int> = if timing.contains("change it today") { [today] } else { [] }
  Reading { span: span_of(start + days_in(timing)), on_air }
}

fn span_of(ends: [Int]) -> List<Int> {
  first = ends.first() else return []
  days_from(first, ends[ends.size - 1])
}

type Pair = Int where 0 <= it <= 1
type Ahead = Int where 0 <= it <= 4
type Within = Int where 1 <= it <= 6

table Hour | number: Int {
  dawn     | 6
  noon     | 12
  last     | 23
}

type Step =
  | toggle_broadcast(Ahead)
  | add_broadcasts(from: Ahead, more: Ahead)
  | set_last_day(helper: Pair, ago: Ahead?)
  | allow(Within)
  | set_day_off(Ahead)
  | confirm
  | hand_over
  | toggle_disabled
  | skip_to(Hour)
  | crash

data Model {
  hour: Int = 9,                       // since March began
  owners: List<Text> = ["ann", "bo"],  // the login's owner first
  disabled: Set<Text> = Set(),
  broadcasts: Set<Int> = Set(),

  // Since the last change: the days on which each owner was told to change it today, and the days
  // that their latest mail allows.
  heard: Set<(Text, Int)> = Set(),
  allowed: Map<Text, List<Int>> = Map(),
}

fn Model.today(self) -> Int { @hour / 24 + 1 }

fn take_step(team: Telethon, edit model: Model, step: Step) {
  (admin, login, today, owner) = (team.admin, team.id("Instagram"), model.today(), model.owners[0])
  can_sign_in = not model.disabled.has(owner)
  match step {
    :toggle_broadcast(ahead) => {
      day = today + ahead
      if model.broadcasts.add(day) { return add_broadcast(admin, march(day)) }
      _ = model.broadcasts.swap_remove(day)
      remove_broadcast(admin, march(day))
    }
    :add_broadcasts(from, more) => {
      (first, last) = (today + from, today + from + more / 2)
      if days_from(first, last).all(day => model.broadcasts.has(day)) { return }
      add_broadcast(admin, march(first), march(last))
      for day in first..=last { _ = model.broadcasts.add(day) }
    }
    :set_last_day(helper, ago) =>
      set_last_day(admin, team.id(["Hal", "Gus"][helper]), ago.map(it => march(today + 1 - it)))
    :allow(days) => if can_sign_in { set_days_allowed(signed_in(owner), login, days) }
    :set_day_off(ahead) => {
      id = team.id(owner)
      was = admin.send(Server.days_off.of_person(id)).rota.weekdays_off
      weekday = Weekday(march(today + ahead).weekday())
      _ = admin.send(Server.days_off.set_weekly(id, Edit.of(was, [weekday])))
    }
    :confirm => if can_sign_in and not model.broadcasts.has(today) {
      confirm(signed_in(owner), login, march(today), [team.id("Hal"), team.id("Gus")])
      model.heard = Set()
      model.allowed = Map()
    }
    :hand_over => if not model.disabled.has(model.owners[1]) {
      model.owners.reverse()
      admin.send(handing_over(admin, login, team.id(model.owners[0])))
    }
    :toggle_disabled => {
      admin.send(Server.people.set_disabled(team.id(owner), can_sign_in))
      if not model.disabled.add(owner) { _ = model.disabled.swap_remove(owner) }
    }
    :skip_to(hour) => {
      hours = (hour.number - model.hour).floor_mod(24)
      move_clock(1h * hours)
      model.hour += hours
    }
    :crash => {
      kill()
      start([])
    }
  }
}

// Expects just the mail that's owed now, and that it's true.
fn Model.check_mail(edit self, team: Telethon, since: Checkpoint) {
  (owner, today) = (copy @owners[0], @today())
  change = team.admin.send(Server.reports.one(team.id("Instagram"))).plan.changes.first()
  span = change.map(it => span_of([it.day, it.latest_day].map(day => day_of_march(day)))) else []
  allowed = @allowed.get(owner) else []
  gone_on_air = allowed.filter(day => day >= today and @broadcasts.has(day))
  is_due = span.first() == today and not @heard.has((owner, today))
  is_sooner = span.last() is some(last) and allowed.any(day => day > last)
  is_owed = (is_due or is_sooner or not gone_on_air.is_empty())
    and @hour % 24 >= 7
    and not @disabled.has(owner)

  lines = lines_to(owner, since)
  expect lines.size == (if is_owed { 1 } else { 0 }) and lines_to(@owners[1], since) == []
  reading = read_line(lines.first() else return, today)
  expect reading.span == span and reading.on_air.all(day => @broadcasts.has(day))
  expect gone_on_air.all(day => reading.on_air.has(day))
  if span.last() is some(last) {
    expect days_from(today, last).all(day => reading.on_air.has(day) == @broadcasts.has(day))
  }

  @allowed[owner] = span.filter(day => not reading.on_air.has(day))
  if span.first() == today { _ = @heard.add((owner, today)) }
  if span.is_empty() { _ = @heard.swap_remove((owner, today)) }
}

// Each step is taken at ten to the hour.
test "no owner is left with a reminder that allows a broadcast day, or a day that's too late" (
  days_allowed: Within,
  steps: [Step; 24],
) with scenarios {
  set_time_limit(5m)
  play(() => {
    var team = instagram_only(days_allowed, hal_and_gus), model = Model {}
    for name in model.owners { team.ids[name] = account_id(team.admin, name) }
    wait_until(1, 9h + 50m)
    from_the_start = checkpoint()
    opening: List<Step> = [:set_last_day(0, 2)]
    for step in opening + steps {
      var since = checkpoint()
      take_step(team, edit model, step)
      wait(9m, jumps: 2)
      if model.hour % 24 == 23 {
        model.check_mail(team, since)
        since = checkpoint()
      }

      wait(51m, jumps: 6)
      model.hour += 1
      model.check_mail(team, since)
    }

    expect ["Hal", "Gus"].all(name => from_the_start.places_reached(name).is_empty())
  })
}

import server/scenarios { Checkpoint, checkpoint, kill, start, wait }
import ./account { joined, signed_in }
import ./broadcasts { add_broadcast }
import ./helpers { add_helper, march, set_last_day }
import ./logins { add_login }
import ./main { play }
import ./passwords { confirm, tell }
import ./plans { Telethon }
import ./reminders { wait_until }
import ./state { DaysAllowed }

// Ann owns Instagram. Hal knows it and leaves on Thursday, March 4, and Gus knows it and is
// staying.
fn hal_leaves_on_thursday(days_allowed: DaysAllowed) -> Telethon {
  (admin, ann, bo) = (signed_in("admin"), joined("ann"), joined("bo"))
  var ids = Map<Text, Text>()
  ids["Instagram"] = add_login(ann, "Instagram", days_allowed)
  ids["Hal"] = add_helper(admin, "Hal", march(4))
  ids["Gus"] = add_helper(admin, "Gus", none)
  tell(ann, ids["Instagram"], [ids["Hal"], ids["Gus"]])
  Telethon { admin, ann, bo, ids }
}

// The lines about logins in all the mail that they've been sent.
fn lines_to(name: Str, since: Checkpoint) -> List<Text> {
  since.outgoing_calls("MAIL {name}@example.com")
    .flat_map(sent => sent.body.lines().filter(line => line.contains(": ")).map(line => Text(line)))
}

fn subjects_to(name: Str, since: Checkpoint) -> List<Text> {
  since.outgoing_calls("MAIL {name}@example.com").map(sent => sent.header("subject"))
}

const by_tuesday: Text = "Instagram: change it today, or by Tue, Mar 9 at the latest."
const from_monday: Text = "Instagram: change it on Mon, Mar 8, or by Tue, Mar 9 at the latest."

const not_at_the_weekend: Text =
  "Don't change it from Sat, Mar 6 to Sun, Mar 7, when the telethon is on air."

test "a reminder is corrected once when a day that it allowed goes on air" with scenarios {
  play(() => {
    (team, since) = (hal_leaves_on_thursday(5), checkpoint())
    wait_until(5, 9h)
    expect lines_to("ann", since) == [by_tuesday]

    add_broadcast(team.admin, march(6), march(7))
    wait_until(5, 10h)
    expect lines_to("ann", since) == [by_tuesday, "{by_tuesday} {not_at_the_weekend}"]
    expect subjects_to("ann", since)
      == ["1 password to change today", "Correction: 1 password to change today"]

    corrected = checkpoint()
    kill()
    start([])
    wait_until(8, 6h + 59m)
    expect corrected.outgoing_calls("MAIL") == []
    wait_until(8, 8h)
    expect lines_to("ann", corrected) == [by_tuesday]
  })
}

test "there's no correction after a confirmation, or for a day that wasn't allowed" with scenarios {
  play(() => {
    team = hal_leaves_on_thursday(5)
    wait_until(5, 9h)
    since = checkpoint()
    if each(false, true) {
      confirm(team.ann, team.id("Instagram"), march(5))
      add_broadcast(team.admin, march(6), march(7))
    } else {
      add_broadcast(team.admin, march(10))
    }

    wait_until(6, 6h + 59m)
    expect since.outgoing_calls("MAIL") == []
  })
}

test "a correction comes on a broadcast day, from 07:00, and doesn't say to change it today"
    with scenarios {
  play(() => {
    (team, hour) = (hal_leaves_on_thursday(5), each(2, 9))
    wait_until(6, 1h * hour)
    since = checkpoint()
    add_broadcast(team.admin, march(6), march(7))
    if hour < 7 { wait_until(6, 6h + 59m) }
    expect since.outgoing_calls("MAIL") == []

    for (day, time_of_day) in [(6, 1h * (max(hour, 7) + 1)), (8, 6h)] {
      wait_until(day, time_of_day)
      expect lines_to("ann", since) == ["{from_monday} {not_at_the_weekend}"]
      expect subjects_to("ann", since) == ["Correction to your reminder"]
    }
  })
}

test "a reminder is corrected when its last day moves earlier, and only then" with scenarios {
  play(() => {
    (team, since) = (hal_leaves_on_thursday(3), checkpoint())
    wait_until(5, 9h)
    by_sunday: Text = "Instagram: change it today, or by Sun, Mar 7 at the latest."
    last_day = each(2, 20)
    set_last_day(team.admin, team.id("Gus"), march(last_day))
    wait_until(5, 10h)
    corrections: List<Text> = if last_day == 2 { ["Instagram: change it today."] } else { [] }
    expect lines_to("ann", since) == [by_sunday] + corrections
    expect since.places_reached("Hal") == [] and since.places_reached("Gus") == []
  })
}

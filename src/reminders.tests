import server/scenarios { Checkpoint, checkpoint, kill, last_as_reply, start, wait }
import ./broadcasts { set_zone }
import ./helpers { march }
import ./main { play }
import ./owners { account_id }
import ./passwords { confirm }
import ./people
import ./plans { telethon }

fn count_mail(name: Str, since: Checkpoint) -> Int {
  since.outgoing_calls("MAIL {name}@example.com").size
}

fn first_line(name: Str, since: Checkpoint) -> Text {
  copy last_as_reply(since.outgoing_calls("MAIL {name}@example.com")).body.lines()[0]
}

test "an owner is reminded once a day until they confirm, even across a restart" with scenarios {
  play(() => {
    (team, since) = (telethon(), checkpoint())
    wait(2h)
    expect (count_mail("bo", since), count_mail("ann", since)) == (1, 0)
    expect first_line("bo", since) == "JustGiving: change it today, as a deadline has been missed."
    expect ["Gus", "Ida", "Max"].all(helper => since.places_reached(helper).is_empty())

    kill()
    start([])
    wait(19h)
    expect count_mail("bo", since) == 1
    wait(2h)
    expect count_mail("bo", since) == 2

    confirm(team.bo, team.id("JustGiving"), march(2), [team.id("Ida")])
    wait(24h * 3)
    expect count_mail("bo", since) == 2
    wait(24h)
    expect first_line("bo", since) == "JustGiving: change it today, or by Sun, Mar 7 at the latest."
    expect first_line("ann", since) == "Instagram: change it today."
  })
}

test "reminders wait for the telethon's own morning" with scenarios {
  play(() => {
    (team, since) = (telethon(), checkpoint())
    set_zone(team.admin, "America/Los_Angeles")  // It's just after 01:00 there.
    wait(5h + 30m)
    expect count_mail("bo", since) == 0
    wait(1h)
    expect count_mail("bo", since) == 1
  })
}

test "nobody is reminded on a broadcast day, or once they're disabled" with scenarios {
  play(() => {
    team = telethon()
    team.admin.send(Server.people.set_disabled(account_id(team.admin, "bo"), true))
    from_the_start = checkpoint()
    wait(24h * 10 + 15h)
    on_air = checkpoint()
    wait(24h * 3)
    expect count_mail("ann", from_the_start) == 6 and count_mail("ann", on_air) == 0
    expect count_mail("bo", from_the_start) == 0
  })
}

// reminders.tests has a model of who is owed a mail about cover.
import tasks
import server/scenarios { checkpoint, kill, move_clock, set_peer, start, wait }
import ./dates { march, wait_until }
import ./days_off { enter_absence, set_weekly_off }
import ./logins { add_login }
import ./mailbox { Mail, mail_about, mail_to }
import ./main { play }
import ./owners { account_id, handing_over }
import ./passwords { confirm, tell }
import ./people { invited, new_owner, send_invitation }
import ./telethons { Telethon, weekends_off }

const saturday: Text = "Instagram needs cover on Sat, Mar 6, when ann is off."

test "each coordinator who can sign in is mailed daily from two days before, until it's handed over"
    with scenarios {
  play(() => {
    team = weekends_off(2, [("Hal", 5)])
    _ = (
      new_owner("cy"),
      invited("di", :coordinator),
      send_invitation(team.admin, "ed", :coordinator),
    )
    team.admin.send(Server.people.set_disabled(invited("flo", :coordinator).1, true))
    since = checkpoint()
    wait_until(4, 6h + 59m)
    expect since.places_reached("needs cover") == []

    wait_until(4, 8h)
    for name in ["admin", "di"] { expect mail_about(:cover, name, since) == [[saturday]] }
    wait_until(4, 12h)
    kill()
    start([])
    wait_until(5, 6h + 59m)
    for name in ["admin", "di"] { expect mail_about(:cover, name, since) == [[saturday]] }

    wait_until(5, 8h)
    for name in ["admin", "di"] {
      expect mail_about(:cover, name, since) == [[saturday], [saturday]]
    }

    expect since.places_reached("needs cover").size == 2 and since.places_reached("Hal") == []

    wait_until(5, 15h)
    team.ann.send(handing_over(team.ann, team.id("Instagram"), account_id(team.ann, "cy")))
    handed = checkpoint()
    wait_until(6, 23h)
    expect mail_about(:changes, "cy", handed)
      == [["Instagram: change it today, or by Sun, Mar 7 at the latest."]]
    expect handed.places_reached("needs cover") == []

    expect scenarios.stored_rows("cover_mailed").size == 4
    wait_until(9, 1h)
    expect scenarios.stored_rows("cover_mailed").is_empty()
  })
}

test "a change that's left until the weekend is first mailed about on Saturday" with scenarios {
  play(() => {
    (team, since) = (weekends_off(3, [("Hal", 4)]), checkpoint())
    wait_until(6, 6h + 59m)
    expect mail_about(:cover, "admin", since) == []
    wait_until(6, 8h)
    expect mail_about(:cover, "admin", since) == [[saturday]]

    // It needs cover again at once, but they've heard of this login today.
    confirm(team.ann, team.id("Instagram"), march(6), [team.id("Hal")])
    wait_until(7, 6h)
    expect mail_about(:cover, "admin", since) == [[saturday]]
  })
}

test "an admin who is off gets both a reminder and a mail about cover for their own login"
    with scenarios {
  play(() => {
    var team = Telethon([("Hal", 1)])
    team.share_login(team.admin, "Instagram", 1, ["Hal"])
    set_weekly_off(team.admin, "Admin", [2])
    wait_until(2, 6h)
    since = checkpoint()
    wait_until(2, 8h)
    expect mail_to("admin", since).sorted_by(mail => mail.subject[..]) == [
      Mail {
        subject: "1 password to change today",
        lines: ["Instagram: change it today. It needs cover, as you're off."],
        closing: "Once you've made a change, confirm it at https://app.example",
      },
      Mail {
        subject: "Cover is needed for 1 login",
        lines: ["Instagram needs cover on Tue, Mar 2, when Admin is off."],
        closing: "To hand a login to someone who is in, go to https://app.example",
      },
    ]
  })
}

test "a later mail names only the logins that are new, even just before midnight" with scenarios {
  play(() => {
    (team, since) = (weekends_off(2, [("Hal", 5)]), checkpoint())
    for name in ["TikTok", "JustGiving"] {
      tell(team.bo, add_login(team.bo, name, 1), [team.id("Hal")])
    }

    wait_until(4, each(10h, 23h + 31m, 23h + 59m))
    enter_absence(team.bo, "bo", 6, 6)
    wait(1h)
    expect mail_about(:cover, "admin", since) == [
      [saturday],
      [
        "TikTok needs cover on Sat, Mar 6, when bo is off.",
        "JustGiving needs cover on Sat, Mar 6, when bo is off.",
      ],
    ]
  })
}

test "a mail that the relay didn't take is sent later, but not at night or to someone who was demoted"
    with scenarios {
  play(() => {
    (team, (_, di)) = (weekends_off(2, [("Hal", 5)]), invited("di", :coordinator))
    since = checkpoint()
    wait_until(4, 6h)
    set_peer("smtp", :down)
    wait_until(4, 9h)
    team.admin.send(Server.people.set_role(di, :owner))
    is_overnight = each(false, true)
    if is_overnight { wait_until(5, 1h) }
    set_peer("smtp", :ok)
    wait(1h)
    expect mail_about(:cover, "admin", since).size == if is_overnight { 0 } else { 1 }
    if is_overnight { wait_until(5, 8h) }
    expect mail_about(:cover, "admin", since) == [[saturday]]
      and mail_about(:cover, "di", since) == []
  })
}

test "edits that are made while a mail is on its way don't repeat it" with scenarios {
  set_time_limit(2m)
  play(() => {
    (team, since) = (weekends_off(1, [("Hal", 2)]), checkpoint())
    move_clock(14h + 50m)
    wait(1m)
    set_peer("smtp", :slow(5s))
    simulate(only: [], () => {
      _ = tasks.map_index(3, i => {
        wait(2s * i)
        enter_absence([team.ann, team.admin][i % 2], "ann", 3, 3 + i)
      })

      wait(2m)
      expect mail_about(:cover, "admin", since)
        == [["Instagram needs cover on Wed, Mar 3, when ann is off."]]
    })
  })
}

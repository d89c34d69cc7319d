import test_tabs { BrowserTab, css, role }
import server/scenarios { wait }
import ./broadcasts { add_broadcast }
import ./dates { march }
import ./days_off { enter_absence, set_weekly_off }
import ./helpers { set_last_day }
import ./main { play }
import ./passwords { confirm }
import ./reports
import ./telethons { Telethon, telethon }

fn planned_days(team: Telethon, login: Str) -> List<time.Date> {
  team.admin.send(Server.reports.one(team.id(login))).plan.changes.map(change => change.day)
}

test "a login's screen shows each change, whom it shuts out and who needs the new password"
    with scenarios, test_tabs {
  play(() => {
    team = telethon()
    tab = team.ann.open_tab("/logins/{team.id("Instagram")}")
    expect tab.texts(css(".changes h3")) == ["Sat, Mar 6", "Sun, Mar 7", "Mon, Mar 15"]
    expect tab.texts(css(".changes .badge"))
      == ["This day only", "Tue, Mar 9 at the latest", "Catching up"]
    expect tab.texts(css(".changes dd:first-of-type")) == ["Hal and Ida", "Jo", "Kit and Lee"]
    expect tab.texts(css(".changes dd:last-of-type"))
      == ["Jo, Kit, Lee, and Max", "Kit, Lee, and Max", "Max"]
    expect tab.texts(css(".problems li")) == [
      "Instagram can't shut out Kit by Sun, Mar 14, as broadcasts take every day that's left. The first chance is Mon, Mar 15.",
    ]

    tab.visit("/logins/{team.id("TikTok")}")
    expect tab.is_visible("No changes are needed, since nobody who knows it has a leaving date.")
    expect not tab.is_visible(css(".problems"))
  })
}

test "a deadline that has passed is reported until a change is confirmed"
    with scenarios, test_tabs {
  play(() => {
    team = telethon()
    tab = team.bo.open_tab("/logins/{team.id("JustGiving")}")
    expect tab.texts(css(".problems li"))
      == ["JustGiving should have shut out Gus by Mon, Feb 22. The first chance is today."]
    expect tab.texts(css(".holders .badge")) == ["Left, can still get in"]

    tab.click("Confirm a change")
    expect tab.texts(css("dialog .alert")) == [
      "Gus had left, but you recorded telling them today. If that was the old password, untick them to shut them out.",
    ]
    tab.click(role(:checkbox, "Gus"))
    tab.click("Confirm")
    expect not tab.is_visible(css(".problems")) and not tab.is_visible(css(".holders .badge"))
    expect tab.texts(css(".changes h3")) == ["Sat, Mar 6"]
  })
}

test "a planned day that goes by unconfirmed shuts nobody out" with scenarios {
  play(() => {
    team = telethon()
    wait(24h * 6)
    plan = team.ann.send(Server.reports.one(team.id("Instagram"))).plan
    expect plan.changes[0].day == march(7) and plan.changes[0].shuts_out == ["Hal", "Ida", "Jo"]
    expect plan.leavers.map(leaver => leaver.problem)
      == [some(:overdue), none, none, some(:blocked), none]
  })
}

test "a deadline that falls on today's broadcast is blocked, and not yet overdue" with scenarios {
  play(() => {
    team = telethon()
    set_last_day(team.admin, team.id("Gus"), march(-1))
    first_leaver = Server.reports.one(team.id("JustGiving"))
    expect team.bo.send(first_leaver).plan.leavers[0].problem is none
    add_broadcast(team.admin, march(1))
    expect team.bo.send(first_leaver).plan.leavers[0].problem is some(:blocked)
    expect planned_days(team, "JustGiving") == [march(2), march(6)]
  })
}

test "the plan follows the coordinator's dates" with scenarios {
  play(() => {
    team = telethon()
    set_last_day(team.admin, team.id("Hal"), march(4))
    expect planned_days(team, "Instagram") == [march(7), march(15)]
    add_broadcast(team.admin, march(7))
    expect planned_days(team, "Instagram") == [march(6), march(8), march(15)]
  })
}

test "someone who is given the new password and then leaves needs another change" with scenarios {
  play(() => {
    team = telethon()
    wait(24h * 5)
    confirm(team.ann, team.id("Instagram"), march(6), [team.id("Jo")])
    expect planned_days(team, "Instagram") == [march(7)]
  })
}

test "a weekend's two changes, both confirmed on Monday, leave no third to make" with scenarios {
  play(() => {
    team = telethon()
    wait(24h * 7)
    confirm(team.ann, team.id("Instagram"), march(6), [team.id("Jo"), team.id("Max")])
    confirm(team.ann, team.id("Instagram"), march(7), [team.id("Max")])
    expect planned_days(team, "Instagram") == []
  })
}

// Reads a mark's place or width, on a timeline that covers this many days.
fn half_days(tab: BrowserTab, row: Int, kind: Str, property: Str, days: Int) -> Int {
  style =
    tab.attribute(css(".track:nth-of-type({row + 1}) .{kind}"), "style") else panic("not drawn")
  percent = style.cut_text("{property}:").1?.cut('%').0.trim().to_float() else panic("not placed")
  (percent * F64(days) / 50.0).round().to_int() else panic("not a number")
}

test "the timeline draws each deadline and change where it falls" with scenarios, test_tabs {
  play(() => {
    team = telethon()
    tab = team.ann.open_tab("/logins/{team.id("Instagram")}")
    expect tab.texts(css(".who")) == ["Hal", "Ida", "Jo", "Kit", "Lee"]
    expect tab.texts(css(".axis span")) == ["Mar 1", "Mar 5", "Mar 9", "Mar 13"]
    expect tab.count(css(".track .stripe")) == 5 * 3 and tab.count(css(".track .too-late")) == 1

    // It covers March 1 to 18. Hal's time is the 4th to the 6th, and Kit's runs out on the 14th.
    expect (half_days(tab, 1, "in-time", "left", 18), half_days(tab, 1, "in-time", "width", 18))
      == (6, 6)
    expect [1, 2, 3, 4, 5].map(row => half_days(tab, row, "marker", "left", 18))
      == [11, 11, 13, 29, 29]
    expect (half_days(tab, 4, "too-late", "left", 18), half_days(tab, 4, "too-late", "width", 18))
      == (28, 2)
    expect tab.attribute(css(".track:last-child"), "aria-label")
      == "Last day Sun, Mar 14. Deadline Wed, Mar 17. Change Mon, Mar 15."
  })
}

test "the timeline marks its owner's days off, whoever is looking" with scenarios, test_tabs {
  play(() => {
    team = telethon()
    set_weekly_off(team.ann, "ann", [6, 7])
    enter_absence(team.ann, "ann", 8, 9)
    enter_absence(team.ann, "ann", 18, 30)
    set_weekly_off(team.admin, "Admin", [3])
    tab = team.admin.open_tab("/logins/{team.id("Instagram")}")
    expect tab.texts(css(".timeline-key span")).has("ann is off")

    // It covers March 1 to 18. Each mark gives its first day and its length.
    track = tab.bounding_box(css(".track:last-child"))
    in_days = tab.bounding_boxes(css(".days-off .band")).map(box => {
      expect box.overlaps(track)
      (
        ((box.x - track.x) * 18.0 / track.width).round() + 1.0,
        (box.width * 18.0 / track.width).round(),
      )
    })

    expect in_days == [(6.0, 4.0), (13.0, 2.0), (18.0, 1.0)]
  })
}

test "the keyboard can bring up a deadline's date" with scenarios, test_tabs {
  play(() => {
    team = telethon()
    tab = team.ann.open_tab("/logins/{team.id("Instagram")}")
    tab.focus("Confirm a change")
    tab.press("tab")  // to the link in Kit's problem
    tab.press("tab")
    wait(1s)
    expect tab.texts(role(:tooltip))
      == ["Last day Wed, Mar 3. Deadline Sat, Mar 6. Change Sat, Mar 6."]
  })
}

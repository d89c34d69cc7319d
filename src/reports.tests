// The screens that bring several logins together.
import test_tabs { BrowserTab, css }
import server/scenarios { wait }
import ./account { signed_in }
import ./broadcasts { add_broadcast }
import ./dates { march }
import ./days_off { enter_absence, set_weekly_off }
import ./main { play }
import ./owners { account_id }
import ./passwords { confirm, tell }
import ./people
import ./telethons { telethon, weekends_off }

test "a coordinator's calendar has every login's changes and problems" with scenarios, test_tabs {
  play(() => {
    tab = telethon().admin.open_tab("/")
    expect tab.texts(css(".stats dd")) == ["1", "5", "for 7 deadlines", "1", "2"]
    expect tab.texts(css(".agenda-day")) == ["Today", "Sat, Mar 6", "Sun, Mar 7", "Mon, Mar 15"]
    expect tab.texts(css(".changes h4 a"))
      == ["JustGiving", "Instagram", "JustGiving", "Instagram", "Instagram"]
    expect tab.texts(css(".changes h4 small")) == ["bo", "ann", "bo", "ann", "ann"]
    expect tab.texts(css(".changes dd:first-of-type"))
      == ["Gus", "Hal and Ida", "Ida", "Jo", "Kit and Lee"]
    expect tab.texts(css(".problems a")) == ["Instagram", "JustGiving"]
  })
}

test "an owner's calendar has only their own logins" with scenarios, test_tabs {
  play(() => {
    tab = telethon().ann.open_tab("/")
    expect tab.texts(css(".stats dd")) == ["0", "3", "for 5 deadlines", "0", "1"]
    expect tab.is_visible("Nobody who has left knows any of these passwords.")
    expect not tab.received_text().contains("JustGiving")
  })
}

test "someone could still get in from the day after their last, until each change is confirmed"
    with scenarios, test_tabs {
  play(() => {
    team = telethon()
    wait(24h * 5)
    tab = team.admin.open_tab("/")

    // It's Jo's last day, so they aren't listed. Ida is listed once, with both logins.
    expect tab.texts(css(".still-in small"))
      == ["Left Sat, Feb 20", "Left Wed, Mar 3", "Left Fri, Mar 5"]
    expect tab.texts(css(".still-in li:last-child a"))
      == ["Instagram: change today", "JustGiving: change today"]
    expect tab.texts(css(".stats dd")) == ["2", "4", "for 7 deadlines", "3", "2"]
    expect tab.texts(css(".still-in a.danger")) == ["JustGiving: change today"]
    expect tab.attribute(css(".day:nth-of-type(1)"), "aria-label") == "Monday, March 1, 2027"

    confirm(team.ann, team.id("Instagram"), march(6))
    wait(5s)
    expect tab.texts(css(".stats dd")) == ["1", "1", "for 2 deadlines", "2", "1"]
    expect tab.texts(css(".still-in a")) == ["JustGiving: change today", "JustGiving: change today"]
  })
}

test "a calendar that's left open moves on at midnight" with scenarios, test_tabs {
  play(() => {
    team = telethon()
    wait(24h * 10 + 14h + 59m)
    tab = team.ann.open_tab("/")
    expect not tab.has_text(css("main"), "On air today")
    wait(2m)
    expect tab.is_visible("On air today: Live show. No password may change.")
    expect tab.texts(css(".agenda-day")) == ["Mon, Mar 15"]
  })
}

test "a new telethon is told where to begin" with scenarios, test_tabs {
  play(() => {
    tab = signed_in("admin").open_tab("/")
    expect tab.is_visible("Nothing to plan yet") and tab.is_visible("No changes are needed.")
    tab.click("Add the helpers")
    expect tab.address() == "/helpers"
  })
}

pub fn entries_on(tab: BrowserTab, day: Str) -> List<Text> {
  tab.texts(css(".day[aria-label*='{day},'] .text"))
}

test "the grid has each broadcast, last day and change on its own day" with scenarios, test_tabs {
  play(() => {
    team = telethon()
    confirm(team.bo, team.id("JustGiving"), march(1), [team.id("Ida")])
    tab = team.admin.open_tab("/")
    expect tab.is_visible("Mar 1 to Apr 4, 2027") and tab.count(css(".day")) == 35
    expect tab.attribute(css(".day[aria-current]"), "aria-label") == "Monday, March 1, 2027"
    expect entries_on(tab, "March 1") == ["Changed: JustGiving"]
    expect entries_on(tab, "March 6") == ["Change: Instagram", "Change: JustGiving", "Last day: Jo"]
    expect entries_on(tab, "March 14") == ["On air: Live show", "Last day: Lee"]
    expect entries_on(tab, "March 15") == ["Catch up: Instagram"]
    expect tab.count(css(".day .entry")) == 13

    tab.click("Earlier weeks")
    expect tab.is_visible("Jan 25 to Feb 28, 2027")
    expect entries_on(tab, "February 20") == ["Last day: Gus"]
    tab.click("Back to today")
    expect tab.is_visible("Mar 1 to Apr 4, 2027")
  })
}

test "the grid marks the viewer's own days off, and nobody else's" with scenarios, test_tabs {
  play(() => {
    team = telethon()
    set_weekly_off(team.ann, "ann", [7])
    enter_absence(team.ann, "ann", 2, 3)
    tab = team.ann.open_tab("/")
    expect tab.texts(css(".day-off .date")) == ["2", "3", "7", "14", "21", "28", "4"]
    expect entries_on(tab, "March 14") == ["On air: Live show", "You're off", "Last day: Lee"]
    expect tab.texts(css(".key .off")) == ["Your day off"]
    expect team.admin.open_tab("/").count(css(".day-off, .day .off")) == 0
  })
}

test "on a phone, tapping a day lists its entries by name" with scenarios, test_tabs {
  play(() => {
    team = telethon()
    set_weekly_off(team.admin, "Admin", [6])
    set_weekly_off(team.bo, "bo", [6, 7])
    tab = team.admin.open_tab("/")
    expect not tab.is_visible("Read Sat, Mar 6")
    tab.resize(390, 800)

    // The finger lands on a login's icon, which mustn't be followed as a link.
    tab.focus("Read Sat, Mar 6")
    (day, icon) = (tab.bounding_box("Read Sat, Mar 6"), tab.bounding_box(css(".day .cover")))
    tab.point_at("Read Sat, Mar 6", icon.x - day.x + 5.0, icon.y - day.y + 5.0)
    tab.pointer_down()
    tab.pointer_up()
    expect tab.texts(css("dialog h2")) == ["Saturday, March 6, 2027"]
    expect tab.texts(css("dialog .entry"))
      == ["You're off", "Change: Instagram", "Change, needs cover: JustGiving", "Last day: Jo"]
    expect tab.bounding_boxes(css("dialog .text")).all(box => box.width > 50.0)
    expect not tab.is_visible("There's nothing on this day.")

    tab.click("Close")
    tab.tap("Read Tue, Mar 2")
    expect tab.is_visible("There's nothing on this day.")
    tab.click("Close")
    tab.tap("Read Sat, Mar 6")
    tab.tap(css("dialog .cover"))
    expect tab.address() == "/logins/{team.id("JustGiving")}"
  })
}

fn column(tab: BrowserTab, number: Int) -> List<Text> {
  tab.texts(css("tbody td:nth-child({number})"))
}

test "the list of logins sums each one up" with scenarios, test_tabs {
  play(() => {
    tab = telethon().admin.open_tab("/logins")
    expect column(tab, 1) == ["Instagram", "JustGiving", "TikTok"]
    expect column(tab, 3) == ["ann", "bo", "ann"] and column(tab, 4) == ["3", "2", "7"]
    expect column(tab, 5) == ["6", "3", "1"] and column(tab, 6) == ["0", "1", "0"]
    expect column(tab, 7) == ["Sat, Mar 6", "Mon, Mar 1", ""]
    expect column(tab, 8) == ["1 can't be met", "1 can't be met", "On track"]
  })
}

test "the list of helpers says what each knows, and when the last of it changes"
    with scenarios, test_tabs {
  play(() => {
    team = telethon()
    tell(team.ann, team.id("TikTok"), [team.id("Hal"), team.id("Jo"), team.id("Ida")])
    tab = team.admin.open_tab("/helpers")
    expect column(tab, 1) == ["Gus", "Hal", "Ida", "Jo", "Kit", "Lee", "Max"]
    expect column(tab, 4)[..2] == ["Left, can still get in", "Helping"]
    expect column(tab, 5)[..3]
      == ["JustGiving", "Instagram, TikTok", "Instagram, JustGiving, TikTok"]
    expect column(tab, 6)
      == ["Mon, Mar 1", "Sun, Mar 7", "Sun, Mar 7", "Sun, Mar 7", "Mon, Mar 15", "Mon, Mar 15", ""]

    anns = team.ann.open_tab("/helpers")
    expect column(anns, 4)[0] == "Left" and column(anns, 5)[0] == ""
  })
}

test "a change that could slip still counts as planned for today" with scenarios, test_tabs {
  play(() => {
    team = telethon()
    confirm(team.bo, team.id("JustGiving"), march(1), [team.id("Ida")])
    wait(24h * 5)
    tab = team.bo.open_tab("/")
    expect tab.texts(css(".stats dd")) == ["1", "1", "for 1 deadline", "1", "0"]
    expect tab.texts(css(".changes .badge")) == ["Sun, Mar 7 at the latest"]
  })
}

test "on every screen, whatever has a tooltip can be reached by Tab" with scenarios, test_tabs {
  play(() => {
    team = telethon()
    tab = team.admin.open_tab("/logins/{team.id("Instagram")}")
    tips = css("[data-tip], [title]")
    reachable = css(":is([data-tip], [title]):is(a[href], button, input, select, [tabindex='0'])")
    expect tab.count(tips) > 0 and tab.count(reachable) == tab.count(tips)
    for address in ["/", "/logins", "/helpers", "/broadcasts", "/days-off", "/team", "/account"] {
      tab.visit(address)
      expect tab.count(reachable) == tab.count(tips)
    }
  })
}

test "the yellow flags are as wide as the deadline notices, and clear of the figures"
    with scenarios, test_tabs {
  play(() => {
    team = weekends_off(2, [("Gus", -8), ("Hal", 5)])
    add_broadcast(team.admin, march(1))
    team.admin.send(Server.people.set_disabled(account_id(team.admin, "ann"), true))
    tab = team.admin.open_tab("/")
    tab.resize(1280, 800)
    for address in ["/logins/{team.id("Instagram")}", "/"] {
      tab.visit(address)
      notice = tab.bounding_box(css(".problems"))
      flags = tab.bounding_boxes(css(".alert.warning"))  // on air, no owner and needing cover
      expect flags.map(flag => (flag.x, flag.width)) == List.filled(3, (notice.x, notice.width))
    }

    last_flag = tab.bounding_box(css(".cover-flag"))
    expect tab.bounding_box(css(".stats")).y - (last_flag.y + last_flag.height) >= 24.0
  })
}

import tasks
import test_tabs { css, role }
import server/scenarios { TestClient, checkpoint, kill, start, wait }
import ./account { signed_in }
import ./broadcasts { add_broadcast, set_zone }
import ./dates { march, wait_until }
import ./helpers { add_helper }
import ./mailbox { mail_about }
import ./main { play }
import ./owners { account_id, handing_over }
import ./passwords { confirm, tell }
import ./people { invited, new_owner, send_invitation }
import ./plans { Plan }
import ./reports { entries_on }
import ./telethons { Telethon, instagram_only, weekends_off }

fn rota_for(user: TestClient, name: Str) -> Rota {
  user.send(Server.days_off.of_person(account_id(user, name))).rota
}

pub fn set_weekly_off(user: TestClient, name: Str, weekdays: List<Weekday>) {
  change = Edit.of(rota_for(user, name).weekdays_off, weekdays)
  _ = user.send(Server.days_off.set_weekly(account_id(user, name), change))
}

// `first` and `last` are days of March, as `march` counts them.
pub fn enter_absence(user: TestClient, name: Str, first: Int, last: Int) {
  user.send(Server.days_off.add_absence(account_id(user, name), march(first), march(last)))
}

fn absences(user: TestClient, name: Str) -> List<Text> {
  rota_for(user, name).absences.map(absence => "{absence.first} {absence.last}")
}

test "everyone starts with no days off, and keeps their own across a restart" with scenarios {
  play(() => {
    ann = new_owner("ann")
    expect ann.send(Server.days_off.mine()).rota == Rota {}
    set_weekly_off(ann, "ann", [7, 6, 7])
    for (first, last) in [(10, 12), (8, 11), (8, 11)] { enter_absence(ann, "ann", first, last) }

    twin = rota_for(ann, "ann").absences[0].id
    for _ in 0..2 {
      ann.send(Server.days_off.remove_absence(account_id(ann, "ann"), twin))
    }

    kill()
    start([])
    expect ann.send(Server.days_off.mine()).rota.weekdays_off == [6, 7]
    expect absences(ann, "ann") == ["2027-03-08 2027-03-11", "2027-03-10 2027-03-12"]
  })
}

test "an absence starts today or later, and lasts up to 92 days" with scenarios {
  play(() => {
    ann = new_owner("ann")
    enter_absence(ann, "ann", 1, 92)
    enter_absence(ann, "ann", 1, 1)
    expect enter_absence(ann, "ann", 1, 93) fails e
      and e.message == "An absence can last up to 92 days."
    expect enter_absence(ann, "ann", 0, 2) fails e and e.message == "That day has already passed."
    expect enter_absence(ann, "ann", 9, 8) fails e
      and e.message == "The last day can't be before the first."
    expect absences(ann, "ann") == ["2027-03-01 2027-03-01", "2027-03-01 2027-05-31"]

    set_zone(signed_in("admin"), "Pacific/Pago_Pago")  // It's still February 28 there.
    enter_absence(ann, "ann", 0, 2)
  })
}

test "an owner can neither read nor change someone else's days off" with scenarios {
  play(() => {
    (ann, bo) = (new_owner("ann"), new_owner("bo"))
    enter_absence(ann, "ann", 8, 12)
    (id, before) = (account_id(bo, "ann"), rota_for(ann, "ann"))
    expect rota_for(bo, "ann") fails e and e.kind is :forbidden
    expect bo.send(Server.days_off.set_weekly(id, Edit.of([], [1]))) fails e
      and e.kind is :forbidden
    expect enter_absence(bo, "ann", 2, 3) fails e and e.kind is :forbidden
    expect bo.send(Server.days_off.remove_absence(id, before.absences[0].id)) fails e
      and e.kind is :forbidden
    bo.send(Server.days_off.remove_absence(account_id(bo, "bo"), before.absences[0].id))
    expect rota_for(ann, "ann") == before
  })
}

test "a coordinator keeps anyone's days off, and an invitee's go with the invitation"
    with scenarios {
  play(() => {
    (cy, _) = invited("cy", :coordinator)
    set_weekly_off(cy, "Admin", [3])
    expect signed_in("admin").send(Server.days_off.mine()).rota.weekdays_off == [3]

    di = send_invitation(cy, "di")
    enter_absence(cy, "di", 8, 12)
    expect absences(cy, "di") == ["2027-03-08 2027-03-12"]
    cy.send(Server.people.withdraw(di))
    expect cy.send(Server.days_off.add_absence(di, march(8), march(9))) fails e
      and e.kind is :not_found
    expect scenarios.stored_rows("days_off").size == 1
  })
}

test "when two people keep the same days off at once, nothing that was accepted is lost"
    with scenarios {
  play(() => {
    users = [signed_in("admin"), new_owner("ann")]
    id = account_id(users[0], "ann")
    simulate(only: [], () => {
      are_saved = tasks.map_index(2, i => {
        users[i].send(Server.days_off.add_absence(id, march(8 + i), march(12)))
        users[i].post_call(Server.days_off.set_weekly(id, Edit.of([], [6 + i]))).status() == 200
      })

      rota = rota_for(users[1], "ann")
      expect are_saved[0] != are_saved[1] and rota.absences.size == 2
      expect rota.weekdays_off == [if are_saved[0] { 6 } else { 7 }]
    })
  })
}

// ## The screen

test "an owner ticks their weekly days off, and adds and removes absences"
    with scenarios, test_tabs {
  play(() => {
    ann = new_owner("ann")
    tab = ann.open_tab("/")
    tab.click(role(:link, "Days off"))
    expect tab.is_visible("Your days off") and tab.is_visible("No absences are coming up.")
    for name in ["Sunday", "Monday", "Saturday", "Monday"] { tab.click(name) }
    tab.click("Save weekly days off")
    expect rota_for(ann, "ann").weekdays_off == [6, 7]

    enter_absence(ann, "ann", 2, 2)
    tab.type("First day", "2027-03-01")
    tab.type("Last day", "2027-06-01")
    tab.click("Add")
    expect tab.is_visible("An absence can last up to 92 days.")
    tab.type("Last day", "2027-05-31")
    tab.click("Add")
    expect tab.texts(css(".absences li > div")) == ["Mon, Mar 1 to Mon, May 31", "Tue, Mar 2"]

    tab.close()
    wait(48h)
    later = ann.open_tab("/days-off")
    expect later.is_checked("Saturday") and not later.is_checked("Monday")
    later.click("Remove Mon, Mar 1 to Mon, May 31")
    later.click(css("dialog button", text: "Remove"))
    expect later.is_visible("No absences are coming up.")
    later.click("Earlier absences")
    expect later.texts(css(".absences li > div")) == ["Tue, Mar 2"]

    for name in ["Saturday", "Sunday"] { later.click(name) }
    later.click("Save weekly days off")
    expect rota_for(ann, "ann").weekdays_off == []
  })
}

test "a coordinator gets to anyone's days off from the team's list, and an owner is refused"
    with scenarios, test_tabs {
  play(() => {
    (admin, ann, bo) = (signed_in("admin"), new_owner("ann"), new_owner("bo"))
    office = admin.open_tab("/team")
    office.click("Days off for ann@example.com")
    expect office.texts(css("h1")) == ["ann's days off"]
    office.type("First day", "2027-03-08")
    office.type("Last day", "2027-03-12")
    office.click("Add")
    expect absences(ann, "ann") == ["2027-03-08 2027-03-12"] and absences(admin, "Admin") == []

    expect bo.open_tab(office.address()).texts(css("h1"))
      == ["Only a coordinator can see or change someone else's days off."]
  })
}

test "a coordinator's links fit in the bar on a tablet" with scenarios, test_tabs {
  play(() => {
    tab = signed_in("admin").open_tab("/days-off")
    for width in [769, 900, 1024] {
      tab.resize(width, 800)
      expect not tab.bounding_box(css("nav a:last-child"))
        .overlaps(tab.bounding_box("Your account"))
      expect not tab.overflows_horizontally(css(".shell > header"))
    }
  })
}

// ## Planning around them

fn instagram_plan(team: Telethon) -> Plan {
  team.admin.send(Server.reports.one(team.id("Instagram"))).plan
}

// Each change's day and last day in March, and whom it shuts out.
fn planned(team: Telethon) -> List<Text> {
  instagram_plan(team).changes.map(change => {
    cover = if change.needs_cover { ", needs cover" } else { "" }
    "{change.day.day} to {change.latest_day.day} for {change.shuts_out.join(" and ")}{cover}"
  })
}

test "a change waits for Monday, until the owner clears their weekends" with scenarios {
  play(() => {
    team = weekends_off(5, [("Hal", 5)])
    expect planned(team) == ["8 to 10 for Hal"]
    set_weekly_off(team.ann, "ann", [])
    expect planned(team) == ["6 to 10 for Hal"]
  })
}

test "keeping off a weekend can take one more change" with scenarios {
  play(() => {
    team = weekends_off(3, [("Hal", 3), ("Ida", 5)])
    expect planned(team) == ["4 to 5 for Hal", "8 to 8 for Ida"]
    set_weekly_off(team.ann, "ann", [])
    expect planned(team) == ["6 to 6 for Hal and Ida"]
  })
}

test "a change that has to be on a day off needs cover, and shuts out others too" with scenarios {
  play(() => {
    team = weekends_off(2, [("Hal", 5), ("Ida", 6)])
    expect planned(team) == ["7 to 7 for Hal and Ida, needs cover"]
    expect instagram_plan(team).leavers.all(leaver => leaver.problem is none)
    tell(team.ann, team.id("Instagram"), [add_helper(team.admin, "Gus", march(4))])
    expect planned(team) == ["6 to 6 for Gus and Hal, needs cover", "8 to 8 for Ida"]
  })
}

test "a blocked deadline is reported as before, and is caught up on a day off" with scenarios {
  play(() => {
    team = weekends_off(1, [("Kit", 11)])
    add_broadcast(team.admin, march(12))
    expect planned(team) == ["13 to 13 for Kit, needs cover"]
    expect instagram_plan(team).leavers.map(leaver => leaver.problem) == [some(:blocked)]
  })
}

test "an absence or a handover replans a login at once" with scenarios {
  play(() => {
    team = weekends_off(3, [("Hal", 8)])
    enter_absence(team.admin, "ann", 8, 12)
    expect planned(team) == ["9 to 11 for Hal, needs cover"]
    set_weekly_off(team.bo, "bo", [2])
    team.ann.send(handing_over(team.ann, team.id("Instagram"), account_id(team.ann, "bo")))
    expect planned(team) == ["10 to 11 for Hal"]
  })
}

test "absences that overlap are listed as they start, and each is removed by itself"
    with scenarios, test_tabs {
  play(() => {
    team = instagram_only(5, [("Hal", 8)])
    enter_absence(team.ann, "ann", 10, 12)
    enter_absence(team.ann, "ann", 9, 10)
    tab = team.ann.open_tab("/days-off")
    expect tab.texts(css(".absences li > div"))
      == ["Tue, Mar 9 to Wed, Mar 10", "Wed, Mar 10 to Fri, Mar 12"]
    expect planned(team) == ["13 to 13 for Hal"]

    tab.click("Remove Wed, Mar 10 to Fri, Mar 12")
    tab.click(css("dialog button", text: "Remove"))
    expect planned(team) == ["11 to 13 for Hal"]
  })
}

// ## Showing cover

test "a change that needs cover says so on every screen, and the first is flagged"
    with scenarios, test_tabs {
  play(() => {
    team = weekends_off(2, [("Hal", 5), ("Ida", 9), ("Kit", 11)])
    add_broadcast(team.admin, march(12), march(13))
    tab = each(team.ann, team.admin).open_tab("/")
    expect entries_on(tab, "March 6").has("Change, needs cover: Instagram")
    expect entries_on(tab, "March 10") == ["Change: Instagram"]
    expect entries_on(tab, "March 14").has("Catch up, needs cover: Instagram")
    expect tab.count(css(".day .cover")) == 2 and tab.texts(css(".key .cover")) == ["Needs cover"]

    for address in [Text("/"), Text("/logins/{team.id("Instagram")}")] {
      tab.visit(address)
      expect tab.texts(css(".cover-flag"))
        == ["Instagram needs cover on Sat, Mar 6, when ann is off."]
      expect tab.texts(css(".changes .badge")) == [
        "Needs cover",
        "Sun, Mar 7 at the latest",
        "Thu, Mar 11 at the latest",
        "Needs cover",
        "Catching up",
      ]
      expect tab.has_text(css(".problems li"), "The first chance is Sun, Mar 14 (needs cover).")
    }

    expect tab.attribute(css(".track:last-child"), "aria-label")
      == "Last day Thu, Mar 11. Deadline Sat, Mar 13. Change Sun, Mar 14 (needs cover)."
    tab.visit("/logins")
    expect tab.texts(css("tbody td:nth-child(7)")) == ["Sat, Mar 6 Needs cover"]
    tab.visit("/helpers")
    expect tab.texts(css("tbody td:nth-child(6)"))
      == ["Sat, Mar 6 Needs cover", "Wed, Mar 10", "Sun, Mar 14 Needs cover"]
  })
}

test "a helper's row has the last day that shuts them out, and needs cover if any change on it does"
    with scenarios, test_tabs {
  play(() => {
    var team = weekends_off(1, [("Hal", 5)])
    (name, days_allowed) = (each("Facebook", "TikTok"), each(1, 3))
    team.share_login(if days_allowed == 1 { team.bo } else { team.ann }, name, days_allowed, [
      "Hal",
    ])
    expect team.admin.open_tab("/helpers").texts(css("tbody td:nth-child(6)"))
      == [if days_allowed == 1 { "Sat, Mar 6 Needs cover" } else { "Mon, Mar 8" }]
  })
}

test "a change that's left until the weekend comes to need cover, and can still be confirmed"
    with scenarios, test_tabs {
  play(() => {
    (team, since) = (weekends_off(3, [("Hal", 4)]), checkpoint())
    wait_until(5, 8h)
    expect mail_about(:changes, "ann", since) == [["Instagram: change it today."]]
    expect planned(team) == ["5 to 5 for Hal"]

    wait_until(6, 8h)
    expect planned(team) == ["6 to 7 for Hal, needs cover"]
    expect mail_about(:changes, "ann", since)[1..] == [
      [
        "Instagram: change it today, or by Sun, Mar 7 at the latest. It needs cover, as you're off.",
      ],
    ]
    tab = team.admin.open_tab("/")
    expect tab.texts(css(".still-in a")) == ["Instagram: change today (needs cover)"]
    expect tab.is_visible(css(".cover-flag"))
    confirm(team.ann, team.id("Instagram"), march(6))
    wait(5s)
    expect not tab.is_visible(css(".cover-flag"))
  })
}

test "the list of new owners marks who is also off on the first day that needs cover"
    with scenarios, test_tabs {
  play(() => {
    team = weekends_off(3, [("Hal", 8)])
    (instagram, _) = (team.id("Instagram"), new_owner("cy"))
    set_weekly_off(team.bo, "bo", [2])
    enter_absence(team.admin, "Admin", 10, 11)
    (_, di) = invited("di")
    set_weekly_off(team.admin, "di", [2])
    team.admin.send(Server.people.set_disabled(di, true))
    expect team.ann.send(Server.owners.also_off(instagram)) == []

    enter_absence(team.admin, "ann", 8, 12)
    expect team.ann.send(Server.owners.also_off(instagram))
      == ["ann", "bo"].map(name => account_id(team.ann, name))
    expect team.bo.send(Server.owners.also_off(instagram)) fails e and e.kind is :not_found
    tab = each(team.ann, team.admin).open_tab("/logins/{instagram}")
    tab.click("Hand over")
    expect tab.texts(css("dialog option"))
      == ["Choose someone", "Admin", "bo (also off on Tue, Mar 9)", "cy"]
    tab.type("New owner", "bo (also off on Tue, Mar 9)")
    tab.click("Give it to them")
    expect planned(team) == ["10 to 11 for Hal"]
    expect not team.bo.open_tab("/").is_visible(css(".cover-flag, .badge.cover"))
  })
}

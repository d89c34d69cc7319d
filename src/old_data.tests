// Data that earlier releases saved still opens. Each folder in test/old_data is a copy of data/,
// and is numbered for the newest file in saved/ that its release had.
import test_tabs { css }
import server/scenarios { TestClient, anonymous, checkpoint, kill, start, wait }
import ./account { rename_to, signed_in }
import ./broadcasts { add_broadcast }
import ./dates { march, wait_until }
import ./days_off
import ./helpers { listed, rename_helper }
import ./logins { Details, listed_for, rename_login }
import ./lookalikes { is_refused_as_blank }
import ./mailbox { mail_about }
import ./main { play }
import ./owners { account_id, handing_over }
import ./passwords { confirm, tell, who_knows }
import ./people { accept_invitation, invited }
import ./reports
import ./reset

fn restart_on(files: [(Str, [u8])]) {
  kill()
  for (name, bytes) in files { scenarios.write_file("data/{name}", bytes) }
  start([])
}

// ## Names that clash, and an open invitation
// There are the helpers "Ann Lee" and "Ann  Lee", two admins who are called "Admin", and Instagram,
// which was handed to the invitee cy.

const clashing_names_0002 = embed "../test/old_data/0002-clashing-names/"

test "names that already clash still open, and block nothing else" with scenarios, test_tabs {
  play(() => {
    restart_on(clashing_names_0002)
    admin = signed_in("admin")
    twins = admin.send(Server.helpers.list())
    expect twins.map(helper => helper.details.name) == ["Ann Lee", "Ann  Lee"]
    tab = admin.open_tab("/helpers")
    for row in [1, 2] {
      tab.click(css("tbody tr:nth-child({row}) button"))
      tab.type("Last day", "2027-03-0{row + 4}")
      tab.click("Save")
    }

    expect twins.map(helper => listed(admin, helper.id).details.last_day)
      == [some(march(5)), some(march(6))]
    expect rename_helper(admin, twins[1].id, "Ann Lee") fails e and e.kind is :invalid
    rename_helper(admin, twins[1].id, "Ann B. Lee")

    admins = admin.send(Server.owners.list()).filter(owner => owner.name == "Admin")
    expect admins.size == 3  // This start has added one.
    instagram = admin.send(Server.reports.all())[0].id
    for owner in admins { admin.send(handing_over(admin, instagram, owner.id)) }
    rename_to(admin, "Admin")
  })
}

test "a login that was handed to an invitee before the upgrade is flagged"
    with scenarios, test_tabs {
  play(() => {
    restart_on(clashing_names_0002)
    tab = signed_in("admin").open_tab("/")
    expect tab.texts(css(".ownerless"))
      == ["Instagram has nobody to confirm its changes, since cy hasn't accepted their invitation."]
    _ = invited("cy")
    tab.reload()
    expect not tab.is_visible(css(".ownerless"))
  })
}

// ## Before days off
// Ann owns Instagram, which allows 3 days, and which Hal, Ida, Jo and Kit know. Their last days and
// the broadcasts are as in `telethons.telethon`.

const before_days_off_0005 = embed "../test/old_data/0005-before-days-off/"

test "data from before days off opens with none, and with the same plans" with scenarios {
  play(() => {
    restart_on(before_days_off_0005)
    admin = signed_in("admin")
    for person in admin.send(Server.people.list()) {
      rota = admin.send(Server.days_off.of_person(person.id)).rota
      expect rota.weekdays_off.is_empty() and rota.absences.is_empty()
    }

    changes = admin.send(Server.reports.all())[0].plan.changes
    expect changes.map(it => (it.day, it.latest_day, it.shuts_out.join(" "))) == [
      (march(6), march(6), "Hal Ida"),
      (march(7), march(9), "Jo"),
      (march(15), march(15), "Kit"),
    ]
  })
}

// ## Two logins with one name
// Ann owns Instagram, which Hal knows, instagram, which Ida knows, and TikTok. Each allows 3 days.
// Hal's last day is March 3, Ida's is the 5th and Jo's is the 9th.

const repeated_logins_0007 = embed "../test/old_data/0007-repeated-logins/"

// Returns Ann, and the ids of Instagram and instagram.
fn restart_on_repeated_logins() -> (TestClient, Text, Text) {
  restart_on(repeated_logins_0007)

  // A scene's quick hashes don't match the real ones in those files.
  for name in ["ann", "admin"] {
    since = checkpoint()
    anonymous().send(Server.reset.send_link("{name}@example.com"))
    accept_invitation(name, since)
  }

  ann = signed_in("ann")
  ids = Map.of(ann.send(Server.reports.all()), it => (Text(it.details.name), it.id))
  (ann, ids["Instagram"], ids["instagram"])
}

test "logins that already share a name are marked until one is renamed" with scenarios, test_tabs {
  play(() => {
    (ann, _, repeat) = restart_on_repeated_logins()
    users = [copy ann, signed_in("admin")]
    for user in users {
      expect listed_for(user).sorted()
        == ["Instagram Repeated name", "TikTok", "instagram Repeated name"]
    }

    tab = ann.open_tab("/logins/{repeat}")
    tab.click("Edit")
    tab.type("Days to change it after someone leaves", "5")
    tab.click("Save")
    expect ann.send(Server.reports.one(repeat)).details
      == Details { name: "instagram", days_allowed: 5 }
    expect rename_login(ann, repeat, "INSTAGRAM") fails e
      and e.message == "There's already a login called Instagram, which Ann owns."

    rename_login(ann, repeat, "Instagram Kids")
    for user in users {
      expect listed_for(user) == ["Instagram", "Instagram Kids", "TikTok"]
    }
  })
}

test "logins that already share a name are planned, reminded of, confirmed and handed over"
    with scenarios {
  play(() => {
    ((ann, first, repeat), admin) = (restart_on_repeated_logins(), signed_in("admin"))
    changes = [first, repeat].map(id => ann.send(Server.reports.one(id)).plan.changes)
    expect changes.map(plan => plan.map(it => (it.day, it.latest_day, it.shuts_out.join(" "))))
      == [[(march(4), march(6), "Hal")], [(march(6), march(8), "Ida")]]

    wait_until(6, 6h)
    since = checkpoint()
    wait(2h)
    expect mail_about(:changes, "ann", since).map(lines => lines.sorted()) == [
      [
        "Instagram: change it today.",
        "instagram: change it today, or by Mon, Mar 8 at the latest.",
      ],
    ]

    jo = ann.send(Server.helpers.list())[2].id
    tell(ann, repeat, [jo])
    expect who_knows(ann, repeat) == ["Ida", "Jo"]
    confirm(ann, repeat, march(6), [jo])
    expect who_knows(ann, repeat) == ["Jo"] and who_knows(ann, first) == ["Hal"]

    for id in [first, repeat] {
      admin.send(handing_over(admin, id, account_id(admin, "Admin")))
    }

    expect ann.send(Server.reports.all()).map(it => Text(it.details.name)) == ["TikTok"]
  })
}

// ## Before corrections, and before names had to be seen
// A scene wrote this. Ann owns Instagram, which allows 5 days, and was mailed on March 1 to change
// it by the 5th for Hal. Three names can't be seen: her other login's, that of the helper who knows
// it and leaves on the 3rd, and Bo's.

const before_corrections_0007 = embed "../test/old_data/0007-before-corrections/"

fn restart_before_corrections() {
  wait_until(1, 10h)  // It was written by then.
  restart_on(before_corrections_0007)
}

// Each scene's clients give their calls the same keys, and those files remember some of them.
fn with_key(user: TestClient, key: Str) -> TestClient { user.with_header("idempotency-key", key) }

test "a reminder from before corrections is neither corrected nor sent again" with scenarios {
  play(() => {
    restart_before_corrections()
    since = checkpoint()
    add_broadcast(with_key(signed_in("admin"), "broadcast"), march(3))
    wait_until(2, 6h)
    expect since.outgoing_calls("MAIL") == []
    wait_until(2, 8h)
    expect mail_about(:changes, "ann", since) == [
      [
        "Instagram: change it today, or by Fri, Mar 5 at the latest. Don't change it on Wed, Mar 3, when the telethon is on air.",
      ],
    ]
  })
}

test "names that can't be seen still open, and can be kept or renamed" with scenarios, test_tabs {
  play(() => {
    restart_before_corrections()
    (admin, ann, bo) = (signed_in("admin"), signed_in("ann"), signed_in("bo"))
    unseen = ann.send(Server.reports.all())[1]
    expect unseen.details.name == "\u{ad}"
    expect unseen.plan.changes.map(it => (it.day, it.latest_day, it.shuts_out.join(" ")))
      == [(march(4), march(6), "\u{2800}")]

    office = admin.open_tab("/helpers")
    office.click(css("tbody tr:last-child button"))
    office.type("Last day", "2027-03-09")
    office.click("Save")
    expect listed(admin, unseen.knowledge.holders[0].id).details.last_day == march(9)

    tab = ann.open_tab("/logins/{unseen.id}")
    tab.click("Edit")
    tab.type("Days to change it after someone leaves", "5")
    tab.click("Save")
    tab.click("Confirm a change")
    tab.click("Confirm")
    edited = ann.send(Server.reports.one(unseen.id))
    expect edited.details == Details { name: "\u{ad}", days_allowed: 5 }
    expect edited.knowledge.changed_on == [march(1)]

    tab.click("Edit")
    tab.type("Name", "\u{ad}\u{ad}")
    tab.click("Save")
    expect is_refused_as_blank(tab, "Name")
    tab.type("Name", "Facebook")
    tab.click("Save")
    expect tab.texts(css("h1")) == ["Facebook"]

    rename_to(with_key(bo, "keep"), "\u{3164}")
    with_key(ann, "hand-over").send(handing_over(ann, unseen.id, account_id(ann, "\u{3164}")))
    rename_to(with_key(bo, "rename"), "Bo")
    expect admin.send(Server.reports.one(unseen.id)).owner == "Bo"
  })
}

// ## Days off
// The one admin is off on Saturdays and Sundays, and entered an absence for March 10 to 12 and then
// one for March 9 to 10.

const days_off_0008 = embed "../test/old_data/0008-days-off/"

test "saved days off still open, and can be edited" with scenarios {
  play(() => {
    restart_on(days_off_0008)
    admin = signed_in("admin")
    id = admin.send(Server.people.list())[0].id
    saved = admin.send(Server.days_off.of_person(id)).rota
    expect saved.weekdays_off == [6, 7]
    expect saved.absences.map(it => (it.first, it.last))
      == [(march(9), march(10)), (march(10), march(12))]

    admin.send(Server.days_off.remove_absence(id, saved.absences[0].id))
    kill()
    start([])
    edited = admin.send(Server.days_off.of_person(id)).rota
    expect edited.weekdays_off == [6, 7] and edited.absences == saved.absences[1..]
  })
}

// Scenes run the real main on a simulated network, disk and clock.
import test_tabs { BrowserTab, css }
import server/scenarios {
  Call, TestClient, anonymous, checkpoint, kill, set_disk_fault, start, wait,
}
import ./account { rename_to, signed_in }
import ./broadcasts { add_broadcast }
import ./dates { march, wait_until }
import ./days_off { enter_absence }
import ./helpers { listed, rename_helper }
import ./logins { Details, listed_for, rename_login }
import ./lookalikes { is_refused_as_blank }
import ./mailbox { mail_about }
import ./owners { account_id, handing_over }
import ./passwords { confirm, confirming, tell, who_knows }
import ./people { accept_invitation, invited, send_invitation }
import ./reports
import ./reset
import ./telethons { telethon }

// Starts the server and runs a scene. It starts on Monday, March 1, 2027, just after 09:00 UTC.
pub fn play(scene: fn()) {
  settings: [Str] = [
    "ADMIN_EMAIL=admin@example.com",
    "ADMIN_PASSWORD=a-password",
    "SMTP={scenarios.mail_relay_address("smtp")}",
    "MAIL_FROM=app@example.com",
    "SITE_URL=https://app.example",
  ]

  scenarios.run(main, settings: settings, scene)
}

test "on a full disk, the server still starts and shows the plans" with scenarios {
  play(() => {
    team = telethon()
    _ = send_invitation(team.admin, "cy")
    kill()
    set_disk_fault(:full)
    start([])
    expect team.admin.send(Server.reports.all()).size == 3
  })
}

// ## Data that an earlier release saved
// The release with saved/0002 wrote these files. They have the helpers "Ann Lee" and "Ann  Lee",
// two admins who are called "Admin", and Instagram, which was handed to the invitee cy.

const first_journal: [u8] = embed "../test/earlier_data/state.0"
const second_journal: [u8] = embed "../test/earlier_data/state.1"
const journal_end: [u8] = embed "../test/earlier_data/state.end"

fn restart_on_earlier_data() { restart_on(first_journal, second_journal, journal_end) }

fn restart_on(first: [u8], second: [u8], end: [u8]) {
  kill()
  scenarios.write_file("data/state.0", first)
  scenarios.write_file("data/state.1", second)
  scenarios.write_file("data/state.end", end)
  start([])
}

test "names that already clash still open, and block nothing else" with scenarios, test_tabs {
  play(() => {
    restart_on_earlier_data()
    admin = signed_in("admin")
    twins = admin.send(Server.helpers.list())
    expect twins.map(helper => helper.details.name) == ["Ann Lee", "Ann  Lee"]
    tab = admin.open_tab("/helpers")
    for row in [1, 2] {
      tab.click(css("tbody tr:nth-child({row}) button"))
      tab.type("Last day", "2027-03-0{row + 4}")
      tab.click("Save")
    }

    expect twins.map(helper => listed(admin, helper.id).details.last_day)
      == [some(march(5)), some(march(6))]
    expect rename_helper(admin, twins[1].id, "Ann Lee") fails e and e.kind is :invalid
    rename_helper(admin, twins[1].id, "Ann B. Lee")

    admins = admin.send(Server.owners.list()).filter(owner => owner.name == "Admin")
    expect admins.size == 3  // This start has added one.
    instagram = admin.send(Server.reports.all())[0].id
    for owner in admins { admin.send(handing_over(admin, instagram, owner.id)) }
    rename_to(admin, "Admin")
  })
}

test "a login that was handed to an invitee before the upgrade is flagged"
    with scenarios, test_tabs {
  play(() => {
    restart_on_earlier_data()
    tab = signed_in("admin").open_tab("/")
    expect tab.texts(css(".ownerless"))
      == ["Instagram has nobody to confirm its changes, since cy hasn't accepted their invitation."]
    _ = invited("cy")
    tab.reload()
    expect not tab.is_visible(css(".ownerless"))
  })
}

// The release with saved/0005 wrote these. Ann owns Instagram, which allows 3 days, and which Hal,
// Ida, Jo and Kit know. Their last days and the broadcasts are as in `telethon`.

const later_first_journal: [u8] = embed "../test/data_before_days_off/state.0"
const later_second_journal: [u8] = embed "../test/data_before_days_off/state.1"
const later_journal_end: [u8] = embed "../test/data_before_days_off/state.end"

test "data from before days off opens with none, and with the same plans" with scenarios {
  play(() => {
    restart_on(later_first_journal, later_second_journal, later_journal_end)
    admin = signed_in("admin")
    for person in admin.send(Server.people.list()) {
      rota = admin.send(Server.days_off.of_person(person.id)).rota
      expect rota.weekdays_off.is_empty() and rota.absences.is_empty()
    }

    changes = admin.send(Server.reports.all())[0].plan.changes
    expect changes.map(it => (it.day, it.latest_day, it.shuts_out.join(" "))) == [
      (march(6), march(6), "Hal Ida"),
      (march(7), march(9), "Jo"),
      (march(15), march(15), "Kit"),
    ]
  })
}

// The last release that took any name for a login wrote these. Ann owns Instagram, which Hal knows,
// instagram, which Ida knows, and TikTok. Each allows 3 days. Hal's last day is March 3, Ida's is
// the 5th and Jo's is the 9th.

const repeats_first_journal: [u8] = embed "../test/data_with_repeated_names/state.0"
const repeats_second_journal: [u8] = embed "../test/data_with_repeated_names/state.1"
const repeats_journal_end: [u8] = embed "../test/data_with_repeated_names/state.end"

// Returns Ann, and the ids of Instagram and instagram.
fn restart_on_repeated_names() -> (TestClient, Text, Text) {
  restart_on(repeats_first_journal, repeats_second_journal, repeats_journal_end)

  // A scene's quick hashes don't match the real ones in those files.
  for name in ["ann", "admin"] {
    since = checkpoint()
    anonymous().send(Server.reset.send_link("{name}@example.com"))
    accept_invitation(name, since)
  }

  ann = signed_in("ann")
  ids = Map.of(ann.send(Server.reports.all()), it => (Text(it.details.name), it.id))
  (ann, ids["Instagram"], ids["instagram"])
}

test "logins that already share a name are marked until one is renamed" with scenarios, test_tabs {
  play(() => {
    (ann, _, repeat) = restart_on_repeated_names()
    users = [copy ann, signed_in("admin")]
    for user in users {
      expect listed_for(user).sorted()
        == ["Instagram Repeated name", "TikTok", "instagram Repeated name"]
    }

    tab = ann.open_tab("/logins/{repeat}")
    tab.click("Edit")
    tab.type("Days to change it after someone leaves", "5")
    tab.click("Save")
    expect ann.send(Server.reports.one(repeat)).details
      == Details { name: "instagram", days_allowed: 5 }
    expect rename_login(ann, repeat, "INSTAGRAM") fails e
      and e.message == "There's already a login called Instagram, which Ann owns."

    rename_login(ann, repeat, "Instagram Kids")
    for user in users {
      expect listed_for(user) == ["Instagram", "Instagram Kids", "TikTok"]
    }
  })
}

test "logins that already share a name are planned, reminded of, confirmed and handed over"
    with scenarios {
  play(() => {
    ((ann, first, repeat), admin) = (restart_on_repeated_names(), signed_in("admin"))
    changes = [first, repeat].map(id => ann.send(Server.reports.one(id)).plan.changes)
    expect changes.map(plan => plan.map(it => (it.day, it.latest_day, it.shuts_out.join(" "))))
      == [[(march(4), march(6), "Hal")], [(march(6), march(8), "Ida")]]

    wait_until(6, 6h)
    since = checkpoint()
    wait(2h)
    expect mail_about(:changes, "ann", since).map(lines => lines.sorted()) == [
      [
        "Instagram: change it today.",
        "instagram: change it today, or by Mon, Mar 8 at the latest.",
      ],
    ]

    jo = ann.send(Server.helpers.list())[2].id
    tell(ann, repeat, [jo])
    expect who_knows(ann, repeat) == ["Ida", "Jo"]
    confirm(ann, repeat, march(6), [jo])
    expect who_knows(ann, repeat) == ["Jo"] and who_knows(ann, first) == ["Hal"]

    for id in [first, repeat] {
      admin.send(handing_over(admin, id, account_id(admin, "Admin")))
    }

    expect ann.send(Server.reports.all()).map(it => Text(it.details.name)) == ["TikTok"]
  })
}

// The release with saved/0007 wrote these in a scene. Ann owns Instagram, which allows 5 days, and
// was mailed on March 1 to change it by the 5th for Hal. Three names can't be seen: her other
// login's, that of the helper who knows it and leaves on the 3rd, and Bo's.

const mailed_first_journal: [u8] = embed "../test/data_before_corrections/state.0"
const mailed_second_journal: [u8] = embed "../test/data_before_corrections/state.1"
const mailed_journal_end: [u8] = embed "../test/data_before_corrections/state.end"

fn restart_on_mailed_data() {
  wait_until(1, 10h)  // They were written by then.
  restart_on(mailed_first_journal, mailed_second_journal, mailed_journal_end)
}

// Each scene's clients give their calls the same keys, and those files remember some of them.
fn with_key(user: TestClient, key: Str) -> TestClient { user.with_header("idempotency-key", key) }

test "a reminder from before corrections is neither corrected nor sent again" with scenarios {
  play(() => {
    restart_on_mailed_data()
    since = checkpoint()
    add_broadcast(with_key(signed_in("admin"), "broadcast"), march(3))
    wait_until(2, 6h)
    expect since.outgoing_calls("MAIL") == []
    wait_until(2, 8h)
    expect mail_about(:changes, "ann", since) == [
      [
        "Instagram: change it today, or by Fri, Mar 5 at the latest. Don't change it on Wed, Mar 3, when the telethon is on air.",
      ],
    ]
  })
}

test "names that can't be seen still open, and can be kept or renamed" with scenarios, test_tabs {
  play(() => {
    restart_on_mailed_data()
    (admin, ann, bo) = (signed_in("admin"), signed_in("ann"), signed_in("bo"))
    unseen = ann.send(Server.reports.all())[1]
    expect unseen.details.name == "\u{ad}"
    expect unseen.plan.changes.map(it => (it.day, it.latest_day, it.shuts_out.join(" ")))
      == [(march(4), march(6), "\u{2800}")]

    office = admin.open_tab("/helpers")
    office.click(css("tbody tr:last-child button"))
    office.type("Last day", "2027-03-09")
    office.click("Save")
    expect listed(admin, unseen.knowledge.holders[0].id).details.last_day == march(9)

    tab = ann.open_tab("/logins/{unseen.id}")
    tab.click("Edit")
    tab.type("Days to change it after someone leaves", "5")
    tab.click("Save")
    tab.click("Confirm a change")
    tab.click("Confirm")
    edited = ann.send(Server.reports.one(unseen.id))
    expect edited.details == Details { name: "\u{ad}", days_allowed: 5 }
    expect edited.knowledge.changed_on == [march(1)]

    tab.click("Edit")
    tab.type("Name", "\u{ad}\u{ad}")
    tab.click("Save")
    expect is_refused_as_blank(tab, "Name")
    tab.type("Name", "Facebook")
    tab.click("Save")
    expect tab.texts(css("h1")) == ["Facebook"]

    rename_to(with_key(bo, "keep"), "\u{3164}")
    with_key(ann, "hand-over").send(handing_over(ann, unseen.id, account_id(ann, "\u{3164}")))
    rename_to(with_key(bo, "rename"), "Bo")
    expect admin.send(Server.reports.one(unseen.id)).owner == "Bo"
  })
}

// ## No shared password is asked for or stored
// Nothing can tell a password from a name. So these list each way for text to get in and stay, and
// fail when there's another. Before you add to a list, ask whether someone might put a password
// there.

// The label of each field that's drawn. A select's includes what's chosen.
fn fields_in(tab: BrowserTab, part: Str) -> List<Text> {
  labels = tab.texts(css("{part} label"))
  expect tab.count(css("{part} :is(input:not([type=hidden]), select, textarea, [contenteditable])"))
    == labels.size
  labels
}

fn fields_after_clicking(tab: BrowserTab, button: Str) -> List<Text> {
  tab.click(button)
  found = fields_in(tab, "dialog")
  expect tab.count(css("input[type=password]")) == 0
  tab.click("Cancel")
  found
}

test "the only passwords that the screens ask for are the app's own" with scenarios, test_tabs {
  play(() => {
    team = telethon()
    tab = team.ann.open_tab("/logins/{team.id("TikTok")}")
    expect fields_in(tab, "main") == ["Who have you told?"]
    expect fields_after_clicking(tab, "Confirm a change") == ["Changed on", "Max"]
    expect fields_after_clicking(tab, "Hand over") == ["New owner Choose someone"]
    login_fields: List<Text> = [
      "Name",
      "Kind Social account",
      "Days to change it after someone leaves",
    ]
    expect fields_after_clicking(tab, "Edit") == login_fields
    tab.visit("/logins")
    expect fields_after_clicking(tab, "Add a login") == login_fields

    office = team.admin.open_tab("/helpers")
    expect fields_after_clicking(office, each("Add a helper", "Edit Hal"))
      == ["Name", "Job", "Last day"]
    office.visit("/")
    expect fields_in(office, "main") == []
    office.visit("/broadcasts")
    expect fields_in(office, "main")
      == ["What's on", "First day", "Last day, if it runs on", "Time zone"]
    office.visit("/team")
    expect fields_in(office, "main") == ["Their name", "Their email", "Their role owner"]
    office.visit("/days-off")
    expect fields_in(office, "main").join(", ")
      == "Monday, Tuesday, Wednesday, Thursday, Friday, Saturday, Sunday, First day, Last day"
    office.visit("/account")
    expect fields_in(office, "main") == ["Name", "Current password", "New password"]
  })
}

test "there are no other calls" with scenarios {
  play(() => {
    paths =
      scenarios.served_routes().filter_map(((_, path)) => Text(try path.strip_prefix("/_calls/")))
    expect paths.sorted() == known_calls.words().list().map(it => Text(it))
  })
}

const known_calls = """
  account/change_password account/join account/me account/rename account/sign_in
  broadcasts/add broadcasts/remove broadcasts/schedule broadcasts/set_time_zone broadcasts/time_zones
  days_off/add_absence days_off/mine days_off/of_person days_off/remove_absence days_off/set_weekly
  helpers/add helpers/list helpers/remove helpers/update history/of_login live
  logins/add logins/remove logins/repeated logins/update
  owners/also_off owners/hand_over owners/list
  passwords/confirm_change passwords/record_told passwords/stop_waiting
  people/invite people/list people/set_disabled people/set_role people/withdraw
  reports/all reports/one reset/send_link reset/set_password session sign_out
  """

// The names of the fields and cases in a table's saved rows.
fn saved_fields(table: Str) -> List<Text> {
  var names = Set<Text>()
  for row in scenarios.stored_rows(table) {
    parts = row.value.split_text(`":`).list()
    for part in parts[..parts.size - 1] { _ = names.add(part.cut_last('"').1 else panic("quoted")) }
  }

  names.keys().sorted()
}

test "nothing else is saved" with scenarios {
  play(() => {
    team = telethon()
    enter_absence(team.bo, "bo", 1, 1)
    wait(1h)  // for a reminder, and a mail about cover
    confirm(team.bo, team.id("JustGiving"), march(1), [team.id("Max")])
    team.admin.send(Server.people.set_disabled(account_id(team.admin, "bo"), true))
    _ = send_invitation(team.admin, "cy")
    tables = Set.of(scenarios.stored_rows().map(row => row.table)).keys().sorted()
    own_tables = tables.filter(table => not table.starts_with("kit_"))  // The rest are Stet's.
    expect own_tables.map(table => "{table}({saved_fields(table).join(" ")})") == [
      "advised(changes_so_far days)",
      "broadcasts()",
      "cover_mailed()",
      "days_off(absences first id last owner row weekdays)",
      "disabled()",
      "helpers(job last_day name)",
      "history(by changed day event owner row told)",
      "invited()",
      "logins(#0 changed_on days_allowed kind name owner row told waiting)",  // #0 is the version.
      "names()",
      "reminded()",
      "time_zone()",
    ]
  })
}

test "a password that's sent anyway is kept nowhere" with scenarios, test_tabs {
  play(() => {
    (team, since) = (telethon(), checkpoint())
    (secret, login) = ("hunter2-shared", team.id("JustGiving"))

    // As a field that the call doesn't have.
    calls = [
      team.bo.new_call(Server.logins.add(Details { name: "Facebook" })),
      team.bo.new_call(confirming(team.bo, login, march(1), [team.id("Gus")])),
      team.bo.new_call(Server.passwords.record_told(login, [team.id("Hal")])),
    ]
    for call in calls {
      fields = call.body.strip_prefix("\{") else panic("a call's body is an object")
      reply = Call { ..call, body: `{"password":"` + secret + `",` + fields }.send()
      expect reply.status() == 400 and reply.contains("password: isn't a known field")
    }

    // In place of a helper.
    expect tell(team.bo, login, [secret]) fails e and e.kind is :invalid
    expect confirm(team.bo, login, march(1), [secret]) fails e and e.kind is :invalid
    team.bo.send(Server.passwords.stop_waiting(login, secret))

    // In place of their own.
    expect anonymous().send(Server.account.sign_in("bo@example.com", secret)) fails _
    team.bo.send(Server.account.change_password("a-password", secret))

    wait(2h)  // for the morning's reminder
    expect since.places_reached(secret) == [] and scenarios.count_files_containing(secret) == 0
    expect since.places_reached("JustGiving") == [:mail("bo@example.com")]
    expect scenarios.count_files_containing("JustGiving") > 0
  })
}

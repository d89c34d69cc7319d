// No shared password is asked for or stored. Nothing can tell a password from a name, so these
// tests list each way for text to get in and stay, and fail when there's another. Before you add to
// a list, ask whether someone might put a password there.
import test_tabs { BrowserTab, css }
import server/scenarios { Call, anonymous, checkpoint, wait }
import ./account
import ./dates { march }
import ./days_off { enter_absence }
import ./logins { Details }
import ./main { play }
import ./owners { account_id }
import ./passwords { confirm, confirming, tell }
import ./people { send_invitation }
import ./telethons { telethon }

// The label of each field that's drawn. A select's includes what's chosen.
fn fields_in(tab: BrowserTab, part: Str) -> List<Text> {
  labels = tab.texts(css("{part} label"))
  expect tab.count(css("{part} :is(input:not([type=hidden]), select, textarea, [contenteditable])"))
    == labels.size
  labels
}

fn fields_after_clicking(tab: BrowserTab, button: Str) -> List<Text> {
  tab.click(button)
  found = fields_in(tab, "dialog")
  expect tab.count(css("input[type=password]")) == 0
  tab.click("Cancel")
  found
}

test "the only passwords that the screens ask for are the app's own" with scenarios, test_tabs {
  play(() => {
    team = telethon()
    tab = team.ann.open_tab("/logins/{team.id("TikTok")}")
    expect fields_in(tab, "main") == ["Who have you told?"]
    expect fields_after_clicking(tab, "Confirm a change") == ["Changed on", "Max"]
    expect fields_after_clicking(tab, "Hand over") == ["New owner Choose someone"]
    login_fields: List<Text> = [
      "Name",
      "Kind Social account",
      "Days to change it after someone leaves",
    ]
    expect fields_after_clicking(tab, "Edit") == login_fields
    tab.visit("/logins")
    expect fields_after_clicking(tab, "Add a login") == login_fields

    office = team.admin.open_tab("/helpers")
    expect fields_after_clicking(office, each("Add a helper", "Edit Hal"))
      == ["Name", "Job", "Last day"]
    office.visit("/")
    expect fields_in(office, "main") == []
    office.visit("/broadcasts")
    expect fields_in(office, "main")
      == ["What's on", "First day", "Last day, if it runs on", "Time zone"]
    office.visit("/team")
    expect fields_in(office, "main") == ["Their name", "Their email", "Their role owner"]
    office.visit("/days-off")
    expect fields_in(office, "main").join(", ")
      == "Monday, Tuesday, Wednesday, Thursday, Friday, Saturday, Sunday, First day, Last day"
    office.visit("/account")
    expect fields_in(office, "main") == ["Name", "Current password", "New password"]
  })
}

test "there are no other calls" with scenarios {
  play(() => {
    paths =
      scenarios.served_routes().filter_map(((_, path)) => Text(try path.strip_prefix("/_calls/")))
    expect paths.sorted() == known_calls.words().list().map(it => Text(it))
  })
}

const known_calls = """
  account/change_password account/join account/me account/rename account/sign_in
  broadcasts/add broadcasts/remove broadcasts/schedule broadcasts/set_time_zone broadcasts/time_zones
  days_off/add_absence days_off/mine days_off/of_person days_off/remove_absence days_off/set_weekly
  helpers/add helpers/list helpers/remove helpers/update history/of_login live
  logins/add logins/remove logins/repeated logins/update
  owners/also_off owners/hand_over owners/list
  passwords/confirm_change passwords/record_told passwords/stop_waiting
  people/invite people/list people/set_disabled people/set_role people/withdraw
  reports/all reports/one reset/send_link reset/set_password session sign_out
  """

// The names of the fields and cases in a table's saved rows.
fn saved_fields(table: Str) -> List<Text> {
  var names = Set<Text>()
  for row in scenarios.stored_rows(table) {
    parts = row.value.split_text(`":`).list()
    for part in parts[..parts.size - 1] { _ = names.add(part.cut_last('"').1 else panic("quoted")) }
  }

  names.keys().sorted()
}

test "nothing else is saved" with scenarios {
  play(() => {
    team = telethon()
    enter_absence(team.bo, "bo", 1, 1)
    wait(1h)  // for a reminder, and a mail about cover
    confirm(team.bo, team.id("JustGiving"), march(1), [team.id("Max")])
    team.admin.send(Server.people.set_disabled(account_id(team.admin, "bo"), true))
    _ = send_invitation(team.admin, "cy")
    tables = Set.of(scenarios.stored_rows().map(row => row.table)).keys().sorted()
    own_tables = tables.filter(table => not table.starts_with("kit_"))  // The rest are Stet's.
    expect own_tables.map(table => "{table}({saved_fields(table).join(" ")})") == [
      "advised(changes_so_far days)",
      "broadcasts()",
      "cover_mailed()",
      "days_off(absences first id last owner row weekdays)",
      "disabled()",
      "helpers(job last_day name)",
      "history(by changed day event owner row told)",
      "invited()",
      "logins(#0 changed_on days_allowed kind name owner row told waiting)",  // #0 is the version.
      "names()",
      "reminded()",
      "time_zone()",
    ]
  })
}

test "a password that's sent anyway is kept nowhere" with scenarios, test_tabs {
  play(() => {
    (team, since) = (telethon(), checkpoint())
    (secret, login) = ("hunter2-shared", team.id("JustGiving"))

    // As a field that the call doesn't have.
    calls = [
      team.bo.new_call(Server.logins.add(Details { name: "Facebook" })),
      team.bo.new_call(confirming(team.bo, login, march(1), [team.id("Gus")])),
      team.bo.new_call(Server.passwords.record_told(login, [team.id("Hal")])),
    ]
    for call in calls {
      fields = call.body.strip_prefix("\{") else panic("a call's body is an object")
      reply = Call { ..call, body: `{"password":"` + secret + `",` + fields }.send()
      expect reply.status() == 400 and reply.contains("password: isn't a known field")
    }

    // In place of a helper.
    expect tell(team.bo, login, [secret]) fails e and e.kind is :invalid
    expect confirm(team.bo, login, march(1), [secret]) fails e and e.kind is :invalid
    team.bo.send(Server.passwords.stop_waiting(login, secret))

    // In place of their own.
    expect anonymous().send(Server.account.sign_in("bo@example.com", secret)) fails _
    team.bo.send(Server.account.change_password("a-password", secret))

    wait(2h)  // for the morning's reminder
    expect since.places_reached(secret) == [] and scenarios.count_files_containing(secret) == 0
    expect since.places_reached("JustGiving") == [:mail("bo@example.com")]
    expect scenarios.count_files_containing("JustGiving") > 0
  })
}

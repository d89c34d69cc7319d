import tasks
import test_tabs { BrowserTab, css }
import server/scenarios { TestClient, anonymous }
import ./account { rename_to, signed_in }
import ./main { play }
import ./owners { account_id, handing_over }
import ./people { invited, new_owner }
import ./reports

// Returns the new login's id.
pub fn add_login(owner: TestClient, name: Name, days_allowed: DaysAllowed = 3) -> Text {
  owner.send(Server.logins.add(Details { name, days_allowed }))
}

pub fn remove_login(user: TestClient, id: Str) {
  user.send(Server.logins.remove(id, Seen.of(user.send(Server.reports.one(id)).details)))
}

pub fn rename_login(owner: TestClient, id: Str, name: Name) {
  seen = owner.send(Server.reports.one(id)).details
  _ = owner.send(Server.logins.update(id, Edit.of(seen, Details { ..seen, name })))
}

pub fn set_days_allowed(owner: TestClient, id: Str, days_allowed: DaysAllowed) {
  seen = owner.send(Server.reports.one(id)).details
  _ = owner.send(Server.logins.update(id, Edit.of(seen, Details { ..seen, days_allowed })))
}

test "an owner adds a login, edits it and removes it" with scenarios, test_tabs {
  play(() => {
    tab = new_owner("ann").open_tab("/logins")
    tab.click("Add a login")
    tab.type("Name", "JustGiving")
    tab.type("Kind", "donations")
    tab.type("Days to change it after someone leaves", "0")
    tab.click("Add")
    expect tab.is_visible("Choose from 1 to 365 days.")
    tab.type("Days to change it after someone leaves", "1")
    tab.click("Add")
    expect tab.texts(css("hgroup p"))
      == ["Donation page · Owned by ann · Must change within 1 day of a departure"]

    tab.click("Edit")
    tab.type("Days to change it after someone leaves", "7")
    tab.click("Save")
    expect tab.has_text(css("hgroup"), "within 7 days")

    tab.click("Edit")
    tab.click("Remove login")
    tab.click("Remove")
    expect tab.address() == "/logins" and tab.is_visible("Add the first login that you look after.")
  })
}

test "an owner sees their own logins, and a coordinator sees them all" with scenarios, test_tabs {
  play(() => {
    (ann, bo) = (new_owner("ann"), new_owner("bo"))
    (tiktok, _) = (add_login(ann, "TikTok"), add_login(bo, "Instagram"))
    names = css("tbody td:first-child")
    expect bo.open_tab("/logins").texts(names) == ["Instagram"]
    expect signed_in("admin").open_tab("/logins").texts(names) == ["Instagram", "TikTok"]
    expect bo.send(Server.reports.one(tiktok)) fails e and e.kind is :not_found
    expect anonymous().send(Server.reports.one(tiktok)) fails e and e.kind is :signed_out
  })
}

test "even a coordinator can't edit or remove someone else's login" with scenarios, test_tabs {
  play(() => {
    (tiktok, admin) = (add_login(new_owner("ann"), "TikTok"), signed_in("admin"))
    expect not admin.open_tab("/logins/{tiktok}").is_visible("Edit")

    change = Edit.of(Details { name: "TikTok" }, Details { name: "TikTok", days_allowed: 99 })
    expect admin.send(Server.logins.update(tiktok, change)) fails e
      and e.message == "Only this login's owner can do that."
    expect remove_login(admin, tiktok) fails e and e.kind is :forbidden
  })
}

// ## Repeated names

const days_field = "Days to change it after someone leaves"

// Returns Ann, and the ids of her Instagram and TikTok.
fn ann_and_her_logins() -> (TestClient, Text, Text) {
  ann = new_owner("ann")
  rename_to(ann, "Ann")
  (copy ann, add_login(ann, "Instagram"), add_login(ann, "TikTok"))
}

fn names_seen_by(user: TestClient) -> List<Text> {
  user.send(Server.reports.all()).map(report => Text(report.details.name))
}

// The first cell of each row in their Logins table.
pub fn listed_for(user: TestClient) -> List<Text> {
  tab = user.open_tab("/logins")
  cells = tab.texts(css("tbody td:first-child"))
  tab.close()
  cells
}

// Whether the name field is marked as refused, with this reason under it.
fn is_name_refused(tab: BrowserTab, reason: Str) -> Bool {
  tab.attribute("Name", "aria-invalid") == "true"
    and tab.has_text(css("dialog div:has(> label > [aria-invalid=true])"), reason)
}

test "a login can't be added with another's name, whatever its kind" with scenarios, test_tabs {
  play(() => {
    (ann, _, _) = ann_and_her_logins()
    tab = ann.open_tab("/logins")
    tab.click("Add a login")
    tab.type("Kind", "donations")
    tab.type(days_field, "9")
    for name in ["instagram", " INSTAGRAM ", "Insta\u{ad}gram", "Instagram"] {
      tab.type("Name", name)
      tab.click("Add")
      expect is_name_refused(tab, "There's already a login called Instagram, which Ann owns.")
      expect ["Name", "Kind", days_field].map(it => tab.value(it)) == [name, "donations", "9"]
      expect names_seen_by(ann) == ["Instagram", "TikTok"]
    }

    tab.type("Name", "Instagram Kids")
    tab.click("Add")
    _ = add_login(ann, "Instagrám")
    expect names_seen_by(ann) == ["Instagram", "Instagram Kids", "Instagrám", "TikTok"]
    expect add_login(ann, "instagram\u{a0} kids") fails e
      and e.message == "There's already a login called Instagram Kids, which Ann owns."
  })
}

test "a refused rename saves nothing of its edit" with scenarios, test_tabs {
  play(() => {
    (ann, _, tiktok) = ann_and_her_logins()
    entries = ann.send(Server.history.of_login(tiktok))
    tab = ann.open_tab("/logins/{tiktok}")
    tab.click("Edit")
    tab.type("Name", "Instagram")
    tab.type(days_field, "7")
    tab.click("Save")
    expect is_name_refused(tab, "There's already a login called Instagram, which Ann owns.")
    expect (tab.value("Name"), tab.value(days_field)) == ("Instagram", "7")
    expect ann.send(Server.reports.one(tiktok)).details
      == Details { name: "TikTok", days_allowed: 3 }
    expect ann.send(Server.history.of_login(tiktok)) == entries
  })
}

test "an owner can respell a login, and it isn't marked" with scenarios, test_tabs {
  play(() => {
    (ann, _, tiktok) = ann_and_her_logins()
    rename_login(ann, tiktok, "Tiktok")
    expect listed_for(ann) == ["Instagram", "Tiktok"]
  })
}

test "a coordinator is told whom to ask, and can have the name once it's given up" with scenarios {
  play(() => {
    ((ann, _, tiktok), (cy, _)) = (ann_and_her_logins(), invited("cy", :coordinator))
    refusal = "There's already a login called TikTok, which Ann owns."
    expect add_login(cy, "TikTok") fails e and e.message == refusal
    expect rename_login(cy, add_login(cy, "YouTube"), "tiktok") fails e and e.message == refusal
    rename_login(ann, tiktok, "TikTok Live")
    _ = add_login(cy, "TikTok")
    expect names_seen_by(cy) == ["Instagram", "TikTok", "TikTok Live", "YouTube"]
  })
}

test "a removed login's name is free" with scenarios {
  play(() => {
    (ann, _, tiktok) = ann_and_her_logins()
    remove_login(ann, tiktok)
    _ = add_login(ann, "TikTok")
    expect names_seen_by(ann) == ["Instagram", "TikTok"]
  })
}

test "of two tabs that want one name at once, only one gets it" with scenarios {
  play(() => {
    (ann, _, tiktok) = ann_and_her_logins()
    (facebook, is_renaming) = (Details { name: "Facebook" }, each(false, true))
    simulate(only: [], () => {
      replies = tasks.map_index(2, i => if i == 1 and is_renaming {
        ann.post_call(Server.logins.update(tiktok, Edit.of(Details { name: "TikTok" }, facebook)))
      } else {
        ann.post_call(Server.logins.add(facebook))
      })

      expect replies.map(reply => reply.status()).sorted() == [200, 400]
      expect replies.any(it => it.contains("already a login called Facebook, which Ann owns."))
      expect names_seen_by(ann).count(name => name == "Facebook") == 1
    })
  })
}

test "a login isn't refused as a repeat of itself when its reply is lost"
    with scenarios, test_tabs {
  play(() => {
    ann = new_owner("ann")
    tab = ann.open_tab("/logins")
    tab.click("Add a login")
    tab.type("Name", "Facebook")
    tab.set_network(:lost_reply(1))
    tab.click("Add")
    scenarios.wait(1m)
    expect tab.texts(css("h1")) == ["Facebook"] and names_seen_by(ann) == ["Facebook"]
  })
}

test "an owner isn't refused because of a login that they may not see" with scenarios {
  play(() => {
    (_, bo) = (ann_and_her_logins(), new_owner("bo"))
    _ = add_login(bo, "instagram")
    rename_login(bo, add_login(bo, "YouTube"), "TikTok")
    expect names_seen_by(bo) == ["instagram", "TikTok"]
    expect add_login(bo, "Instagram") fails e
      and e.message == "There's already a login called instagram, which bo owns."
  })
}

test "a repeat is marked for whoever sees both logins, and can be handed over"
    with scenarios, test_tabs {
  play(() => {
    ((ann, _, _), bo, admin) = (ann_and_her_logins(), new_owner("bo"), signed_in("admin"))
    repeat = add_login(bo, "Insta\u{ad}gram")
    marked: List<Text> = ["Instagram Repeated name", "Insta\u{ad}gram Repeated name", "TikTok"]
    expect listed_for(admin).sorted() == marked
    expect listed_for(ann) == ["Instagram", "TikTok"] and listed_for(bo) == ["Insta\u{ad}gram"]

    bo.send(handing_over(bo, repeat, account_id(bo, "Ann")))
    expect listed_for(ann).sorted() == marked
    remove_login(ann, repeat)
    expect listed_for(ann) == ["Instagram", "TikTok"]
  })
}

test "a repeat with spaces around it keeps them while it's edited" with scenarios, test_tabs {
  play(() => {
    ((ann, _, _), bo) = (ann_and_her_logins(), new_owner("bo"))
    repeat = add_login(bo, " Instagram ")
    bo.send(handing_over(bo, repeat, account_id(bo, "Ann")))
    tab = ann.open_tab("/logins/{repeat}")
    tab.click("Edit")
    tab.type("Kind", "other")
    tab.click("Save")
    expect ann.send(Server.reports.one(repeat)).details
      == Details { name: " Instagram ", kind: :other }
    expect rename_login(ann, repeat, "Instagram") fails e and e.kind is :invalid
  })
}

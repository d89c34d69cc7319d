import test_tabs { css }
import server/scenarios { TestClient, anonymous }
import ./account { joined, signed_in }
import ./main { play }
import ./reports

// Returns the new login's id.
pub fn add_login(owner: TestClient, name: Name, days_allowed: DaysAllowed = 3) -> Text {
  owner.send(Server.logins.add(Details { name, days_allowed }))
}

pub fn remove_login(user: TestClient, id: Str) {
  user.send(Server.logins.remove(id, Seen.of(user.send(Server.reports.one(id)).details)))
}

test "an owner adds a login, edits it and removes it" with scenarios, test_tabs {
  play(() => {
    tab = joined("ann").open_tab("/logins")
    tab.click("Add a login")
    tab.type("Name", "JustGiving")
    tab.type("Kind", "donations")
    tab.type("Days to change it after someone leaves", "0")
    tab.click("Add")
    expect tab.is_visible("Choose from 1 to 365 days.")
    tab.type("Days to change it after someone leaves", "1")
    tab.click("Add")
    expect tab.texts(css("hgroup p"))
      == ["Donation page · Owned by ann · Must change within 1 day of a departure"]

    tab.click("Edit")
    tab.type("Days to change it after someone leaves", "7")
    tab.click("Save")
    expect tab.has_text(css("hgroup"), "within 7 days")

    tab.click("Edit")
    tab.click("Remove login")
    tab.click("Remove")
    expect tab.address() == "/logins" and tab.is_visible("Add the first login that you look after.")
  })
}

test "an owner sees their own logins, and a coordinator sees them all" with scenarios, test_tabs {
  play(() => {
    (ann, bo) = (joined("ann"), joined("bo"))
    (tiktok, _) = (add_login(ann, "TikTok"), add_login(bo, "Instagram"))
    names = css("tbody td:first-child")
    expect bo.open_tab("/logins").texts(names) == ["Instagram"]
    expect signed_in("admin").open_tab("/logins").texts(names) == ["Instagram", "TikTok"]
    expect bo.send(Server.reports.one(tiktok)) fails e and e.kind is :not_found
    expect anonymous().send(Server.reports.one(tiktok)) fails e and e.kind is :signed_out
  })
}

test "even a coordinator can't edit or remove someone else's login" with scenarios, test_tabs {
  play(() => {
    (tiktok, admin) = (add_login(joined("ann"), "TikTok"), signed_in("admin"))
    expect not admin.open_tab("/logins/{tiktok}").is_visible("Edit")

    change = Edit.of(Details { name: "TikTok" }, Details { name: "TikTok", days_allowed: 99 })
    expect admin.send(Server.logins.update(tiktok, change)) fails e
      and e.message == "Only this login's owner can do that."
    expect remove_login(admin, tiktok) fails e and e.kind is :forbidden
  })
}

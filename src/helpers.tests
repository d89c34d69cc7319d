import test_tabs { css }
import time
import server/scenarios { TestClient, anonymous }
import ./account { joined, signed_in }
import ./main { play }

// Scenes start on March 1. A day past the month's end, or before its start, is counted on from it.
pub fn march(day: Int) -> Day {
  time.Date.of(2027, 3, 1)?.plus_days(day - 1) else panic("that's in this century")
}

// Returns the new helper's id.
pub fn add_helper(coordinator: TestClient, name: Name, last_day: Day?) -> Text {
  coordinator.send(Server.helpers.add(Details { name, last_day }))
}

test "a coordinator adds helpers, and the first to leave is listed first"
    with scenarios, test_tabs {
  play(() => {
    admin = signed_in("admin")
    tab = admin.open_tab("/")
    expect tab.is_visible("No helpers have been added yet.")
    _ = (add_helper(admin, "Abe", none), add_helper(admin, "Bea", march(20)))

    tab.click("Add a helper")
    tab.type("Name", "Cal")
    tab.type("Job", "Phones")
    tab.type("Last day", "2207-03-09")
    tab.click("Add")
    expect tab.is_visible("Enter a date in this century.")
    tab.type("Last day", "2027-03-09")
    tab.click("Add")
    expect tab.texts(css("tbody td:first-child")) == ["Cal", "Bea", "Abe"]
    expect tab.texts(css("tbody tr:first-child td")) == ["Cal", "Phones", "Mar 9, 2027"]
  })
}

test "an owner can add a helper, but not a leaving date" with scenarios, test_tabs {
  play(() => {
    ann = joined("ann")
    tab = ann.open_tab("/")
    tab.click("Add a helper")
    expect not tab.is_visible(css("input[type=date]"))
    tab.type("Name", "Hal")
    tab.click("Add")
    expect tab.texts(css("tbody td:first-child")) == ["Hal"]
    expect add_helper(ann, "Ida", march(9)) fails e
      and e.message == "Only a coordinator can set a leaving date."
    expect anonymous().send(Server.helpers.list()) fails e and e.kind is :signed_out
  })
}

test "two helpers can't have the same name" with scenarios {
  play(() => {
    admin = signed_in("admin")
    _ = add_helper(admin, "Zoë", none)
    expect add_helper(admin, " ZOË ", none) fails e and e.message.contains("has that name")
  })
}

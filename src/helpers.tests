import test_tabs { css }
import server/scenarios { TestClient, anonymous }
import ./account { signed_in }
import ./dates { march }
import ./main { play }
import ./people { new_owner }

// Returns the new helper's id.
pub fn add_helper(coordinator: TestClient, name: Name, last_day: Day?) -> Text {
  coordinator.send(Server.helpers.add(Details { name, last_day }))
}

test "a coordinator adds helpers, and the first to leave is listed first"
    with scenarios, test_tabs {
  play(() => {
    admin = signed_in("admin")
    tab = admin.open_tab("/helpers")
    expect tab.is_visible("No helpers have been added yet.")
    _ = (add_helper(admin, "Abe", none), add_helper(admin, "Bea", march(20)))

    tab.click("Add a helper")
    tab.type("Name", "Cal")
    tab.type("Job", "Phones")
    tab.type("Last day", "2207-03-09")
    tab.click("Add")
    expect tab.is_visible("Enter a date in this century.")
    tab.type("Last day", "2027-03-09")
    tab.click("Add")
    expect tab.texts(css("tbody td:first-child")) == ["Cal", "Bea", "Abe"]
    expect tab.texts(css("tbody tr:first-child td"))
      == ["Cal", "Phones", "Tue, Mar 9", "Helping", "", "", ""]
  })
}

test "an owner can add a helper, but not a leaving date" with scenarios, test_tabs {
  play(() => {
    ann = new_owner("ann")
    tab = ann.open_tab("/helpers")
    tab.click("Add a helper")
    expect not tab.is_visible(css("input[type=date]"))
    tab.type("Name", "Hal")
    tab.click("Add")
    expect tab.texts(css("tbody td:first-child")) == ["Hal"]
    expect add_helper(ann, "Ida", march(9)) fails e
      and e.message == "Only a coordinator can set a leaving date."
    expect anonymous().send(Server.helpers.list()) fails e and e.kind is :signed_out
  })
}

test "two helpers can't have the same name" with scenarios {
  play(() => {
    admin = signed_in("admin")
    _ = add_helper(admin, "Zoë", none)
    expect add_helper(admin, " ZOË ", none) fails e and e.message.contains("has that name")
  })
}

test "a helper's name can't be another's with different spacing" with scenarios {
  play(() => {
    admin = signed_in("admin")
    (_, hal) = (add_helper(admin, "Ann Lee", none), add_helper(admin, "Hal", none))
    lookalikes: List<Name> = ["Ann  Lee", "Ann\tLee", "Ann\u{a0}Lee", "Ann L\u{200b}ee"]
    for name in lookalikes {
      expect add_helper(admin, name, none) fails e and e.message.contains("has that name")
      expect rename_helper(admin, hal, name) fails e and e.message.contains("has that name")
    }

    _ = (add_helper(admin, "Annlee", none), add_helper(admin, "Admin", none))
    rename_helper(admin, hal, "HAL")
  })
}

pub fn rename_helper(coordinator: TestClient, id: Str, name: Name) {
  seen = listed(coordinator, id).details
  _ = coordinator.send(Server.helpers.update(id, Edit.of(seen, Details { ..seen, name })))
}

pub fn set_last_day(coordinator: TestClient, id: Str, last_day: Day?) {
  seen = listed(coordinator, id).details
  _ = coordinator.send(Server.helpers.update(id, Edit.of(seen, Details { ..seen, last_day })))
}

pub fn remove_helper(coordinator: TestClient, id: Str) {
  coordinator.send(Server.helpers.remove(Seen.of(listed(coordinator, id))))
}

pub fn listed(user: TestClient, id: Str) -> ListedHelper {
  everyone = user.send(Server.helpers.list())
  copy (everyone.first_where(helper => helper.id == id) else panic("not listed"))
}

test "a coordinator moves a leaving date, and removes a helper" with scenarios, test_tabs {
  play(() => {
    admin = signed_in("admin")
    _ = add_helper(admin, "Hal", march(5))
    tab = admin.open_tab("/helpers")
    tab.click("Edit Hal")
    tab.type("Last day", "2028-03-09")
    tab.click("Save")
    expect tab.texts(css("tbody td:nth-child(3)")) == ["Thu, Mar 9, 2028"]

    tab.click("Edit Hal")
    tab.click("Remove helper")
    tab.click("Remove")
    expect tab.is_visible("No helpers have been added yet.") and not tab.is_visible("Save")
  })
}

test "an owner can't edit or remove a helper" with scenarios, test_tabs {
  play(() => {
    (ann, hal) = (new_owner("ann"), add_helper(signed_in("admin"), "Hal", march(5)))
    expect not ann.open_tab("/helpers").is_visible("Edit Hal")
    expect set_last_day(ann, hal, none) fails e and e.kind is :forbidden
    expect ann.send(Server.helpers.remove(Seen.of(listed(ann, hal)))) fails e
      and e.kind is :forbidden
  })
}

test "one coordinator's date doesn't silently replace another's" with scenarios, test_tabs {
  play(() => {
    admin = signed_in("admin")
    hal = add_helper(admin, "Hal", march(5))
    tab = admin.open_tab("/helpers")
    tab.click("Edit Hal")
    tab.type("Last day", "2027-03-20")
    set_last_day(admin, hal, march(2))
    tab.click("Save")
    expect tab.has_text(css("dialog"), "while you were editing")
    expect listed(admin, hal).details.last_day == march(2)
  })
}

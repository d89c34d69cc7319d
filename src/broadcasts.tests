import test_tabs { css, role }
import server/scenarios { TestClient, wait }
import ./account { signed_in }
import ./dates { march }
import ./main { play }
import ./people { new_owner }

pub fn add_broadcast(coordinator: TestClient, first: Day, last: Day? = none) {
  coordinator.send(Server.broadcasts.add("Live show", first, last))
}

pub fn remove_broadcast(coordinator: TestClient, day: Day) {
  coordinator.send(Server.broadcasts.remove(Seen.of(Broadcast { day, title: "Live show" })))
}

// These are far enough apart to move today by one day or two, and have no summer time.
pub table Place | zone: Str            | hours_ahead: Int {
  utc           | "UTC"                | 0
  east          | "Pacific/Kiritimati" | 14
  west          | "Pacific/Pago_Pago"  | -11
}

pub fn set_zone(coordinator: TestClient, name: Str) {
  seen = coordinator.send(Server.broadcasts.schedule()).time_zone
  _ = coordinator.send(Server.broadcasts.set_time_zone(Edit.of(some(seen), some(Text(name)))))
}

test "a coordinator adds a run of broadcast days, and removes one" with scenarios, test_tabs {
  play(() => {
    admin = signed_in("admin")
    tab = admin.open_tab("/broadcasts")
    expect tab.is_visible("No broadcasts are coming up.")
    add_broadcast(admin, march(6))

    tab.type("What's on", "Big weekend")
    tab.type("First day", "2027-03-05")
    tab.type("Last day, if it runs on", "2027-03-07")
    tab.click("Add")
    expect tab.texts(css(".broadcasts small")) == ["Big weekend", "Live show", "Big weekend"]

    tab.click("Remove Sat, Mar 6")
    tab.click("Allow changes")
    days = admin.send(Server.broadcasts.schedule()).broadcasts.map(broadcast => broadcast.day)
    expect days == [march(5), march(7)]
  })
}

test "mistaken broadcast days are refused, with the reason" with scenarios {
  play(() => {
    admin = signed_in("admin")
    expect add_broadcast(admin, march(0)) fails e and e.message == "That day has already passed."
    expect add_broadcast(admin, march(9), march(8)) fails e
      and e.message.contains("can't be before")
    expect add_broadcast(admin, march(1), march(32)) fails e and e.message.contains("up to 31 days")
    add_broadcast(admin, march(1), march(31))
    expect add_broadcast(admin, march(3)) fails e and e.message == "That's already on the list."
    expect set_zone(admin, "Mars/Olympus") fails e and e.message.contains("from the list")
  })
}

test "an owner sees the broadcast days, but can't change them" with scenarios, test_tabs {
  play(() => {
    add_broadcast(signed_in("admin"), march(1))
    ann = new_owner("ann")
    tab = ann.open_tab("/broadcasts")
    expect tab.is_visible("On air today")
    expect not tab.is_visible("Add") and not tab.is_visible("Remove Mon, Mar 1")

    expect remove_broadcast(ann, march(1)) fails e and e.kind is :forbidden
    expect add_broadcast(ann, march(2)) fails e and e.kind is :forbidden
    expect set_zone(ann, "Asia/Tokyo") fails e and e.kind is :forbidden
  })
}

test "the day turns at midnight in the telethon's time zone" with scenarios, test_tabs {
  play(() => {
    admin = signed_in("admin")
    tab = admin.open_tab("/broadcasts")
    tab.type("Time zone", "auck")
    tab.click(role(:option, "Pacific/Auckland"))
    tab.click("Set time zone")
    tab.close()

    // It's just after 22:00 there.
    wait(119m)
    expect admin.send(Server.broadcasts.schedule()).today == march(1)
    wait(1m)
    expect admin.send(Server.broadcasts.schedule()).today == march(2)
  })
}

test "broadcasts that are over are listed apart" with scenarios, test_tabs {
  play(() => {
    admin = signed_in("admin")
    add_broadcast(admin, march(1), march(4))
    wait(24h)
    tab = admin.open_tab("/broadcasts")
    tab.click("Earlier broadcasts")
    expect tab.count(css("section > .broadcasts li")) == 3
    expect tab.count(css("details li")) == 1 and tab.has_text(css("details li"), "Mon, Mar 1")
  })
}

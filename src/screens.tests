// What has to hold on every screen: its links work, and its text fits.
import test_tabs { BoundingBox, css, role }
import server/scenarios { TestClient, wait }
import ./account { rename_to, signed_in }
import ./broadcasts
import ./dates { march }
import ./days_off { set_weekly_off }
import ./helpers { add_helper }
import ./logins { add_login }
import ./main { play }
import ./owners { account_id, handing_over }
import ./passwords { confirm, tell }
import ./people { new_owner }
import ./state { Name }
import ./telethons { telethon }

// ## Links

test "the Calendar link opens the calendar from every screen" with scenarios, test_tabs {
  play(() => {
    team = telethon()
    tab = team.admin.open_tab("/")
    tab.resize(each(375, 1280), 800)
    for address in screens(team.id("Instagram"))[1..] {
      tab.visit(address)
      tab.click(role(:link, "Calendar"))
      expect tab.address() == "/" and tab.texts(css("h1")) == ["Password changes"]
    }

    tab.click(role(:link, "Logins"))
    tab.focus("Changeover")
    tab.press("tab")
    expect tab.is_focused(role(:link, "Calendar"))
    tab.press("enter")
    expect tab.address() == "/"
  })
}

// A link whose address can't be built is drawn without one, and nothing says so.
test "every link has an address, and each in the bar opens its own screen by mouse or keyboard"
    with scenarios, test_tabs {
  set_time_limit(2m)
  play(() => {
    team = telethon()
    (tab, addresses) = (team.admin.open_tab("/"), screens(team.id("Instagram")))
    is_by_keyboard = each(false, true)
    for start in addresses {
      tab.visit(start)
      expect tab.texts(css("a:not([href])")) == []
      for at in 0..tab.count(css("header nav a")) {
        tab.visit(start)
        link = css("header nav a:nth-child({at + 1})")
        if is_by_keyboard {
          tab.focus("Changeover")
          for _ in 0..=at { tab.press("tab") }
          tab.press("enter")
        } else {
          tab.click(link)
        }

        expect tab.address() == addresses[at]
          and tab.texts(css("header nav [aria-current]")) == tab.texts(link)
      }
    }
  })
}

// The bar's come first, in its order.
fn screens(login_id: Str) -> List<Text> {
  [
    "/",
    "/logins",
    "/helpers",
    "/broadcasts",
    "/days-off",
    "/team",
    "/account",
    "/logins/{login_id}",
  ]
}

// ## Fitting

// Ann is off on Tuesdays, and owns this login, which allows a day. Hal knows it.
fn ann_with_login(name: Str, hals_last_day: Int) -> TestClient {
  ann = new_owner("ann")
  set_weekly_off(ann, "ann", [2])
  login = add_login(ann, Name.of(name) else panic("a name"), 1)
  tell(ann, login, [add_helper(signed_in("admin"), "Hal", march(hals_last_day))])
  ann
}

test "a line under \"Who could still get in\" stays in its column" with scenarios, test_tabs {
  play(() => {
    name = each(Text("JustGiving donation page"), "m".repeat(100))
    ann = ann_with_login(name, 1)
    wait(24h)
    tab = ann.open_tab("/")
    expect tab.texts(css(".still-in a")) == ["{name}: change today (needs cover)"]
    for width in [375, 1024, 1280] {
      tab.resize(width, 800)
      (column, line) = (tab.bounding_box(css(".still-in")), tab.bounding_box(css(".still-in a")))
      expect column.x <= line.x and line.x + line.width <= column.x + column.width
      expect not tab.overflows_horizontally(css("html, .still-in, .still-in a"))
    }
  })
}

// Every name is this word, told apart by its first letter, and each kind of notice is showing.
fn telethon_with_names_like(word: Str) -> (TestClient, Text) {
  (admin, ann) = (signed_in("admin"), new_owner("ann"))
  names = ["A", "B", "H", "I", "J", "L", "S"].map(
    letter => Name.of("{letter}{word[1..]}") else panic("a name")
  )
  [ann_name, bo_name, hal, ida, jo, login_name, show] = names else panic("there are seven")
  rename_to(ann, ann_name)
  set_weekly_off(ann, ann_name, [1, 2, 3, 4, 5, 6, 7])
  login = add_login(ann, login_name, 1)
  ids = [(hal, -5), (ida, 3), (jo, 9)].map(((name, day)) => add_helper(admin, name, march(day)))
  tell(ann, login, ids)
  confirm(ann, login, march(1), ids[..2])
  admin.send(Server.broadcasts.add(show, march(1), none))

  admin.send(Server.people.invite(bo_name, "bo@example.com", :owner))
  ann.send(handing_over(ann, add_login(ann, show), account_id(ann, bo_name)))
  (admin, login)
}

test "however long the names are, no screen scrolls sideways" with scenarios, test_tabs {
  set_time_limit(2m)
  play(() => {
    (admin, login) =
      telethon_with_names_like(each("W".repeat(100), "JustGiving donation page ".repeat(4)))
    tab = admin.open_tab("/")
    var too_wide = List<Text>()
    for address in screens(login) {
      tab.visit(address)
      for width in [375, 769, 1024, 1280] {
        tab.resize(width, 800)
        if tab.overflows_horizontally(css("html, .badge, .alert, .list > li")) {
          too_wide.push("{address} at {width}")
        }
      }
    }

    expect too_wide == []
  })
}

test "\"Needs cover\" stands clear of the date in the Logins and Helpers tables"
    with scenarios, test_tabs {
  play(() => {
    // A login with this name gives the width of the date, however that is marked up.
    tab = ann_with_login("Tue, Mar 9", 8).open_tab("/logins")
    tab.resize(1280, 800)
    width = tab.bounding_box(css(".row-link")).width
    for (address, heading) in [("/logins", "Next change"), ("/helpers", "To be shut out by")] {
      tab.visit(address)
      expect tab.texts(css("td:has(.cover)")) == ["Tue, Mar 9 Needs cover"]
      start = tab.bounding_box(css("th span", text: heading)).x
      expect tab.bounding_box(css("td .cover")).x - (start + width) >= 3.0
    }
  })
}

// Stet's look pulls a badge to the left if it's a cell's first element, even after bare text.
test "no badge in a table touches what comes before it" with scenarios, test_tabs {
  play(() => {
    (_, admin) = (ann_with_login("Instagram", 8), signed_in("admin"))
    _ = add_login(new_owner("bo"), "Instagram")  // so that the name is marked as repeated
    tab = admin.open_tab(each("/logins", "/helpers"))
    for width in [375, 1024, 1280] {
      tab.resize(width, 800)
      expect tab.texts(css("td:has(.badge:first-child)")) == tab.texts(css("td .badge:first-child"))
      badges = tab.bounding_boxes(css("td * + .badge"))
      expect not badges.is_empty()
      for at, box in tab.bounding_boxes(css("td :has(+ .badge)")) {
        expect not BoundingBox { ..box, width: box.width + 3.0 }.overlaps(badges[at])
      }
    }
  })
}

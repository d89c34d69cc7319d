// What has to hold on every screen: its links work, and its text fits.
import test_tabs { BrowserTab, css, role }
import server/scenarios
import ./main { play }
import ./plans { telethon }

// ## Links

test "the Calendar link opens the calendar from every screen" with scenarios, test_tabs {
  play(() => {
    team = telethon()
    tab = team.admin.open_tab("/")
    tab.resize(each(375, 1280), 800)
    for address in screens(team.id("Instagram"))[1..] {
      tab.visit(address)
      tab.click(role(:link, "Calendar"))
      expect tab.address() == "/" and tab.texts(css("h1")) == ["Password changes"]
    }

    tab.click(role(:link, "Logins"))
    tab.focus("Changeover")
    tab.press("tab")
    expect tab.is_focused(role(:link, "Calendar"))
    tab.press("enter")
    expect tab.address() == "/"
  })
}

// A link whose address can't be built is drawn without one, and nothing says so.
test "every link has an address, and each in the bar opens its own screen by mouse or keyboard"
    with scenarios, test_tabs {
  set_time_limit(2m)
  play(() => {
    team = telethon()
    (tab, addresses) = (team.admin.open_tab("/"), screens(team.id("Instagram")))
    is_by_keyboard = each(false, true)
    for start in addresses {
      tab.visit(start)
      expect tab.texts(css("a:not([href])")) == []
      for at in 0..tab.count(css("header nav a")) {
        tab.visit(start)
        link = css("header nav a:nth-child({at + 1})")
        if is_by_keyboard {
          tab.focus("Changeover")
          for _ in 0..=at { tab.press("tab") }
          tab.press("enter")
        } else {
          tab.click(link)
        }

        expect tab.address() == addresses[at]
          and tab.texts(css("header nav [aria-current]")) == tab.texts(link)
      }
    }
  })
}

// The bar's come first, in its order.
fn screens(login_id: Str) -> List<Text> {
  [
    "/",
    "/logins",
    "/helpers",
    "/broadcasts",
    "/days-off",
    "/team",
    "/account",
    "/logins/{login_id}",
  ]
}

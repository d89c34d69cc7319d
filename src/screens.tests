// What has to hold on every screen: its links work, and its text fits.
import test_tabs { BrowserTab, css, role }
import server/scenarios
import ./main { play }
import ./plans { telethon }

// ## Links

test "the Calendar link opens the calendar from every screen" with scenarios, test_tabs {
  play(() => {
    team = telethon()
    tab = team.admin.open_tab("/")
    tab.resize(each(375, 1280), 800)
    for address in screens(team.id("Instagram"))[1..] {
      tab.visit(address)
      tab.click(role(:link, "Calendar"))
      expect tab.address() == "/" and tab.texts(css("h1")) == ["Password changes"]
    }

    tab.click(role(:link, "Logins"))
    tab.focus("Changeover")
    tab.press("tab")
    expect tab.is_focused(role(:link, "Calendar"))
    tab.press("enter")
    expect tab.address() == "/"
  })
}

fn screens(login_id: Str) -> List<Text> {
  [
    "/",
    "/logins",
    "/helpers",
    "/broadcasts",
    "/days-off",
    "/team",
    "/account",
    "/logins/{login_id}",
  ]
}

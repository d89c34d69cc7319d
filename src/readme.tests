// Follows the example in README.md, step by step.
import test_tabs { css, open_tab, role }
import server/scenarios { move_clock }
import ./account { sign_in_by_form }
import ./dates { march }
import ./main { play }

// These are a Monday, a Sunday, New Year's Day and a leap day.
test "the README's example goes as it says, whatever the date" with scenarios, test_tabs {
  play(() => {
    today = each(1, 7, 307, 366)
    move_clock(24h * (today - 1))
    tab = open_tab("/")
    sign_in_by_form(tab, "admin", "a-password")

    tab.click(role(:link, "Helpers"))
    for name in ["Hal", "Ida"] {
      tab.click("Add a helper")
      tab.type("Name", name)
      if name == "Hal" { tab.type("Last day", "{march(today - 1)}") }
      tab.click("Add")
    }

    tab.click(role(:link, "Logins"))
    tab.click("Add a login")
    tab.type("Name", "Instagram")
    expect tab.value("Days to change it after someone leaves") == "3"
    tab.click("Add")

    for name in ["Hal", "Ida"] {
      tab.type("Who have you told?", name)
      tab.click(role(:option, name))
    }

    tab.click("Record")
    expect tab.texts(css(".changes :is(h3, dt, dd)"))
      == ["Today", "Shuts out", "Hal", "New password for", "Ida"]
    expect tab.has_text(css(".changes .badge"), " {march(today + 2).day} at the latest")
    tab.click(role(:link, "Calendar"))
    expect tab.has_text(css(".still-in"), "Hal")

    tab.click("Instagram: change today")
    tab.click("Confirm a change")
    expect tab.is_checked(role(:checkbox, "Hal")) and tab.is_checked(role(:checkbox, "Ida"))
    tab.click(role(:checkbox, "Hal"))
    tab.click("Confirm")
    expect tab.texts(css(".holders .name")) == ["Ida"]
    tab.click(role(:link, "Calendar"))
    expect tab.is_visible("Nobody who has left knows any of these passwords.")
  })
}

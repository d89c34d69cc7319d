import test_tabs { css }
import server/scenarios { wait }
import ./dates { march }
import ./logins { set_days_allowed }
import ./main { play }
import ./owners { account_id, handing_over }
import ./passwords { confirm }
import ./telethons { telethon }

test "a login's history says who did what, and goes with it to a new owner"
    with scenarios, test_tabs {
  play(() => {
    team = telethon()
    login = team.id("JustGiving")
    wait(48h)
    confirm(team.bo, login, march(2), [team.id("Max"), team.id("Max")])
    set_days_allowed(team.bo, login, 9)
    team.admin.send(handing_over(team.admin, login, account_id(team.admin, "ann")))

    tab = team.ann.open_tab("/logins/{login}")
    expect tab.texts(css(".history .what")) == [
      "Admin handed it to ann.",
      "bo set it to change within 9 days.",
      "bo gave the password to Max.",
      "bo confirmed that it changed on Tue, Mar 2.",
      "bo gave the password to Gus, Ida, and Max.",
      "bo added this login.",
    ]
    expect tab.texts(css(".history small"))[3..] == ["Wed, Mar 3", "Mon, Mar 1", "Mon, Mar 1"]
    expect team.bo.send(Server.history.of_login(login)) fails e and e.kind is :not_found
  })
}

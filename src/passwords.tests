import calls { Seen }
import test_tabs { css, role }
import server/scenarios { TestClient, kill, start, wait }
import ./account { joined, signed_in }
import ./helpers { add_helper, listed, march }
import ./logins { add_login, remove_login }
import ./main { play }
import ./reports

pub fn tell(owner: TestClient, login_id: Str, helper_ids: List<Text>) {
  owner.send(Server.passwords.record_told(login_id, helper_ids))
}

pub fn who_knows(user: TestClient, login_id: Str) -> List<Text> {
  user.send(Server.reports.one(login_id)).holders.map(holder => holder.name)
}

test "an owner records who was told" with scenarios, test_tabs {
  play(() => {
    (admin, ann) = (signed_in("admin"), joined("ann"))
    _ = (
      add_helper(admin, "Abe", none),
      add_helper(admin, "Hal", march(5)),
      add_helper(admin, "Ida", none),
    )
    tab = ann.open_tab("/logins/{add_login(ann, "TikTok")}")
    expect tab.is_visible("No helper knows this password.")
    tab.click("Record")
    expect tab.is_visible("Choose who was told.")

    for name in ["Abe", "Hal"] {
      tab.type("Who have you told?", name)
      tab.click(role(:option, name))
    }

    tab.click("Record")
    expect tab.texts(css(".holders .name")) == ["Hal", "Abe"]
    expect tab.texts(css(".holders small"))
      == ["Told Mon, Mar 1 · Last day Fri, Mar 5", "Told Mon, Mar 1 · No leaving date"]
  })
}

test "only the owner records who was told, and only a helper who exists" with scenarios, test_tabs {
  play(() => {
    (admin, ann, bo) = (signed_in("admin"), joined("ann"), joined("bo"))
    (hal, tiktok) = (add_helper(admin, "Hal", none), add_login(ann, "TikTok"))
    expect not admin.open_tab("/logins/{tiktok}").is_visible("Record")
    expect tell(admin, tiktok, [hal]) fails e and e.kind is :forbidden
    expect tell(bo, tiktok, [hal]) fails e and e.kind is :not_found
    expect tell(ann, tiktok, [hal, "nobody"]) fails e and e.message.contains("has been removed")
    expect who_knows(ann, tiktok) == []
  })
}

test "someone who was told still knows after leaving, a restart and attempts at removal"
    with scenarios {
  play(() => {
    (admin, ann) = (signed_in("admin"), joined("ann"))
    (hal, tiktok) = (add_helper(admin, "Hal", march(1)), add_login(ann, "TikTok", 1))
    tell(ann, tiktok, [hal, hal])
    wait(72h)
    kill()
    start([])
    expect admin.send(Server.helpers.remove(Seen.of(listed(admin, hal)))) fails e
      and e.message == "Hal still knows the password for TikTok. Set their last day instead."
    expect remove_login(ann, tiktok) fails e and e.message.contains("Confirm a change")
    expect who_knows(ann, tiktok) == ["Hal"]
  })
}

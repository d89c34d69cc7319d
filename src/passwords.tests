import tasks
import test_tabs { BrowserTab, css, role }
import server/scenarios { TestClient, kill, start, wait }
import ./account { signed_in }
import ./broadcasts { add_broadcast, set_zone }
import ./dates { march }
import ./helpers { add_helper, listed, remove_helper, rename_helper }
import ./logins { add_login, remove_login }
import ./main { play }
import ./people { new_owner }
import ./reports
import ./state { Name }
import ./telethons { instagram_only }

pub fn tell(owner: TestClient, login_id: Str, helper_ids: List<Text>) {
  owner.send(Server.passwords.record_told(login_id, helper_ids))
}

pub fn who_knows(user: TestClient, login_id: Str) -> List<Text> {
  user.send(Server.reports.one(login_id)).knowledge.holders.map(holder => holder.name)
}

test "an owner records who was told" with scenarios, test_tabs {
  play(() => {
    (admin, ann) = (signed_in("admin"), new_owner("ann"))
    _ = (
      add_helper(admin, "Abe", none),
      add_helper(admin, "Hal", march(5)),
      add_helper(admin, "Ida", none),
    )
    tab = ann.open_tab("/logins/{add_login(ann, "TikTok")}")
    expect tab.is_visible("No helper knows this password.")
    tab.click("Record")
    expect tab.is_visible("Choose who was told.")

    for name in ["Abe", "Hal"] {
      tab.type("Who have you told?", name)
      tab.click(role(:option, name))
    }

    tab.click("Record")
    expect tab.texts(css(".holders .name")) == ["Hal", "Abe"]
    expect tab.texts(css(".holders small"))
      == ["Told Mon, Mar 1 · Last day Fri, Mar 5", "Told Mon, Mar 1 · No leaving date"]
  })
}

test "only the owner records who was told, and only a helper who exists" with scenarios, test_tabs {
  play(() => {
    (admin, ann, bo) = (signed_in("admin"), new_owner("ann"), new_owner("bo"))
    (hal, tiktok) = (add_helper(admin, "Hal", none), add_login(ann, "TikTok"))
    expect not admin.open_tab("/logins/{tiktok}").is_visible("Record")
    expect tell(admin, tiktok, [hal]) fails e and e.kind is :forbidden
    expect tell(bo, tiktok, [hal]) fails e and e.kind is :not_found
    expect tell(ann, tiktok, [hal, "nobody"]) fails e and e.message.contains("has been removed")
    expect who_knows(ann, tiktok) == []
  })
}

test "someone who was told still knows after leaving, a restart and attempts at removal"
    with scenarios {
  play(() => {
    (admin, ann) = (signed_in("admin"), new_owner("ann"))
    (hal, tiktok) = (add_helper(admin, "Hal", march(1)), add_login(ann, "TikTok", 1))
    tell(ann, tiktok, [hal, hal])
    wait(72h)
    kill()
    start([])
    expect admin.send(Server.helpers.remove(Seen.of(listed(admin, hal)))) fails e
      and e.message == "Hal still knows the password for TikTok. Set their last day instead."
    expect remove_login(ann, tiktok) fails e and e.message.contains("Confirm a change")
    expect who_knows(ann, tiktok) == ["Hal"]
  })
}

// ## Confirming a change

pub fn confirming(
  user: TestClient,
  login_id: Str,
  day: Day,
  helper_ids: List<Text> = [],
) -> calls.ExportCall<()> {
  seen = Seen.of(user.send(Server.reports.one(login_id)).knowledge)
  Server.passwords.confirm_change(seen, day, helper_ids)
}

pub fn confirm(user: TestClient, login_id: Str, day: Day, helper_ids: List<Text> = []) {
  user.send(confirming(user, login_id, day, helper_ids))
}

// Ann has told TikTok's password to Hal, whose last day is today, and to Ida and Jo, who are
// staying.
data Office { admin: TestClient, ann: TestClient, tiktok: Text, hal: Text, ida: Text, jo: Text }

fn office() -> Office {
  (admin, ann) = (signed_in("admin"), new_owner("ann"))
  hal = add_helper(admin, "Hal", march(1))
  (ida, jo) = (add_helper(admin, "Ida", march(2)), add_helper(admin, "Jo", none))
  tiktok = add_login(ann, "TikTok")
  tell(ann, tiktok, [hal, ida, jo])
  Office { admin, ann, tiktok, hal, ida, jo }
}

test "a change shuts out whoever has left, and leaves just those who are given the new password"
    with scenarios, test_tabs {
  play(() => {
    Office { ann, tiktok, .. } = office()
    wait(24h)
    tab = ann.open_tab("/logins/{tiktok}")
    tab.click("Confirm a change")
    expect tab.texts(css("dialog .alert")) == ["This shuts out Hal."]
    expect tab.texts(css("dialog fieldset label")) == ["Ida", "Jo"]
    tab.click(role(:checkbox, "Jo"))
    tab.click("Confirm")
    expect tab.texts(css(".holders .name")) == ["Ida"]
  })
}

test "those who are staying wait for the new password, until they're told or don't need it"
    with scenarios, test_tabs {
  play(() => {
    Office { admin, ann, tiktok, jo, .. } = office()
    wait(24h)
    confirm(ann, tiktok, march(2))
    expect admin.open_tab("/").texts(css(".to-tell"))
      == ["TikTok has a new password, which hasn't reached Ida and Jo."]
    expect not admin.open_tab("/logins/{tiktok}").is_visible("I've told Ida")
    expect admin.send(Server.passwords.stop_waiting(tiktok, jo)) fails e and e.kind is :forbidden

    tab = ann.open_tab("/logins/{tiktok}")
    expect tab.texts(css(".waiting .name")) == ["Ida", "Jo"]
    tab.click("I've told Ida")
    expect tab.texts(css(".waiting .name")) == ["Jo"]
    tab.click("Jo doesn't need it")
    expect not tab.is_visible(css(".waiting")) and who_knows(ann, tiktok) == ["Ida"]
  })
}

test "someone who is still waiting at the next change needs its password, and can be given it"
    with scenarios, test_tabs {
  play(() => {
    Office { ann, tiktok, ida, .. } = office()
    wait(24h)
    confirm(ann, tiktok, march(2), [ida])
    wait(24h)
    tab = ann.open_tab("/logins/{tiktok}")
    expect tab.texts(css(".waiting .name")) == ["Jo"]
    expect tab.texts(css(".changes dd")) == ["Ida", "Jo"]
    tab.click("Confirm a change")
    expect tab.texts(css("dialog fieldset label")) == ["Jo"]
    tab.click("Confirm")
    expect who_knows(ann, tiktok) == ["Jo"] and not tab.is_visible(css(".waiting"))
  })
}

test "those who are waiting go by the list of helpers as it is now, but the history doesn't"
    with scenarios, test_tabs {
  play(() => {
    team = instagram_only(3, [("Ida", none), ("Jo", none)])
    tab = team.ann.open_tab("/logins/{team.id("Instagram")}")
    tab.click("Confirm a change")
    for name in ["Ida", "Jo"] { tab.click(role(:checkbox, name)) }
    tab.click("Confirm")
    remove_helper(team.admin, team.id("Ida"))
    rename_helper(team.admin, team.id("Jo"), "Joanna")

    tab.reload()
    expect tab.texts(css(".waiting .name")) == ["Joanna"]
    expect tab.texts(css(".history .what")).has("ann gave the password to Ida and Jo.")
    tab.click("Confirm a change")
    expect tab.texts(css("dialog fieldset label")) == ["Joanna"]
  })
}

test "a change that's confirmed late doesn't clear anyone who was told since"
    with scenarios, test_tabs {
  play(() => {
    Office { ann, tiktok, hal, .. } = office()
    wait(24h)
    tell(ann, tiktok, [hal])
    wait(48h)
    tab = ann.open_tab("/logins/{tiktok}")
    tab.click("Confirm a change")
    expect tab.texts(css("dialog .alert")) == ["This shuts out Hal and Ida."]
    tab.type("Changed on", "2027-03-02")
    expect tab.texts(css("dialog .alert"))
      == ["Hal will still count as knowing it, having been told on or after that day."]
    tab.click("Confirm")
    expect who_knows(ann, tiktok) == ["Hal", "Ida", "Jo"]
  })
}

test "a change today clears those told earlier today, but not those told afterward" with scenarios {
  play(() => {
    Office { ann, tiktok, ida, .. } = office()
    confirm(ann, tiktok, march(1))
    tell(ann, tiktok, [ida])
    expect who_knows(ann, tiktok) == ["Ida"]
  })
}

test "someone who has left, and is told the new password before it's confirmed, still knows it"
    with scenarios, test_tabs {
  play(() => {
    Office { ann, tiktok, hal, .. } = office()

    // The next morning Ann changes it. Hal comes back to finish a post, so she gives him the new
    // one.
    wait(24h)
    tell(ann, tiktok, [hal])
    wait(1h)
    tab = ann.open_tab("/logins/{tiktok}")
    tab.click("Confirm a change")
    tab.click("Confirm")
    expect who_knows(ann, tiktok) == ["Hal", "Ida", "Jo"]
  })
}

// There's a helper for each order in which being told, leaving, the change and today can come.
test "unless a box is unticked, a confirmation forgets only those who can't have the new password"
    with scenarios, test_tabs {
  play(() => {
    (admin, ann) = (signed_in("admin"), new_owner("ann"))
    (tiktok, changed) = (add_login(ann, "TikTok"), each(1, 2, 3))
    var kept = List<Text>(), shut_out = List<Text>()
    for told in 1..=3 {
      if told > 1 { wait(24h) }
      for last in [some(0), some(1), some(2), some(3), none] {
        name: Text = "Told {told} last {last else 9}"
        helper = add_helper(admin, Name.of(name) else panic("a name"), last.map(it => march(it)))
        tell(ann, tiktok, [helper])
        if told < changed and (last else changed) < changed {
          shut_out.push(name)
        } else {
          kept.push(name)
        }
      }
    }

    tab = ann.open_tab("/logins/{tiktok}")
    tab.click("Confirm a change")
    tab.type("Changed on", "{march(changed)}")
    promise = tab.texts(css("dialog .success")).join("")
    tab.click("Confirm")
    expect who_knows(ann, tiktok).sorted() == kept
    expect (kept + shut_out).filter(name => promise.contains(name)) == shut_out
  })
}

test "a change is refused on the wrong day, or from anyone but the owner"
    with scenarios, test_tabs {
  play(() => {
    Office { admin, ann, tiktok, hal, .. } = office()
    add_broadcast(admin, march(1))
    expect confirm(ann, tiktok, march(1)) fails e and e.message.contains("broadcast day")
    expect confirm(ann, tiktok, march(2)) fails e and e.message.contains("once you've made it")
    expect confirm(admin, tiktok, march(0)) fails e and e.kind is :forbidden
    expect new_owner("bo").send(confirming(ann, tiktok, march(0))) fails e and e.kind is :not_found
    expect not admin.open_tab("/logins/{tiktok}").is_visible("Confirm a change")
    expect who_knows(ann, tiktok).size == 3

    wait(48h)
    confirm(ann, tiktok, march(3), [hal])
    expect confirm(ann, tiktok, march(2)) fails e and e.message.contains("A later change")
  })
}

test "a confirmation that arrives late doesn't clear someone who was told meanwhile"
    with scenarios, test_tabs {
  play(() => {
    Office { admin, ann, tiktok, .. } = office()
    tab = ann.open_tab("/logins/{tiktok}")
    tab.click("Confirm a change")
    tab.set_network(:late_request(5s))
    tab.click("Confirm")
    tell(ann, tiktok, [add_helper(admin, "Kit", none)])
    wait(20s)
    expect tab.has_text(css("dialog"), "changed since")
    expect who_knows(ann, tiktok) == ["Hal", "Ida", "Jo", "Kit"]
  })
}

test "nor does it clear someone who knew already, and was told again meanwhile" with scenarios {
  play(() => {
    Office { ann, tiktok, hal, .. } = office()
    late = confirming(ann, tiktok, march(1))
    wait(1s)
    tell(ann, tiktok, [hal])
    expect ann.send(late) fails e and e.message.contains("changed since")
    expect who_knows(ann, tiktok) == ["Hal", "Ida", "Jo"]
  })
}

test "a confirmation that arrives after midnight isn't accepted with another meaning"
    with scenarios {
  play(() => {
    Office { ann, tiktok, .. } = office()
    wait(14h + 59m)
    late = confirming(ann, tiktok, march(1))
    wait(2m)
    expect ann.send(late) fails e and e.message.contains("changed since")
  })
}

test "a change is confirmed once, whatever the network does" with scenarios, test_tabs {
  play(() => {
    Office { ann, tiktok, .. } = office()
    tab = ann.open_tab("/logins/{tiktok}")
    tab.click("Confirm a change")
    tab.set_network(each(:lost_request(1), :lost_reply(1), :repeat(5s)))
    tab.click("Confirm")
    wait(45s)
    expect ann.send(Server.reports.one(tiktok)).knowledge.changed_on == [march(1)]
    expect not tab.is_visible(css("dialog"))
  })
}

test "a helper who is removed just as they're told is either kept or never told" with scenarios {
  play(() => {
    Office { admin, ann, tiktok, .. } = office()
    kit = add_helper(admin, "Kit", none)
    removing = Server.helpers.remove(Seen.of(listed(admin, kit)))
    telling = Server.passwords.record_told(tiktok, [kit])
    simulate(only: [], () => {
      replies = tasks.map_index(2, i => if i == 0 {
        admin.post_call(removing)
      } else {
        ann.post_call(telling)
      })

      statuses = replies.map(reply => reply.status())
      expect statuses.sorted() == [200, 400]
      expect who_knows(ann, tiktok).has("Kit") == (statuses[1] == 200)
    })
  })
}

test "a change is saved whole and once, even if the server crashes or its disk fails"
    with scenarios {
  play(() => {
    Office { ann, tiktok, jo, .. } = office()
    call = confirming(ann, tiktok, march(1), [jo])
    same_call = ann.with_header("idempotency-key", "first-change")
    _ = simulate(() => same_call.post_call(call))
    same_call.send(call)
    expect who_knows(ann, tiktok) == ["Jo"]
    expect ann.send(Server.reports.one(tiktok)).knowledge.changed_on == [march(1)]
  })
}

// ## When the time zone is changed

test "a new time zone doesn't let an earlier change clear someone" with scenarios, test_tabs {
  play(() => {
    Office { admin, ann, tiktok, hal, .. } = office()

    // On the morning of the 2nd in Auckland, Ann changes the password and gives it to Hal. The
    // telethon is still on UTC, where it's the 1st.
    wait(11h)
    tell(ann, tiktok, [hal])
    set_zone(admin, "Pacific/Auckland")
    wait(24h)
    confirm(ann, tiktok, march(2))
    expect who_knows(ann, tiktok) == ["Hal"]
    expect ann.open_tab("/logins/{tiktok}").texts(css(".holders small"))
      == ["Told Tue, Mar 2 · Last day Mon, Mar 1"]
  })
}

test "a change today clears everyone, even if today has just gone back a day" with scenarios {
  play(() => {
    Office { admin, ann, tiktok, .. } = office()
    set_zone(admin, "Pacific/Pago_Pago")  // It's just after 22:00 on February 28 there.
    expect confirm(ann, tiktok, march(1)) fails e and e.message.contains("once you've made it")
    confirm(ann, tiktok, march(0))
    expect who_knows(ann, tiktok) == []
  })
}

test "a change can be confirmed today, even if the last one is now dated tomorrow" with scenarios {
  play(() => {
    Office { admin, ann, tiktok, ida, jo, .. } = office()
    confirm(ann, tiktok, march(1), [ida, jo])
    set_zone(admin, "Pacific/Pago_Pago")
    expect confirm(ann, tiktok, march(-1)) fails e and e.message.contains("A later change")
    confirm(ann, tiktok, march(0), [jo])
    expect who_knows(ann, tiktok) == ["Jo"]
  })
}

test "a confirmation doesn't clear someone whom it was shown to keep" with scenarios {
  play(() => {
    Office { admin, ann, tiktok, .. } = office()

    // It's 05:00 on the 2nd, so a change on the 1st clears nobody who was told that day. Before it
    // arrives the zone is set to one where it's still the 1st, and where they were told on the 1st.
    wait(20h)
    late = confirming(ann, tiktok, march(1))
    set_zone(admin, "America/Los_Angeles")
    expect ann.send(late) fails e and e.message.contains("changed since")
    expect who_knows(ann, tiktok) == ["Hal", "Ida", "Jo"]
  })
}

// ## Confirming late

// It's Monday, March 8. Ida has been waiting since the 2nd, and her last day was the 6th. Returns
// Ann's tab, with the dialog open.
fn monday_after_ida_left() -> BrowserTab {
  (admin, ann) = (signed_in("admin"), new_owner("ann"))
  instagram = add_login(ann, "Instagram", 1)
  (hal, kit) = (add_helper(admin, "Hal", march(1)), add_helper(admin, "Kit", march(4)))
  tell(ann, instagram, [hal, kit, add_helper(admin, "Ida", march(6))])
  wait(24h)
  confirm(ann, instagram, march(2), [kit])
  wait(24h * 6)
  tab = ann.open_tab("/logins/{instagram}")
  tab.click("Confirm a change")
  tab
}

test "someone who was waiting at a change has a ticked box, even if they've left since"
    with scenarios, test_tabs {
  play(() => {
    tab = monday_after_ida_left()
    expect not tab.is_visible(css(".waiting")) and not tab.is_visible(css("dialog fieldset"))
    for (day, has_box) in [(7, false), (6, true), (5, true)] {
      tab.type("Changed on", "{march(day)}")
      expect tab.texts(css("dialog .alert")) == ["This shuts out Kit."]
      expect tab.texts(css("dialog fieldset label")).join("") == if has_box { "Ida" } else { "" }
      expect not has_box or tab.is_checked(role(:checkbox, "Ida"))
    }

    is_unticked = each(false, true)
    if is_unticked { tab.click(role(:checkbox, "Ida")) }
    tab.click("Confirm")
    tab.visit("/")
    if is_unticked {
      expect tab.is_visible("Nobody who has left knows any of these passwords.")
    } else {
      expect tab.texts(css(".still-in div")) == ["Ida Left Sat, Mar 6"]
      expect tab.texts(css(".problems li"))
        == ["Instagram should have shut out Ida by Sun, Mar 7. The first chance is today."]
    }
  })
}

fn confirm_as_offered(owner: TestClient, login_id: Str, day: Int) {
  tab = owner.open_tab("/logins/{login_id}")
  tab.click("Confirm a change")
  tab.type("Changed on", "{march(day)}")
  tab.click("Confirm")
  expect not tab.is_visible(css("dialog"))
  tab.close()
}

type Standing = knows | waiting | told_again | not_needed
type Gap = Int where 0 <= it <= 2

// Two logins have the same past, and the same changes. One's are confirmed on the day, and the
// other's all at the end. There's a helper for each standing with each last day.
test "with the boxes as they start, confirming late leaves the same people knowing as on the day" (
  gaps: [Gap; 2],
  delay: Gap,
) with scenarios, test_tabs {
  set_time_limit(2m)
  play(() => {
    (admin, ann) = (signed_in("admin"), new_owner("ann"))
    (prompt, late) = (add_login(ann, "Prompt"), add_login(ann, "Late"))
    ids = Standing.all.map(standing => List.filled_by(8, last => {
      name = Name.of("{standing.name} {last}") else panic("a name")
      add_helper(admin, name, if last > 0 { march(last) } else { none })
    }))

    for login in [prompt, late] {
      tell(ann, login, ids.flat_map(it => it))
      confirm(ann, login, march(1), ids[Int(Standing.knows)])
      for id in ids[Int(Standing.not_needed)] { ann.send(Server.passwords.stop_waiting(login, id)) }
    }

    days = [2 + gaps[0], 2 + gaps[0] + gaps[1]]
    wait(24h * (days[0] - 1))
    for login in [prompt, late] { tell(ann, login, ids[Int(Standing.told_again)]) }
    confirm_as_offered(ann, prompt, days[0])
    wait(24h * gaps[1])
    confirm_as_offered(ann, prompt, days[1])

    wait(24h * (delay + 1))
    for day in days { confirm_as_offered(ann, late, day) }
    expect who_knows(ann, late) == who_knows(ann, prompt)
    expect who_knows(ann, late).has("waiting {days[1]}")
  })
}

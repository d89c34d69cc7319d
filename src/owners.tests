import calls { ExportCall }
import tasks
import test_tabs { css }
import server/scenarios { TestClient, checkpoint, wait }
import ./helpers { march }
import ./main { play }
import ./passwords { confirm, who_knows }
import ./people { accept_invitation, send_invitation }
import ./plans { telethon }
import ./reports

pub fn account_id(user: TestClient, name: Str) -> Text {
  copy (user.send(Server.owners.list()).first_where(it => it.name == name)
    else panic("not listed")).id
}

pub fn handing_over(user: TestClient, login_id: Str, owner_id: Str) -> ExportCall<()> {
  Server.owners.hand_over(Seen.of(user.send(Server.reports.one(login_id)).ownership), owner_id)
}

test "an owner hands a login over, and everyone who knew it still does" with scenarios, test_tabs {
  play(() => {
    team = telethon()
    login = team.id("JustGiving")
    tab = team.bo.open_tab("/logins/{login}")
    tab.click("Hand over")
    expect tab.texts(css("dialog option")) == ["Choose someone", "Admin", "ann"]
    tab.type("New owner", "ann")
    tab.click("Give it to them")
    expect tab.address() == "/logins" and not tab.is_visible(css("a.row-link"))

    expect who_knows(team.ann, login) == ["Gus", "Ida", "Max"]
    expect who_knows(team.bo, login) fails e and e.kind is :not_found
    confirm(team.ann, login, march(1))
  })
}

test "nobody takes another's login, or gives one to a stranger" with scenarios {
  play(() => {
    team = telethon()
    login = team.id("JustGiving")
    taking = handing_over(team.bo, login, account_id(team.ann, "ann"))
    expect team.ann.send(taking) fails e and e.kind is :not_found
    expect team.bo.send(handing_over(team.bo, login, "nobody")) fails e
      and e.message == "Choose someone who is on the team."
  })
}

test "a login whose owner is disabled is flagged until a coordinator hands it over"
    with scenarios, test_tabs {
  play(() => {
    team = telethon()
    bo = account_id(team.admin, "bo")
    team.admin.send(Server.people.set_disabled(bo, true))
    tab = team.admin.open_tab("/")
    expect tab.texts(css(".ownerless"))
      == ["JustGiving needs a new owner, since bo can no longer sign in."]
    expect team.admin.send(handing_over(team.admin, team.id("TikTok"), bo)) fails e
      and e.message == "Choose someone who is on the team."

    team.admin.send(handing_over(team.admin, team.id("JustGiving"), account_id(team.admin, "ann")))
    tab.reload()
    expect not tab.is_visible(css(".ownerless"))
    team.admin.send(Server.people.set_disabled(bo, false))
    expect account_id(team.admin, "bo") == bo
  })
}

test "a login that's handed to an invitee is flagged until they accept" with scenarios, test_tabs {
  play(() => {
    (team, since) = (telethon(), checkpoint())
    _ = send_invitation(team.admin, "cy")
    instagram: Text = "/logins/{team.id("Instagram")}"
    tab = team.ann.open_tab(instagram)
    tab.click("Hand over")
    expect tab.texts(css("dialog option")) == ["Choose someone", "Admin", "bo", "cy (invited)"]
    tab.type("New owner", "cy (invited)")
    tab.click("Give it to them")

    office = team.admin.open_tab(each(Text("/"), instagram))
    expect office.texts(css(".ownerless"))
      == ["Instagram has nobody to confirm its changes, since cy hasn't accepted their invitation."]
    accept_invitation("cy", since)
    wait(5s)
    expect not office.is_visible(css(".ownerless"))
  })
}

test "an invitation can't be withdrawn from someone who has been given a login" with scenarios {
  play(() => {
    team = telethon()
    team.admin.send(Server.people.invite("cy", "cy@example.com", :owner))
    cy = account_id(team.admin, "cy")
    team.ann.send(handing_over(team.ann, team.id("TikTok"), cy))
    expect team.admin.send(Server.people.withdraw(cy)) fails e
      and e.message == "Hand their logins to someone else first."
  })
}

test "of two handovers at once, only one is made" with scenarios {
  play(() => {
    team = telethon()
    handovers = ["bo", "Admin"].map(
      name => handing_over(team.ann, team.id("TikTok"), account_id(team.ann, name))
    )
    simulate(only: [], () => {
      replies = tasks.map_index(2, i => [team.ann, team.admin][i].post_call(handovers[i]))
      expect replies.count(reply => reply.status() == 200) == 1
    })
  })
}

import calls { ExportCall }
import tasks
import test_tabs { css }
import server/scenarios { TestClient, anonymous, checkpoint, kill, start, wait }
import ./account { signed_in }
import ./dates { march }
import ./logins { add_login }
import ./main { play }
import ./passwords { confirm, who_knows }
import ./people { Person, accept_invitation, new_owner, send_invitation }
import ./reports
import ./telethons { telethon }

pub fn account_id(user: TestClient, name: Str) -> Text {
  copy (user.send(Server.owners.list()).first_where(it => it.name == name)
    else panic("not listed")).id
}

pub fn handing_over(user: TestClient, login_id: Str, owner_id: Str) -> ExportCall<()> {
  Server.owners.hand_over(Seen.of(user.send(Server.reports.one(login_id)).ownership), owner_id)
}

test "an owner hands a login over, and everyone who knew it still does" with scenarios, test_tabs {
  play(() => {
    team = telethon()
    login = team.id("JustGiving")
    tab = team.bo.open_tab("/logins/{login}")
    tab.click("Hand over")
    expect tab.texts(css("dialog option")) == ["Choose someone", "Admin", "ann"]
    tab.type("New owner", "ann")
    tab.click("Give it to them")
    expect tab.address() == "/logins" and not tab.is_visible(css("a.row-link"))

    expect who_knows(team.ann, login) == ["Gus", "Ida", "Max"]
    expect who_knows(team.bo, login) fails e and e.kind is :not_found
    confirm(team.ann, login, march(1))
  })
}

test "nobody takes another's login, or gives one to a stranger" with scenarios {
  play(() => {
    team = telethon()
    login = team.id("JustGiving")
    taking = handing_over(team.bo, login, account_id(team.ann, "ann"))
    expect team.ann.send(taking) fails e and e.kind is :not_found
    expect team.bo.send(handing_over(team.bo, login, "nobody")) fails e
      and e.message == "Choose someone who is on the team."
  })
}

test "a login whose owner is disabled is flagged until a coordinator hands it over"
    with scenarios, test_tabs {
  play(() => {
    team = telethon()
    bo = account_id(team.admin, "bo")
    team.admin.send(Server.people.set_disabled(bo, true))
    tab = team.admin.open_tab("/")
    expect tab.texts(css(".ownerless"))
      == ["JustGiving needs a new owner, since bo can no longer sign in."]
    expect team.admin.send(handing_over(team.admin, team.id("TikTok"), bo)) fails e
      and e.message == "Choose someone who is on the team."

    team.admin.send(handing_over(team.admin, team.id("JustGiving"), account_id(team.admin, "ann")))
    tab.reload()
    expect not tab.is_visible(css(".ownerless"))
    team.admin.send(Server.people.set_disabled(bo, false))
    expect account_id(team.admin, "bo") == bo
  })
}

test "a login that's handed to an invitee is flagged until they accept" with scenarios, test_tabs {
  play(() => {
    (team, since) = (telethon(), checkpoint())
    _ = send_invitation(team.admin, "cy")
    instagram: Text = "/logins/{team.id("Instagram")}"
    tab = team.ann.open_tab(instagram)
    tab.click("Hand over")
    expect tab.texts(css("dialog option")) == ["Choose someone", "Admin", "bo", "cy (invited)"]
    tab.type("New owner", "cy (invited)")
    tab.click("Give it to them")

    office = team.admin.open_tab(each(Text("/"), instagram))
    expect office.texts(css(".ownerless"))
      == ["Instagram has nobody to confirm its changes, since cy hasn't accepted their invitation."]
    accept_invitation("cy", since)
    wait(5s)
    expect not office.is_visible(css(".ownerless"))
  })
}

test "an invitation can't be withdrawn from someone who has been given a login" with scenarios {
  play(() => {
    team = telethon()
    team.admin.send(Server.people.invite("cy", "cy@example.com", :owner))
    cy = account_id(team.admin, "cy")
    team.ann.send(handing_over(team.ann, team.id("TikTok"), cy))
    expect team.admin.send(Server.people.withdraw(cy)) fails e
      and e.message == "Hand their logins to someone else first."
  })
}

test "of two handovers at once, only one is made" with scenarios {
  play(() => {
    team = telethon()
    handovers = ["bo", "Admin"].map(
      name => handing_over(team.ann, team.id("TikTok"), account_id(team.ann, name))
    )
    simulate(only: [], () => {
      replies = tasks.map_index(2, i => [team.ann, team.admin][i].post_call(handovers[i]))
      expect replies.count(reply => reply.status() == 200) == 1
    })
  })
}

type Step = accept | toggle_disabled | hand_over | crash

// Ann and Cy hand TikTok back and forth, and each step is about whichever of them has it.
fn take_step(admin: TestClient, login_id: Str, step: Step) {
  (owner, other) = owner_and_other(admin, login_id)
  match step {
    :accept => {
      if not owner.is_invited or owner.is_disabled { return }
      since = checkpoint()
      _ = send_invitation(admin, "cy")  // Being disabled may have ended her link.
      accept_invitation("cy", since)
    }
    :toggle_disabled => admin.send(Server.people.set_disabled(owner.id, not owner.is_disabled))
    :hand_over => if not other.is_disabled { admin.send(handing_over(admin, login_id, other.id)) }
    :crash => {
      kill()
      start([])
    }
  }
}

fn owner_and_other(admin: TestClient, login_id: Str) -> (Person, Person) {
  owner_id = admin.send(Server.reports.one(login_id)).ownership.owner_id
  pair = admin.send(Server.people.list()).filter(person => person.role is :owner)
  if pair[0].id == owner_id { (pair[0], pair[1]) } else { (pair[1], pair[0]) }
}

test "whatever happens to its owner's account, a login is flagged just while they can't sign in" (
  steps: [Step; 8],
) with scenarios, test_tabs {
  set_time_limit(2m)
  play(() => {
    (admin, tiktok) = (signed_in("admin"), add_login(new_owner("ann"), "TikTok"))
    _ = send_invitation(admin, "cy")
    var can_sign_in = true
    for step in steps {
      take_step(admin, tiktok, step)
      (owner, _) = owner_and_other(admin, tiktok)
      signing_in = Server.account.sign_in(owner.email, "a-password")
      can_sign_in = anonymous().post_call(signing_in).status() == 200
      report = admin.send(Server.reports.one(tiktok))
      expect (report.is_owner_disabled or report.is_owner_invited) == not can_sign_in
    }

    tab = admin.open_tab("/")
    expect tab.is_visible(css(".ownerless")) == not can_sign_in
    tab.visit("/logins/{tiktok}")
    expect tab.is_visible(css(".ownerless")) == not can_sign_in
  })
}

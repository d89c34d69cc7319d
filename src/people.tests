import test_tabs { css, open_tab }
import server/scenarios { Checkpoint, TestClient, anonymous, checkpoint }
import ./account { mailed_code, signed_in }
import ./main { play }
import ./owners
import ./people
import ./reset
import ./roles { Role }

// Returns someone whom the admin has invited, and their account's id.
pub fn invited(name: Str, role: Role = :owner) -> (TestClient, Text) {
  (admin, since) = (signed_in("admin"), checkpoint())
  id = send_invitation(admin, name, role)
  accept_invitation(name, since)
  (signed_in(name), id)
}

// Follows the link in the newest mail to them.
pub fn accept_invitation(name: Str, since: Checkpoint) {
  anonymous().send(Server.reset.set_password(mailed_code(name, since), "a-password"))
}

// Returns the id of their account, which they haven't accepted yet.
pub fn send_invitation(staff: TestClient, name: Str, role: Role = :owner) -> Text {
  staff.send(Server.people.invite(name, "{name}@example.com", role))
  id_of(staff, name)
}

fn id_of(staff: TestClient, name: Str) -> Text {
  everyone = staff.send(Server.people.list())
  copy (everyone.first_where(it => it.email == "{name}@example.com") else panic("not listed")).id
}

test "an admin invites a coordinator, demotes them, and disables them" with scenarios, test_tabs {
  play(() => {
    (office, since) = (signed_in("admin").open_tab("/account"), checkpoint())
    office.click("Team")
    office.type("Their name", "ann")
    office.type("Their email", "ann@example.com")
    office.type("Their role", "coordinator")
    office.click("Invite")
    anonymous().send(Server.reset.set_password(mailed_code("ann", since), "a-password"))

    ann = signed_in("ann")
    expect ann.send(Server.people.list()).size == 2
    office.click("Change ann@example.com")
    office.click("Make owner")
    expect ann.send(Server.people.list()) fails e and e.kind is :forbidden
    office.click("Change ann@example.com")
    office.click("Disable")
    expect ann.send(Server.people.list()) fails e and e.kind is :signed_out
  })
}

test "a coordinator can't give a role, or change their equals or an admin" with scenarios {
  play(() => {
    ((ann, _), _) = (invited("ann", :coordinator), invited("bo", :coordinator))
    inviting = Server.people.invite("cy", "cy@example.com", :coordinator)
    expect ann.send(inviting) fails e and e.kind is :forbidden
    for person in ann.send(Server.people.list()) {
      expect ann.send(Server.people.set_disabled(person.id, true)) fails e and e.kind is :forbidden
    }
  })
}

test "an admin can disable another, even the first, but not themselves" with scenarios {
  play(() => {
    ((ann, ann_id), first) = (invited("ann", :admin), signed_in("admin"))
    ann.send(Server.people.set_disabled(id_of(ann, "admin"), true))
    expect first.send(Server.people.list()) fails e and e.kind is :signed_out
    expect ann.send(Server.people.set_disabled(ann_id, true)) fails e and e.kind is :forbidden
  })
}

test "withdrawing an invitation ends its link, and frees its address" with scenarios, test_tabs {
  play(() => {
    ((cy, _), since) = (invited("cy", :coordinator), checkpoint())
    _ = send_invitation(cy, "ann")
    accepting = Server.reset.set_password(mailed_code("ann", since), "a-password")
    tab = cy.open_tab("/team")
    expect tab.has_text(css(".team"), "ann@example.com · owner · invited")
    tab.click("Change ann@example.com")
    tab.click("Withdraw the invitation")

    expect not tab.has_text(css(".team"), "ann@example.com")
    expect cy.send(Server.owners.list()).map(owner => owner.name) == ["Admin", "cy"]
    expect anonymous().send(accepting) fails e and e.kind is :invalid
    expect invited("ann").0.send(Server.account.me()).name == "ann"
  })
}

test "an invitation that has been accepted can't be withdrawn" with scenarios {
  play(() => {
    (ann, ann_id) = invited("ann")
    expect signed_in("admin").send(Server.people.withdraw(ann_id)) fails e and e.kind is :invalid
    expect ann.send(Server.account.me()).name == "ann"
  })
}

test "an invitee's name is taken, but they can be invited again" with scenarios, test_tabs {
  play(() => {
    admin = signed_in("admin")
    cy = send_invitation(admin, "cy")
    (tab, since) = (admin.open_tab("/team"), checkpoint())
    tab.type("Their name", "Cy")
    tab.type("Their email", "another@example.com")
    tab.click("Invite")
    expect tab.is_visible("Someone else on the team has that name. Add an initial or a nickname.")

    tab.type("Their email", "cy@example.com")
    tab.click("Invite")
    accept_invitation("cy", since)
    expect since.outgoing_calls("MAIL").size == 1
    expect admin.send(Server.people.list()).map(it => it.name) == ["Admin", "Cy"]
    expect id_of(admin, "cy") == cy
  })
}

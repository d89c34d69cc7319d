import calls { CallError, Edit }
import tasks
import test_tabs { css }
import unicode
import server/scenarios { Checkpoint, TestClient, anonymous, checkpoint, kill, start }
import ./account { rename_to, signed_in }
import ./helpers { add_helper, rename_helper }
import ./mailbox { mailed_code }
import ./main { play }
import ./owners
import ./people
import ./reset
import ./roles { Role }

// Returns someone whom the admin has invited, and their account's id.
pub fn invited(name: Str, role: Role = :owner) -> (TestClient, Text) {
  (admin, since) = (signed_in("admin"), checkpoint())
  id = send_invitation(admin, name, role)
  accept_invitation(name, since)
  (signed_in(name), id)
}

// Returns a login owner whom the admin has invited.
pub fn new_owner(name: Str) -> TestClient { invited(name).0 }

// Follows the link in the newest mail to them.
pub fn accept_invitation(name: Str, since: Checkpoint) {
  anonymous().send(Server.reset.set_password(mailed_code(name, since), "a-password"))
}

// Returns the id of their account, which they haven't accepted yet.
pub fn send_invitation(staff: TestClient, name: Str, role: Role = :owner) -> Text {
  staff.send(Server.people.invite(name, "{name}@example.com", role))
  id_of(staff, name)
}

fn id_of(staff: TestClient, name: Str) -> Text {
  everyone = staff.send(Server.people.list())
  copy (everyone.first_where(it => it.email == "{name}@example.com") else panic("not listed")).id
}

test "an admin invites a coordinator, demotes them, and disables them" with scenarios, test_tabs {
  play(() => {
    (office, since) = (signed_in("admin").open_tab("/account"), checkpoint())
    office.click("Team")
    office.type("Their name", "ann")
    office.type("Their email", "ann@example.com")
    office.type("Their role", "coordinator")
    office.click("Invite")
    anonymous().send(Server.reset.set_password(mailed_code("ann", since), "a-password"))

    ann = signed_in("ann")
    expect ann.send(Server.people.list()).size == 2
    office.click("Change ann@example.com")
    office.click("Make owner")
    expect ann.send(Server.people.list()) fails e and e.kind is :forbidden
    office.click("Change ann@example.com")
    office.click("Disable")
    expect ann.send(Server.people.list()) fails e and e.kind is :signed_out
  })
}

test "a coordinator can't give a role, or change their equals or an admin" with scenarios {
  play(() => {
    ((ann, _), _) = (invited("ann", :coordinator), invited("bo", :coordinator))
    inviting = Server.people.invite("cy", "cy@example.com", :coordinator)
    expect ann.send(inviting) fails e and e.kind is :forbidden
    for person in ann.send(Server.people.list()) {
      expect ann.send(Server.people.set_disabled(person.id, true)) fails e and e.kind is :forbidden
    }
  })
}

test "an admin can disable another, even the first, but not themselves" with scenarios {
  play(() => {
    ((ann, ann_id), first) = (invited("ann", :admin), signed_in("admin"))
    ann.send(Server.people.set_disabled(id_of(ann, "admin"), true))
    expect first.send(Server.people.list()) fails e and e.kind is :signed_out
    expect ann.send(Server.people.set_disabled(ann_id, true)) fails e and e.kind is :forbidden
  })
}

test "withdrawing an invitation ends its link, and frees its address" with scenarios, test_tabs {
  play(() => {
    ((cy, _), since) = (invited("cy", :coordinator), checkpoint())
    _ = send_invitation(cy, "ann")
    accepting = Server.reset.set_password(mailed_code("ann", since), "a-password")
    tab = cy.open_tab("/team")
    expect tab.has_text(css(".team"), "ann@example.com · owner · invited")
    tab.click("Change ann@example.com")
    tab.click("Withdraw the invitation")

    expect not tab.has_text(css(".team"), "ann@example.com")
    expect cy.send(Server.owners.list()).map(owner => owner.name) == ["Admin", "cy"]
    expect anonymous().send(accepting) fails e and e.kind is :invalid
    expect new_owner("ann").send(Server.account.me()).name == "ann"
  })
}

test "an invitation that has been accepted can't be withdrawn" with scenarios {
  play(() => {
    (ann, ann_id) = invited("ann")
    expect signed_in("admin").send(Server.people.withdraw(ann_id)) fails e and e.kind is :invalid
    expect ann.send(Server.account.me()).name == "ann"
  })
}

test "an invitee's name is taken, but they can be invited again" with scenarios, test_tabs {
  play(() => {
    admin = signed_in("admin")
    cy = send_invitation(admin, "cy")
    (tab, since) = (admin.open_tab("/team"), checkpoint())
    tab.type("Their name", "Cy")
    tab.type("Their email", "another@example.com")
    tab.click("Invite")
    expect tab.is_visible("Someone else on the team has that name. Add an initial or a nickname.")

    tab.type("Their email", "cy@example.com")
    tab.click("Invite")
    accept_invitation("cy", since)
    expect since.outgoing_calls("MAIL").size == 1
    expect admin.send(Server.people.list()).map(it => it.name) == ["Admin", "Cy"]
    expect id_of(admin, "cy") == cy
  })
}

test "of three people who want one name at once, only one gets it" with scenarios {
  play(() => {
    people = [signed_in("admin"), new_owner("ann"), new_owner("bo")]
    simulate(only: [], () => {
      replies = tasks.map_index(3, i => match i {
        0 => people[0].post_call(Server.people.invite("Sam", "sam@example.com", :owner))
        1 => people[1].post_call(Server.account.rename(Edit.of("ann", "sam")))
        else => people[2].post_call(Server.account.rename(Edit.of("bo", "SAM")))
      })

      expect replies.map(reply => reply.status()).sorted() == [200, 400, 400]
    })
  })
}

// ## Names that look alike
// Each name is drawn as one of a few that really differ, in a disguise. So the model knows which
// are the same without reading them.

table Plain | first: Str | second: Str {
  ann_lee   | "Ann"      | "Lee"
  annlee    | "AnnLee"   | ""
  admin     | "Admin"    | ""
  zoe       | "Zoe"      | "Ng"
  accented  | "Zoë"      | "Ng"
}

table Space   | chars: Str {
  plain       | " "
  doubled     | "  "
  tab         | "\t"
  no_break    | "\u{a0}"
  ideographic | "\u{3000}"
  split       | " \u{200b}\n"
}

table Unseen  | chars: Str {
  nothing     | ""
  space       | "\u{200b}"
  joiner      | "\u{200d}"
  word_joiner | "\u{2060}"
  order_mark  | "\u{feff}"
  soft_hyphen | "\u{ad}"
  direction   | "\u{200e}"
}

data Disguised { plain: Plain, is_upper: Bool, gap: Space, padding: Space?, unseen: Unseen }

fn Disguised.name(self) -> Name {
  (first, padding, unseen) = (@plain.first, @padding?.chars else "", @unseen.chars)
  words: Text = "{first[..1]}{unseen}{first[1..]}{@gap.chars}{@plain.second}"
  cased = if @is_upper { unicode.upper(words) } else { words }
  Name.of("{unseen}{padding}{cased}{padding}") else panic("that's a name")
}

type Naming =
  | add_helper(Disguised)
  | rename_hal(Disguised)
  | invite(Disguised)
  | invite_cy_again(Disguised)
  | rename_bo(Disguised)
  | rename_admin(Disguised)
  | disable_newest
  | start_with_new_admin

// The helpers, or the team.
data Group { names: Map<Text, (Plain, Text)> = Map() }

// Gives the name to `who`, and expects that to be refused just if it's new to them and another's.
fn Group.check(edit self, who: Str, wanted: Disguised, give: fn(Name) fails CallError) {
  name = wanted.name()
  is_taken = @names.get(who)?.1 != name
    and @names.any((other, held) => other != who and held.0 == wanted.plain)
  if is_taken {
    expect give(name) fails e and e.kind is :invalid and e.message.contains("has that name")
    return
  }

  give(name)
  @names[who] = (wanted.plain, name)
}

test "however a name is disguised, it's refused just if another of the same group has it" (
  steps: [Naming; 16],
) with scenarios {
  set_time_limit(2m)
  play(() => {
    (admin, (bo, _)) = (signed_in("admin"), invited("bo"))
    hal = add_helper(admin, "Hal", none)
    var newest = send_invitation(admin, "cy"), helpers = Group {}, team = Group {}
    cy = copy newest
    team.names["admin"] = (Plain.admin, "Admin")
    for number, step in steps {
      who: Text = "new{number}"
      match step {
        :add_helper(it) => helpers.check(who, it, name => _ = add_helper(admin, name, none))
        :rename_hal(it) => helpers.check("hal", it, name => rename_helper(admin, hal, name))
        :invite(it) => team.check(who, it, name => {
          admin.send(Server.people.invite(name, "{who}@example.com", :owner))
          newest = id_of(admin, who)
        })
        :invite_cy_again(it) => team.check("cy", it, name => {
          admin.send(Server.people.invite(name, "cy@example.com", :owner))
        })
        :rename_bo(it) => team.check("bo", it, name => rename_to(bo, name))
        :rename_admin(it) => team.check("admin", it, name => rename_to(admin, name))
        :disable_newest => if newest != cy { admin.send(Server.people.set_disabled(newest, true)) }
        :start_with_new_admin => {
          kill()
          start(["ADMIN_EMAIL={who}@example.com"])
          expect signed_in(who).send(Server.account.me()).name == "Admin"
          team.names[who] = (Plain.admin, "Admin")
        }
      }
    }
  })
}

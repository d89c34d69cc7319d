// Scenes get their users from `joined`, `signed_in` and `join_by_form`, and from people.tests.
import test_tabs { BrowserTab, css, open_tab }
import server/scenarios { Reply, TestClient, anonymous, as_user, checkpoint, wait }
import ./mailbox { mailed_code }
import ./main { play }
import ./people { invited }

// `Server.FILE.NAME(…)` makes the call that the page would. A client's `send` sends it and returns
// the result, or fails as it would on the page. `post_call` returns the whole reply.
pub fn joined(name: Str) -> TestClient {
  if not anyone_may_join { return invited(name).0 }
  since = checkpoint()
  _ = post_join(name, none)
  as_user(name).with_login(post_join(name, mailed_code(name, since)))
}

fn post_join(name: Str, code: Text?) -> Reply {
  anonymous().post_call(Server.account.join(name, "{name}@example.com", "a-password", code))
}

// The settings in `play` add an admin, who is `signed_in("admin")`.
pub fn signed_in(name: Str) -> TestClient {
  signing_in = Server.account.sign_in("{name}@example.com", "a-password")
  as_user(name).with_login(anonymous().post_call(signing_in))
}

pub fn join_by_form(tab: BrowserTab, name: Str) {
  if not anyone_may_join {
    _ = invited(name)
    return sign_in_by_form(tab, name, "a-password")
  }

  tab.click("Create an account")
  tab.type("Email", "{name}@example.com")
  tab.type("Name", name)
  tab.type("Password", "a-password")
  since = checkpoint()
  tab.click("Join")
  tab.type("Code", mailed_code(name, since))
  tab.click("Join")
}

pub fn sign_in_by_form(tab: BrowserTab, name: Str, password: Str) {
  tab.type("Email", "{name}@example.com")
  tab.type("Password", password)
  tab.click("Sign in")
}

test "signing in takes the right password, which its owner can change" with scenarios, test_tabs {
  play(() => {
    (_, tab) = (joined("ann"), open_tab("/"))
    sign_in_by_form(tab, "ann", "a-wrong-one")
    expect tab.is_visible("Those details don't match an account.")
    sign_in_by_form(tab, "ann", "a-password")
    tab.visit("/account")
    tab.type("Current password", "a-password")
    tab.type("New password", "another-password")
    tab.click("Change password")
    expect tab.is_visible("Your password has been changed.")
  })
}

test "a request to join is refused, and the sign-in form offers none" with scenarios, test_tabs {
  play(() => {
    since = checkpoint()
    joining = Server.account.join("bo", "bo@example.com", "a-password", each(none, some("123456")))
    reply = anonymous().post_call(joining)
    expect reply.status() == 403 and reply.contains("You need an invitation to join.")

    wait(1m)
    expect since.outgoing_calls("MAIL") == []
    expect signed_in("admin").send(Server.people.list()).map(person => person.name) == ["Admin"]
    expect anonymous().send(Server.account.sign_in("bo@example.com", "a-password")) fails _
    expect open_tab("/").texts(css("button")) == ["Sign in"]
  })
}

test "the first admin gives themselves a name" with scenarios, test_tabs {
  play(() => {
    tab = signed_in("admin").open_tab("/account")
    tab.type("Name", "Priya Nair")
    tab.click("Save name")
    expect tab.has_text(css("a.account"), "Priya Nair")
  })
}

pub fn rename_to(user: TestClient, name: UserName) {
  _ = user.send(Server.account.rename(Edit.of(user.send(Server.account.me()).name, name)))
}

test "nobody takes the name of someone else on the team" with scenarios, test_tabs {
  play(() => {
    tab = joined("bo").open_tab("/account")
    tab.type("Name", "admin")
    tab.click("Save name")
    expect tab.texts(css("fieldset .field-error"))
      == ["Someone else on the team has that name. Add an initial or a nickname."]
    tab.type("Name", "BO")
    tab.click("Save name")
    expect tab.has_text(css("a.account"), "BO")
  })
}

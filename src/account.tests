// Scenes get their users from `signed_in` here, and from `new_owner` and `invited` in people.tests.
import test_tabs { BrowserTab, css, open_tab }
import server/scenarios { TestClient, anonymous, as_user, checkpoint, wait }
import ./main { play }
import ./people { new_owner }

// The settings in `play` add an admin, who is `signed_in("admin")`.
//
// `Server.FILE.NAME(…)` makes the call that the page would. A client's `send` sends it and returns
// the result, or fails as it would on the page. `post_call` returns the whole reply.
pub fn signed_in(name: Str) -> TestClient {
  signing_in = Server.account.sign_in("{name}@example.com", "a-password")
  as_user(name).with_login(anonymous().post_call(signing_in))
}

pub fn sign_in_by_form(tab: BrowserTab, name: Str, password: Str) {
  tab.type("Email", "{name}@example.com")
  tab.type("Password", password)
  tab.click("Sign in")
}

test "signing in takes the right password, which its owner can change" with scenarios, test_tabs {
  play(() => {
    (_, tab) = (new_owner("ann"), open_tab("/"))
    sign_in_by_form(tab, "ann", "a-wrong-one")
    expect tab.is_visible("Those details don't match an account.")
    sign_in_by_form(tab, "ann", "a-password")
    tab.visit("/account")
    tab.type("Current password", "a-password")
    tab.type("New password", "another-password")
    tab.click("Change password")
    expect tab.is_visible("Your password has been changed.")
  })
}

test "a request to join is refused, and the sign-in form offers none" with scenarios, test_tabs {
  play(() => {
    since = checkpoint()
    code = each("", `,"code":"123456"`)
    body = `{"name":"bo","email":"bo@example.com","password":"a-password"` + code + "}"
    reply = anonymous().post("/_calls/account/join", body)
    expect reply.status() == 403 and reply.contains("You need an invitation to join.")

    wait(1m)
    expect since.outgoing_calls("MAIL") == []
    expect signed_in("admin").send(Server.people.list()).map(person => person.name) == ["Admin"]
    expect anonymous().send(Server.account.sign_in("bo@example.com", "a-password")) fails _
    expect open_tab("/").texts(css("button")) == ["Sign in"]
  })
}

test "the first admin gives themselves a name" with scenarios, test_tabs {
  play(() => {
    tab = signed_in("admin").open_tab("/account")
    tab.type("Name", "Priya Nair")
    tab.click("Save name")
    expect tab.has_text(css("a.account"), "Priya Nair")
  })
}

pub fn rename_to(user: TestClient, name: Name) {
  _ = user.send(Server.account.rename(Edit.of(user.send(Server.account.me()).name, name)))
}

test "nobody takes the name of someone else on the team" with scenarios, test_tabs {
  play(() => {
    tab = new_owner("bo").open_tab("/account")
    tab.type("Name", "admin")
    tab.click("Save name")
    expect tab.texts(css("fieldset .field-error"))
      == ["Someone else on the team has that name. Add an initial or a nickname."]
    tab.type("Name", "BO")
    tab.click("Save name")
    expect tab.has_text(css("a.account"), "BO")
  })
}

import calls { Edit }
import server/access_test { Customer }
import server/request_search
import server/scenarios { TestClient, anonymous, checkpoint }
import server/two_worlds
import ./account { signed_in }
import ./broadcasts { add_broadcast, set_zone }
import ./dates { march }
import ./days_off { enter_absence, set_weekly_off }
import ./helpers { add_helper, remove_helper }
import ./logins { Details, add_login, remove_login }
import ./mailbox { mailed_code }
import ./main { play }
import ./owners { account_id, handing_over }
import ./passwords { confirm, tell }
import ./people { invited, new_owner, send_invitation }
import ./reports
import ./reset

// This fails if a user can see or change what's another's, or use what's only for staff. It finds
// each export by itself, so only what the whole team is meant to share is listed here.
test "each route keeps users apart" with scenarios {
  set_time_limit(5m)
  access_test.run(play, set_up_users, [
    :shared("/_calls/account/join"),
    :shared("/_calls/reset/*"),
    :shared("/_calls/broadcasts/schedule"),
    :shared("/_calls/owners/list"),
    :shared_input("POST /_calls/owners/hand_over", "owner_id"),
    :grants_access("POST /_calls/owners/hand_over"),
    :shared("/_calls/helpers/list"),
    :shared("/_calls/helpers/add"),
    :shared_input("POST /_calls/passwords/record_told", "helper_ids"),
    :shared_input("POST /_calls/passwords/confirm_change", "helper_ids"),
    :shared_input("POST /_calls/passwords/stop_waiting", "helper_id"),
  ])
}

// The test above lets a `:shared` route send anything. This one plays a scene twice, changing only
// a secret, and fails if any route then sends an outsider something different.
test "only staff can tell what a member's email address is" with scenarios {
  set_time_limit(5m)
  two_worlds.run(play, worlds => {
    (admin, (bo, _)) = (signed_in("admin"), invited("bo"))
    _ = worlds.secretly_either(
      owner: admin,
      outsiders: [bo, anonymous()],
      () => admin.post_call(Server.people.invite("Ann", "ann@example.com", :owner)),
      () => admin.post_call(Server.people.invite("Ann", "amy@example.com", :owner)),
    )
    try_setting_zone([bo, anonymous()])
  })
}

// `two_worlds` can't make this call up, since its Edit has to begin from the saved zone.
fn try_setting_zone(outsiders: [TestClient]) {
  setting = Server.broadcasts.set_time_zone(Edit.of(some("UTC"), some("Asia/Tokyo")))
  for outsider in outsiders { expect outsider.post_call(setting).status() is 401 | 403 }
}

test "an owner can't tell who knows the password of someone else's login" with scenarios {
  set_time_limit(5m)
  two_worlds.run(play, worlds => {
    (admin, ann, bo) = (signed_in("admin"), new_owner("ann"), new_owner("bo"))
    (hal, ida) = (add_helper(admin, "Hal", march(5)), add_helper(admin, "Ida", march(9)))
    justgiving = add_login(bo, "JustGiving")
    tell(bo, justgiving, [hal])
    tiktok = add_login(ann, "TikTok")
    _ = worlds.secretly_either(
      owner: ann,
      outsiders: [bo, anonymous()],
      () => ann.post_call(Server.passwords.record_told(tiktok, [hal])),
      () => ann.post_call(Server.passwords.record_told(tiktok, [ida])),
    )
    confirm(bo, justgiving, march(1), [hal, ida])
    try_setting_zone([bo, anonymous()])
  })
}

test "an owner can't tell that someone else has a login" with scenarios {
  set_time_limit(5m)
  two_worlds.run(play, worlds => {
    (admin, ann, bo) = (signed_in("admin"), new_owner("ann"), new_owner("bo"))
    (hal, justgiving) = (add_helper(admin, "Hal", march(5)), add_login(bo, "JustGiving"))
    _ = worlds.secretly(
      owner: ann,
      outsiders: [bo, anonymous()],
      () => ann.post_call(Server.logins.add(Details { name: "TikTok" })),
    )
    confirm(bo, justgiving, march(1), [hal])
    try_setting_zone([bo, anonymous()])
  })
}

test "an owner can't tell when someone else is off, but on the day that needs cover"
    with scenarios {
  set_time_limit(5m)
  two_worlds.run(play, worlds => {
    (admin, ann, bo) = (signed_in("admin"), new_owner("ann"), new_owner("bo"))
    (hal, justgiving) = (add_helper(admin, "Hal", march(5)), add_login(bo, "JustGiving"))
    tell(bo, justgiving, [hal])
    set_weekly_off(bo, "bo", [1, 6, 7])  // so that it needs cover on March 6
    ann_id = account_id(ann, "ann")
    _ = worlds.secretly(
      owner: ann,
      outsiders: [bo, anonymous()],
      () => ann.post_call(Server.days_off.add_absence(ann_id, march(7), march(20))),
    )
    confirm(bo, justgiving, march(1), [hal])
    try_setting_zone([bo, anonymous()])
  })
}

// A route that lacks a refusal would break a rule, and the person would be told only of a fault.
test "no request breaks a rule or panics" (seed: request_search.Seed) with scenarios {
  set_time_limit(10m)

  // A request to join is always refused, so it never saves. account.tests has the refusal.
  request_search.run(play, seed, set_up_users, except: ["POST /_calls/account/join"])
}

// List what a lower role may use after `except`, so that a route that's added later is refused too.
const only_for_admins = """
  /_calls/people/* except /_calls/people/list /_calls/people/invite /_calls/people/withdraw
  /_calls/people/set_disabled
  """

// This is called for each of two users, on one server. If the test can't make an export work, it
// prints a line to add here, and a release waits for that.
fn set_up_users(name: Str) -> Customer {
  (user, signed_out, admin) = (new_owner(name), new_owner("old-{name}"), signed_in("admin"))
  expect signed_out.post("/_calls/sign_out", "").status() == 204
  ((clerk, _), (leaver, leaver_id)) =
    (invited("clerk-{name}", :coordinator), invited("left-{name}", :coordinator))
  remove_login(user, add_login(user, "{name}'s old login"))
  helpers = [1, 2].map(number => add_helper(admin, "Helper {name[0]}-{number}", march(5)))
  set_zone(admin, "Europe/London")
  login = add_login(user, "{name}'s login")
  set_up_edit(user, login)
  tell(user, login, helpers)
  confirm(user, login, march(1), helpers)
  user.send(handing_over(user, add_login(user, "A spare login"), leaver_id))
  set_up_repeat(user, admin, name)
  set_up_days_off(user, name)
  set_up_spares(admin, name)
  add_broadcast(admin, march(Int(name[0])))  // Each user needs a day of their own.
  Customer {
    people: [user],
    staff: [copy admin, copy clerk],  // They may see every user's data.
    staff_only: [
      "/_calls/people/*", "/_calls/helpers/update", "/_calls/helpers/remove",
      "/_calls/broadcasts/add", "/_calls/broadcasts/remove", "/_calls/broadcasts/set_time_zone",
      "/_calls/broadcasts/time_zones",
    ],
    refused: [(signed_out, "/_calls/account/me"), (clerk, only_for_admins)],
    leavers: [(leaver, admin.new_call(Server.people.set_disabled(leaver_id, true)))],
  }
}

// The edits that the test makes up often repeat a name, and are refused.
fn set_up_edit(user: TestClient, login_id: Str) {
  was = user.send(Server.reports.one(login_id)).details
  edited = Details { ..was, kind: :other, days_allowed: 5 }
  _ = user.send(Server.logins.update(login_id, Edit.of(was, edited)))
}

// Only a handover can leave one owner with two logins of the same name.
fn set_up_repeat(user: TestClient, admin: TestClient, name: Str) {
  hidden = add_login(admin, "{name}'s repeat")
  _ = add_login(user, "{name}'s repeat")
  admin.send(handing_over(admin, hidden, account_id(admin, name)))
}

fn set_up_days_off(user: TestClient, name: Str) {
  set_weekly_off(user, name, [6, 7])
  for first in [8, 9] { enter_absence(user, name, first, 12) }
  mine = user.send(Server.days_off.mine())
  user.send(Server.days_off.remove_absence(mine.person_id, mine.rota.absences[0].id))
}

// The search seldom gets these routes to save by chance. So each is sent once, and is left
// something more to work on.
fn set_up_spares(admin: TestClient, name: Str) {
  spare_helpers = [1, 2].map(number => add_helper(admin, "Spare {name[0]}-{number}", none))
  remove_helper(admin, spare_helpers[0])
  since = checkpoint()
  invitees = [1, 2].map(number => send_invitation(admin, "invitee{number}-{name}"))
  admin.send(Server.people.set_role(invitees[0], :coordinator))
  admin.send(Server.people.withdraw(invitees[0]))

  // A link works once, so this shows the search one without using it up.
  code = mailed_code("invitee2-{name}", since)
  expect anonymous().send(Server.reset.set_password(code, "short")) fails e and e.kind is :invalid
}

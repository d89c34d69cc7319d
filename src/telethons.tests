// The telethons that scenes start from.
import server/scenarios { TestClient }
import ./account { signed_in }
import ./broadcasts { add_broadcast }
import ./dates { march }
import ./days_off { set_weekly_off }
import ./helpers { add_helper }
import ./logins { add_login }
import ./passwords { tell }
import ./people { new_owner }
import ./state { DaysAllowed, Name }

// The admin, and two login owners.
pub data Telethon {
  admin: TestClient,
  ann: TestClient,
  bo: TestClient,
  ids: Map<Text, Text> = Map(),  // of the helpers and the logins, by name
}

// Each helper has a name, and perhaps a last day in March.
pub fn Telethon.new(helpers: [(Name, Int?)]) -> Telethon {
  var team = Telethon { admin: signed_in("admin"), ann: new_owner("ann"), bo: new_owner("bo") }
  for (name, last_day) in helpers {
    team.ids[name] = add_helper(team.admin, name, last_day.map(day => march(day)))
  }

  team
}

pub fn Telethon.id(self, name: Str) -> Text { @ids.get(name) else panic("there's no such name") }

// Adds a login, and tells its password to these helpers.
pub fn Telethon.share_login(
  edit self,
  owner: TestClient,
  name: Name,
  days_allowed: DaysAllowed,
  known_to: [Str],
) {
  @ids[name] = add_login(owner, name, days_allowed)
  tell(owner, @id(name), known_to.map(helper => @id(helper)))
}

// A telethon that's on air from the 12th to the 14th.
//
// | Login | Owner | Days | Known to, with their last days |
// |-|-|-|-|
// | Instagram | ann | 3 | Hal (3rd), Ida (5th), Jo (6th), Kit (11th), Lee (14th), Max (none) |
// | JustGiving | bo | 2 | Gus (Feb 20), Ida (5th), Max (none) |
// | TikTok | ann | 7 | Max (none) |
pub fn telethon() -> Telethon {
  var team = Telethon([
    ("Gus", -8), ("Hal", 3), ("Ida", 5), ("Jo", 6), ("Kit", 11), ("Lee", 14), ("Max", none),
  ])

  add_broadcast(team.admin, march(12), march(14))
  team.share_login(team.ann, "Instagram", 3, ["Max", "Lee", "Kit", "Jo", "Ida", "Hal"])
  team.share_login(team.bo, "JustGiving", 2, ["Gus", "Ida", "Max"])
  team.share_login(team.ann, "TikTok", 7, ["Max"])
  team
}

// Ann owns Instagram, which is the only login, and all of these helpers know its password.
pub fn instagram_only(days_allowed: DaysAllowed, helpers: [(Name, Int?)]) -> Telethon {
  var team = Telethon(helpers)
  team.share_login(team.ann, "Instagram", days_allowed, helpers.map(helper => helper.0[..]))
  team
}

// The same, with Ann off on Saturdays and Sundays.
pub fn weekends_off(days_allowed: DaysAllowed, helpers: [(Name, Int?)]) -> Telethon {
  team = instagram_only(days_allowed, helpers)
  set_weekly_off(team.ann, "ann", [6, 7])
  team
}

// What the screens show of each login.
import server/backend { User }
import ./access
import ./access { VisibleLogin }
import ./account
import ./logins { Details }
import ./passwords { Holder }
import ./state { State }

pub data Report {
  key id: Text,
  details: Details,
  owner: Text,
  is_mine: Bool,
  holders: List<Holder>,
}

export query all(user: User, db: State) -> List<Report> {
  access.logins(db, user).map(visible => report(db, user, visible))
}

export query one(user: User, db: State, id: Text) -> Report {
  report(db, user, access.login(db, user, id))
}

fn report(db: State, user: User, visible: VisibleLogin) -> Report {
  Report {
    id: visible.id,
    details: Details(visible.login),
    owner: account.name_of(db, visible.owner_id),
    is_mine: access.owns(user, visible),
    holders: passwords.holders(db, visible.login),
  }
}

// What the screens show of each login.
import time
import server/backend { Now, User }
import ./access
import ./access { VisibleLogin }
import ./account
import ./logins { Details }
import ./passwords { Knowledge }
import ./state { State }

pub data Report {
  key id: Text,
  details: Details,
  owner: Text,
  is_mine: Bool,
  today: time.Date,
  knowledge: Knowledge,
}

export query all(user: User, now: Now, db: State) -> List<Report> {
  today = db.today(now)
  access.logins(db, user).map(visible => report(db, user, visible, today))
}

export query one(user: User, now: Now, db: State, id: Text) -> Report {
  report(db, user, access.login(db, user, id), db.today(now))
}

fn report(db: State, user: User, visible: VisibleLogin, today: time.Date) -> Report {
  Report {
    id: visible.id,
    details: Details(visible.login),
    owner: account.name_of(db, visible.owner_id),
    is_mine: access.owns(user, visible),
    today,
    knowledge: Knowledge(db, visible.id, visible.login),
  }
}

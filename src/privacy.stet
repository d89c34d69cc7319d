// Proves that asking for a login gives away nothing of someone else's. Nothing calls this code.
import server/backend { Now, User }
import server/private_rows { Private }
import ./history
import ./reports
import ./state { Login, State }

type Outcome<T, E> = replied(T) | refused(E)

fn outcome<T, E>(ask: fn() -> T fails E) -> Outcome<T, E> {
  :replied(ask() catch refusal { return :refused(refusal) })
}

// Adding, editing or removing another owner's login makes no difference to the reply, or to the
// refusal, that anyone but a coordinator gets when they ask for its report or its history.
pub fn hidden_login_looks_like_none(
  edit db: State,
  user: User,
  now: Now,
  id: Text,
  other: Private<Login>?,
) -> ProofOnly<Bool> fails nothing {
  claim result

  if user.role >= 1 or db.logins.get(id)?.owner == user.id or other?.owner == user.id {
    return proof_only(true)
  }

  report = outcome(() => reports.one(user, now, db, id))
  entries = outcome(() => history.of_login(user, db, id))
  if other is some(row) { db.logins.put(id, row) } else { db.logins.remove(id) }
  later_report = outcome(() => reports.one(user, now, db, id))
  later_entries = outcome(() => history.of_login(user, db, id))
  proof_only(identical(report, later_report) and identical(entries, later_entries))
}

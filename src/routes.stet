// The server's routes.
import server/backend
import server/http
import ./account
import ./account_mail
import ./broadcasts
import ./days_off
import ./helpers
import ./history
import ./logins
import ./mail_schedule
import ./owners
import ./passwords
import ./people
import ./reports
import ./reset
import ./state { database }

// To keep one user from filling the server, add `calls_per_tenant` (`stet doc OVERLOAD`).
pub fn config() -> http.Config {
  http.Config {
    logged_params: ["id"],  // The log shows each mutation's id, so it mustn't be a secret.
  }
}

// A file's add_routes serves its queries and mutations.
pub fn add(edit router: backend.Router) {
  account.add_routes(edit router)
  broadcasts.add_routes(edit router)
  days_off.add_routes(edit router)
  helpers.add_routes(edit router)
  history.add_routes(edit router)
  logins.add_routes(edit router)
  owners.add_routes(edit router)
  passwords.add_routes(edit router)
  people.add_routes(edit router)
  reports.add_routes(edit router)
  reset.add_routes(edit router)
  backend.add_sign_out(edit router, database)
  mail_schedule.add_jobs(edit router)
  router.background(() => account_mail.send_links(database))
}

// Says who sent each request.
pub fn identify(request: backend.Credentials) -> backend.Identity {
  backend.identify(request, database.members())
}

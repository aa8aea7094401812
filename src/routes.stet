// The server's routes.
import server/backend
import server/http
import ./account
import ./account_mail
import ./booking
import ./closures
import ./house_rules
import ./loads
import ./machines
import ./notice_mail
import ./notices
import ./oversight
import ./people
import ./reset
import ./right_now
import ./running_late
import ./schedule
import ./state { database }

// To keep one user from filling the server, add `calls_per_tenant` (`stet doc OVERLOAD`).
pub fn config() -> http.Config {
  http.Config {
    logged_params: ["id"],  // The log shows each mutation's id, so it mustn't be a secret.
  }
}

// A file's add_routes serves its queries and mutations.
pub fn add(edit router: backend.Router) {
  account.add_routes(edit router)
  booking.add_routes(edit router)
  closures.add_routes(edit router)
  house_rules.add_routes(edit router)
  loads.add_routes(edit router)
  machines.add_routes(edit router)
  notices.add_routes(edit router)
  oversight.add_routes(edit router)
  people.add_routes(edit router)
  reset.add_routes(edit router)
  right_now.add_routes(edit router)
  running_late.add_routes(edit router)
  schedule.add_routes(edit router)
  backend.add_sign_out(edit router, database)
  router.background(() => account_mail.send_codes(database))
  router.background(() => account_mail.send_links(database))
  router.background(() => notice_mail.send_queued())
}

// Says who sent each request.
pub fn identify(request: backend.Credentials) -> backend.Identity {
  backend.identify(request, database.members())
}

// The server's routes.
import server/backend
import server/http
import ./account
import ./account_mail
import ./advice
import ./log
import ./logging
import ./parks
import ./people
import ./plan
import ./plantings
import ./reset
import ./rounds
import ./rule
import ./sample
import ./state { database }
import ./stops
import ./summary
import ./trees
import ./trucks

// To keep one user from filling the server, add `calls_per_tenant` (`stet doc OVERLOAD`).
pub fn config() -> http.Config {
  http.Config {
    logged_params: ["id"],  // The log shows each mutation's id, so it mustn't be a secret.
  }
}

// A file's add_routes serves its queries and mutations.
pub fn add(edit router: backend.Router) {
  account.add_routes(edit router)
  advice.add_routes(edit router)
  log.add_routes(edit router)
  logging.add_routes(edit router)
  parks.add_routes(edit router)
  people.add_routes(edit router)
  plan.add_routes(edit router)
  plantings.add_routes(edit router)
  reset.add_routes(edit router)
  rounds.add_routes(edit router)
  rule.add_routes(edit router)
  sample.add_routes(edit router)
  stops.add_routes(edit router)
  summary.add_routes(edit router)
  trees.add_routes(edit router)
  trucks.add_routes(edit router)
  backend.add_sign_out(edit router, database)
  router.background(() => account_mail.send_links(database))
}

// Says who sent each request.
pub fn identify(request: backend.Credentials) -> backend.Identity {
  backend.identify(request, database.members())
}

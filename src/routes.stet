// The server's routes.
import server/backend
import server/http
import ./account
import ./account_mail
import ./faults
import ./fieldwork
import ./handovers
import ./jobs
import ./notice_mail
import ./overruns
import ./people
import ./requests
import ./reset
import ./reviews
import ./state { database }
import ./turners
import ./valves
import ./widenings

// To keep one user from filling the server, add `calls_per_tenant` (`stet doc OVERLOAD`).
pub fn config() -> http.Config {
  http.Config {
    logged_params: ["id"],  // The log shows each mutation's id, so it mustn't be a secret.
  }
}

// A file's add_routes serves its queries and mutations.
pub fn add(edit router: backend.Router) {
  account.add_routes(edit router)
  faults.add_routes(edit router)
  fieldwork.add_routes(edit router)
  handovers.add_routes(edit router)
  jobs.add_routes(edit router)
  overruns.add_routes(edit router)
  people.add_routes(edit router)
  requests.add_routes(edit router)
  reset.add_routes(edit router)
  reviews.add_routes(edit router)
  turners.add_routes(edit router)
  valves.add_routes(edit router)
  widenings.add_routes(edit router)
  backend.add_sign_out(edit router, database)
  notice_mail.add_to(edit router)
  router.background(() => account_mail.send_codes(database))
  router.background(() => account_mail.send_links(database))
}

// Says who sent each request.
pub fn identify(request: backend.Credentials) -> backend.Identity {
  backend.identify(request, database.members())
}

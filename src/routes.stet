// The server's routes.
import server/backend
import server/http
import ./account
import ./account_mail
import ./board
import ./candidates
import ./closing
import ./decisions
import ./follow_ups
import ./handover
import ./jobs
import ./opt_outs
import ./pass_rates
import ./people
import ./request_mail
import ./requests
import ./reset
import ./results
import ./scorecards
import ./state { database }

// To keep one user from filling the server, add `calls_per_tenant` (`stet doc OVERLOAD`).
pub fn config() -> http.Config {
  http.Config {
    logged_params: ["id"],  // The log shows each mutation's id, so it mustn't be a secret.
  }
}

// A file's add_routes serves its queries and mutations.
pub fn add(edit router: backend.Router) {
  account.add_routes(edit router)
  board.add_routes(edit router)
  candidates.add_routes(edit router)
  closing.add_routes(edit router)
  decisions.add_routes(edit router)
  follow_ups.add_routes(edit router)
  handover.add_routes(edit router)
  jobs.add_routes(edit router)
  opt_outs.add_routes(edit router)
  pass_rates.add_routes(edit router)
  people.add_routes(edit router)
  requests.add_routes(edit router)
  reset.add_routes(edit router)
  results.add_routes(edit router)
  scorecards.add_routes(edit router)
  backend.add_sign_out(edit router, database)
  router.background(() => account_mail.send_links(database))
  router.background(() => request_mail.send_new_requests())
  router.background(() => request_mail.send_ended_requests())
}

// Says who sent each request.
pub fn identify(request: backend.Credentials) -> backend.Identity {
  backend.identify(request, database.members())
}

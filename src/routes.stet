// The server's routes.
import server/backend
import server/http
import ./account
import ./account_mail
import ./agreement
import ./appeal_counts
import ./appeal_queue
import ./appeals
import ./case_log
import ./flags
import ./forum
import ./house_rules
import ./invitations
import ./limits
import ./notes
import ./people
import ./reset
import ./reviews
import ./splits
import ./staffing
import ./state { database }

// To keep one user from filling the server, add `calls_per_tenant` (`stet doc OVERLOAD`).
pub fn config() -> http.Config {
  http.Config {
    logged_params: ["id"],  // The log shows each mutation's id, so it mustn't be a secret.
  }
}

// A file's add_routes serves its queries and mutations.
pub fn add(edit router: backend.Router) {
  account.add_routes(edit router)
  agreement.add_routes(edit router)
  appeal_counts.add_routes(edit router)
  appeal_queue.add_routes(edit router)
  appeals.add_routes(edit router)
  case_log.add_routes(edit router)
  flags.add_routes(edit router)
  forum.add_routes(edit router)
  house_rules.add_routes(edit router)
  limits.add_routes(edit router)
  notes.add_routes(edit router)
  people.add_routes(edit router)
  reset.add_routes(edit router)
  reviews.add_routes(edit router)
  splits.add_routes(edit router)
  staffing.add_routes(edit router)
  backend.add_sign_out(edit router, database)
  router.background(() => account_mail.send_codes(database))
  router.background(() => account_mail.send_links(database))
  router.background(() => invitations.clear_the_rest())
}

// Says who sent each request.
pub fn identify(request: backend.Credentials) -> backend.Identity {
  backend.identify(request, database.members())
}

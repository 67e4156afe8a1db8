// The server's routes.
import server/backend
import server/http
import ./account
import ./account_mail
import ./campaigns
import ./corrections
import ./figures
import ./handovers
import ./history
import ./home
import ./notices
import ./partners
import ./people
import ./reset
import ./round_notices
import ./rounds
import ./seat_notices
import ./seats
import ./stages
import ./statements
import ./state { database }

// To keep one user from filling the server, add `calls_per_tenant` (`stet doc OVERLOAD`).
pub fn config() -> http.Config {
  http.Config {
    logged_params: ["id"],  // The log shows each mutation's id, so it mustn't be a secret.
  }
}

// A file's add_routes serves its queries and mutations.
pub fn add(edit router: backend.Router) {
  account.add_routes(edit router)
  campaigns.add_routes(edit router)
  corrections.add_routes(edit router)
  figures.add_routes(edit router)
  handovers.add_routes(edit router)
  history.add_routes(edit router)
  home.add_routes(edit router)
  partners.add_routes(edit router)
  people.add_routes(edit router)
  reset.add_routes(edit router)
  rounds.add_routes(edit router)
  seats.add_routes(edit router)
  stages.add_routes(edit router)
  statements.add_routes(edit router)
  backend.add_sign_out(edit router, database)
  router.background(() => account_mail.send_codes(database))
  router.background(() => account_mail.send_links(database))
  router.background(() => notices.send_all())
  router.background(() => round_notices.send_all())
  router.background(() => seat_notices.send_all())
}

// Says who sent each request.
pub fn identify(request: backend.Credentials) -> backend.Identity {
  backend.identify(request, database.members())
}

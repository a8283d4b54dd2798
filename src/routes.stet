// The server's routes.
import server/backend
import server/http
import ./account
import ./account_mail
import ./careers
import ./corrections
import ./decisions
import ./games
import ./notices
import ./office
import ./opponents
import ./people
import ./players
import ./rankings
import ./reports
import ./reset
import ./state { database }
import ./warnings

pub fn config() -> http.Config {
  http.Config {
    logged_params: ["id"],  // The log shows each mutation's id, so it mustn't be a secret.
  }
}

// A file's add_routes serves its queries and mutations.
pub fn add(edit router: backend.Router) {
  account.add_routes(edit router)
  careers.add_routes(edit router)
  corrections.add_routes(edit router)
  decisions.add_routes(edit router)
  games.add_routes(edit router)
  notices.add_routes(edit router)
  office.add_routes(edit router)
  opponents.add_routes(edit router)
  people.add_routes(edit router)
  players.add_routes(edit router)
  rankings.add_routes(edit router)
  reports.add_routes(edit router)
  reset.add_routes(edit router)
  warnings.add_routes(edit router)
  backend.add_sign_out(edit router, database)
  router.background(() => account_mail.send_codes(database))
  router.background(() => account_mail.send_links(database))
}

// Says who sent each request.
pub fn identify(request: backend.Credentials) -> backend.Identity {
  backend.identify(request, database.members())
}

// The server's routes.
import server/backend
import server/http
import ./account
import ./account_mail
import ./game_lists
import ./games
import ./insurance
import ./matches
import ./people
import ./rematch
import ./reset
import ./robots
import ./seats
import ./setup
import ./stand_ins
import ./state { database }
import ./turns

// To keep one user from filling the server, add `calls_per_tenant` (`stet doc OVERLOAD`).
pub fn config() -> http.Config {
  http.Config {
    logged_params: ["id"],  // The log shows each mutation's id, so it mustn't be a secret.
  }
}

// A file's add_routes serves its queries and mutations.
pub fn add(edit router: backend.Router) {
  account.add_routes(edit router)
  game_lists.add_routes(edit router)
  games.add_routes(edit router)
  insurance.add_routes(edit router)
  matches.add_routes(edit router)
  people.add_routes(edit router)
  rematch.add_routes(edit router)
  reset.add_routes(edit router)
  robots.add_routes(edit router)
  seats.add_routes(edit router)
  setup.add_routes(edit router)
  stand_ins.add_routes(edit router)
  turns.add_routes(edit router)
  backend.add_sign_out(edit router, database)
  database.background(edit router, operator => robots.run(operator))
  router.background(() => account_mail.send_codes(database))
  router.background(() => account_mail.send_links(database))
}

// Says who sent each request.
pub fn identify(request: backend.Credentials) -> backend.Identity {
  backend.identify(request, database.members())
}

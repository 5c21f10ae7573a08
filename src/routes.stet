// The server's routes.
import server/backend
import server/http
import server/verbs { Verbs }
import ./account
import ./ageing
import ./ageing_csv
import ./board
import ./carried
import ./evidence
import ./ledger
import ./password_mail
import ./pasting
import ./people
import ./preparing
import ./reset
import ./review
import ./rulings
import ./sheets
import ./state { database }

// To keep one user from filling the server, add `calls_per_tenant` (`stet doc OVERLOAD`).
pub fn config() -> http.Config {
  http.Config {
    logged_params: ["id"],  // The log shows each mutation's id, so it mustn't be a secret.
  }
}

// A file's add_routes serves its queries and mutations.
pub fn add(edit router: backend.Router) {
  account.add_routes(edit router)
  ageing.add_routes(edit router)
  board.add_routes(edit router)
  carried.add_routes(edit router)
  evidence.add_routes(edit router)
  ledger.add_routes(edit router)
  pasting.add_routes(edit router)
  people.add_routes(edit router)
  preparing.add_routes(edit router)
  reset.add_routes(edit router)
  review.add_routes(edit router)
  rulings.add_routes(edit router)
  sheets.add_routes(edit router)
  router.read("GET /open-items.csv", ageing_csv.download)
  router.stream("GET /files/:account_id/:month/:file_id", evidence.send)
  backend.add_sign_out(edit router, database)
  router.background(() => password_mail.send_links(database))
}

// Says who sent each request.
pub fn identify(request: backend.Credentials) -> backend.Identity {
  backend.identify(request, database.members())
}

// The server's routes.
import server/backend
import server/http
import ./account
import ./account_mail
import ./daybook
import ./entries
import ./my_pieces
import ./notes
import ./ovens
import ./people
import ./pickups
import ./reset
import ./runs
import ./sample_day
import ./sheets
import ./state { database }

// To keep one user from filling the server, add `calls_per_tenant` (`stet doc OVERLOAD`).
pub fn config() -> http.Config {
  http.Config {
    logged_params: ["id"],  // The log shows each mutation's id, so it mustn't be a secret.
  }
}

// A file's add_routes serves its queries and mutations.
pub fn add(edit router: backend.Router) {
  account.add_routes(edit router)
  daybook.add_routes(edit router)
  entries.add_routes(edit router)
  my_pieces.add_routes(edit router)
  notes.add_routes(edit router)
  ovens.add_routes(edit router)
  people.add_routes(edit router)
  pickups.add_routes(edit router)
  reset.add_routes(edit router)
  runs.add_routes(edit router)
  sample_day.add_routes(edit router)
  sheets.add_routes(edit router)
  backend.add_sign_out(edit router, database)
  router.background(() => account_mail.send_codes(database))
  router.background(() => account_mail.send_links(database))
}

// Says who sent each request.
pub fn identify(request: backend.Credentials) -> backend.Identity {
  backend.identify(request, database.members())
}

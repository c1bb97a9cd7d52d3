// The server's routes.
import server/backend
import server/http
import ./account
import ./account_mail
import ./book
import ./closing
import ./duty
import ./entries
import ./ledger
import ./months
import ./outlook
import ./people
import ./questions
import ./reset
import ./sample
import ./settling
import ./spreadsheet
import ./state { database }
import ./summary

pub fn config() -> http.Config {
  http.Config {
    logged_params: ["id"],  // The log shows each mutation's id, so it mustn't be a secret.
  }
}

// A file's add_routes serves its queries and mutations.
pub fn add(edit router: backend.Router) {
  account.add_routes(edit router)
  book.add_routes(edit router)
  closing.add_routes(edit router)
  duty.add_routes(edit router)
  entries.add_routes(edit router)
  ledger.add_routes(edit router)
  months.add_routes(edit router)
  outlook.add_routes(edit router)
  people.add_routes(edit router)
  questions.add_routes(edit router)
  reset.add_routes(edit router)
  sample.add_routes(edit router)
  settling.add_routes(edit router)
  spreadsheet.add_routes(edit router)
  summary.add_routes(edit router)
  backend.add_sign_out(edit router, database)
  router.background(() => account_mail.send_links(database))
}

// Says who sent each request.
pub fn identify(request: backend.Credentials) -> backend.Identity {
  backend.identify(request, database.members())
}

// The server's routes.
import server/backend
import server/http
import server/verbs { Verbs }
import ./account
import ./account_mail
import ./attachments
import ./complaints
import ./decisions
import ./downloads
import ./entries
import ./overview
import ./owner_balances
import ./owner_file
import ./owners
import ./people
import ./production
import ./releases
import ./reset
import ./state { database }
import ./statement
import ./transfers

pub fn config() -> http.Config {
  http.Config {
    logged_params: ["id"],  // The log shows each mutation's id, so it mustn't be a secret.
  }
}

// A file's add_routes serves its queries and mutations.
pub fn add(edit router: backend.Router) {
  account.add_routes(edit router)
  attachments.add_routes(edit router)
  complaints.add_routes(edit router)
  decisions.add_routes(edit router)
  entries.add_routes(edit router)
  overview.add_routes(edit router)
  owner_balances.add_routes(edit router)
  owner_file.add_routes(edit router)
  owners.add_routes(edit router)
  people.add_routes(edit router)
  production.add_routes(edit router)
  releases.add_routes(edit router)
  reset.add_routes(edit router)
  statement.add_routes(edit router)
  transfers.add_routes(edit router)
  router.read("GET /owners.csv", downloads.owners_sheet)
  router.read("GET /complaints.csv", downloads.complaints_sheet)
  router.read("GET /accounts.csv", downloads.balances_sheet)
  router.stream("GET /files/:id/:file_id", attachments.send)
  backend.add_sign_out(edit router, database)
  router.background(() => account_mail.send_links(database))
}

// Says who sent each request.
pub fn identify(request: backend.Credentials) -> backend.Identity {
  backend.identify(request, database.members())
}

// The server's routes.
import server/backend
import server/http
import server/verbs { Verbs }
import ./account
import ./account_mail
import ./cases
import ./closing
import ./decisions
import ./findings
import ./people
import ./request_mail
import ./reset
import ./state { database }
import ./work

// To keep one user from filling the server, add `calls_per_tenant` (`stet doc OVERLOAD`).
pub fn config() -> http.Config {
  http.Config {
    logged_params: ["id"],  // The log shows each mutation's id, so it mustn't be a secret.
  }
}

// A file's add_routes serves its queries and mutations.
pub fn add(edit router: backend.Router) {
  account.add_routes(edit router)
  cases.add_routes(edit router)
  closing.add_routes(edit router)
  decisions.add_routes(edit router)
  findings.add_routes(edit router)
  people.add_routes(edit router)
  reset.add_routes(edit router)
  work.add_routes(edit router)
  router.stream("GET /photos/:id/:line", findings.send_photo)
  backend.add_sign_out(edit router, database)
  router.background(() => account_mail.send_codes(database))
  router.background(() => account_mail.send_links(database))
  router.background(() => request_mail.send_queued())
}

// Says who sent each request.
pub fn identify(request: backend.Credentials) -> backend.Identity {
  backend.identify(request, database.members())
}

// The server's routes.
import server/backend
import server/http
import ./account
import ./account_mail
import ./drafts
import ./edits
import ./entries
import ./follows
import ./imports
import ./patches
import ./people
import ./releases
import ./reset
import ./sample
import ./state { database }

// To keep one user from filling the server, add `calls_per_tenant` (`stet doc OVERLOAD`).
pub fn config() -> http.Config {
  http.Config {
    logged_params: ["id"],  // The log shows each mutation's id, so it mustn't be a secret.
  }
}

// For the routes that send notes. A draft can hold twice the game that the limits allow, and a
// patch from before there were limits can be as large, and they still have to open.
const whole_notes = http.Options { memory: 512 << 20 }

// For the routes that take a sheet. JSON can take six bytes for each of its 5 MB, and a cell can
// take 45 bytes of memory for one of text.
const whole_sheets = http.Options { max_body: 31_000_000, memory: 512 << 20 }

// A file's add_routes serves its queries and mutations.
pub fn add(edit router: backend.Router) {
  account.add_routes(edit router)
  router.with(whole_notes, group => drafts.add_routes(edit group))
  edits.add_routes(edit router)
  entries.add_routes(edit router)
  follows.add_routes(edit router)
  router.with(whole_sheets, group => imports.add_routes(edit group))
  router.with(whole_notes, group => patches.add_routes(edit group))
  people.add_routes(edit router)
  router.with(whole_notes, group => releases.add_routes(edit group))
  reset.add_routes(edit router)
  sample.add_routes(edit router)
  backend.add_sign_out(edit router, database)
  router.background(() => account_mail.send_codes(database))
  router.background(() => account_mail.send_links(database))
}

// Says who sent each request.
pub fn identify(request: backend.Credentials) -> backend.Identity {
  backend.identify(request, database.members())
}

// The server's routes.
import server/backend
import server/http
import ./account
import ./account_mail
import ./batch
import ./batches
import ./certificates
import ./closing
import ./growers
import ./judging
import ./people
import ./reset
import ./results
import ./room
import ./state { database }

// To keep one user from filling the server, add `calls_per_tenant` (`stet doc OVERLOAD`).
pub fn config() -> http.Config {
  http.Config {
    logged_params: ["id"],  // The log shows each mutation's id, so it mustn't be a secret.
  }
}

// One change by a keeper may have to end years of a grower's certificates, or withdraw all the
// invitations that an admin has sent by a script. A correction lists each certificate that it ends.
const large_changes = http.Options { memory: 2 << 30, cpu: 60s, max_body: 32 << 20 }

// A file's add_routes serves its queries and mutations.
pub fn add(edit router: backend.Router) {
  account.add_routes(edit router)
  batches.add_routes(edit router)
  certificates.add_routes(edit router)
  growers.add_routes(edit router)
  judging.add_routes(edit router)
  reset.add_routes(edit router)
  results.add_routes(edit router)
  room.add_routes(edit router)
  router.with(large_changes, group => {
    batch.add_routes(edit group)
    closing.add_routes(edit group)
    people.add_routes(edit group)
  })

  backend.add_sign_out(edit router, database)
  router.background(() => closing.close_each_midnight())
  router.background(() => account_mail.send_links(database))
}

// Says who sent each request.
pub fn identify(request: backend.Credentials) -> backend.Identity {
  backend.identify(request, database.members())
}

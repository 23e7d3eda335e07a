// The server's routes.
import server/backend
import server/http
import ./account
import ./account_mail
import ./closing
import ./drafts
import ./people
import ./puzzles
import ./reset
import ./results
import ./seasons
import ./shots
import ./standings
import ./state { database }
import ./takedown

pub fn config() -> http.Config {
  http.Config {
    logged_params: ["id"],  // The log shows each mutation's `id`, which is never a secret.
  }
}

// A file's add_routes serves its queries and mutations.
pub fn add(edit router: backend.Router) {
  account.add_routes(edit router)
  closing.add_routes(edit router)
  drafts.add_routes(edit router)
  people.add_routes(edit router)
  puzzles.add_routes(edit router)
  reset.add_routes(edit router)
  results.add_routes(edit router)
  seasons.add_routes(edit router)
  shots.add_routes(edit router)
  standings.add_routes(edit router)
  takedown.add_routes(edit router)
  backend.add_sign_out(edit router, database)
  router.background(() => account_mail.send_codes(database))
  router.background(() => account_mail.send_links(database))
  router.background(() => closing.close_on_time())
}

// Says who sent each request.
pub fn identify(request: backend.Credentials) -> backend.Identity {
  backend.identify(request, database.members())
}

// The server's routes.
import server/backend
import server/http
import ./account
import ./account_mail
import ./appeal_queue
import ./appeals
import ./badges
import ./changes
import ./club
import ./people
import ./posts
import ./quotes
import ./removal_log
import ./removals
import ./reports
import ./reset
import ./rulebook
import ./search
import ./state { database }
import ./thread_list
import ./threads

// To keep one user from filling the server, add `calls_per_tenant` (`stet doc OVERLOAD`).
pub fn config() -> http.Config {
  http.Config {
    logged_params: ["id"],  // The log shows each mutation's id, so it mustn't be a secret.
  }
}

// A file's add_routes serves its queries and mutations.
pub fn add(edit router: backend.Router) {
  account.add_routes(edit router)
  appeal_queue.add_routes(edit router)
  appeals.add_routes(edit router)
  badges.add_routes(edit router)
  changes.add_routes(edit router)
  club.add_routes(edit router)
  people.add_routes(edit router)
  posts.add_routes(edit router)
  quotes.add_routes(edit router)
  removal_log.add_routes(edit router)
  removals.add_routes(edit router)
  reports.add_routes(edit router)
  reset.add_routes(edit router)
  rulebook.add_routes(edit router)
  search.add_routes(edit router)
  thread_list.add_routes(edit router)
  threads.add_routes(edit router)
  backend.add_sign_out(edit router, database)
  router.background(() => account_mail.send_codes(database))
  router.background(() => account_mail.send_links(database))
}

// Says who sent each request.
pub fn identify(request: backend.Credentials) -> backend.Identity {
  backend.identify(request, database.members())
}

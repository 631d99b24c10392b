// The server's routes.
import server/backend
import server/http
import ./account
import ./account_mail
import ./cards
import ./comparisons
import ./loads
import ./meals
import ./people
import ./recipes
import ./reset
import ./sample
import ./shelf
import ./state { database }
import ./trips
import ./vessels

// To keep one user from filling the server, add `calls_per_tenant` (`stet doc OVERLOAD`).
pub fn config() -> http.Config {
  http.Config {
    logged_params: ["id"],  // The log shows each mutation's id, so it mustn't be a secret.
  }
}

// A file's add_routes serves its queries and mutations.
pub fn add(edit router: backend.Router) {
  account.add_routes(edit router)
  comparisons.add_routes(edit router)
  meals.add_routes(edit router)
  recipes.add_routes(edit router)
  sample.add_routes(edit router)
  shelf.add_routes(edit router)
  trips.add_routes(edit router)
  vessels.add_routes(edit router)
  people.add_routes(edit router)
  reset.add_routes(edit router)

  // A full trip has six times as many cards as a menu, and the worst in slow/largest.py would use
  // up the usual 10 s.
  router.with(http.Options { cpu: 30s }, group => {
    cards.add_routes(edit group)
    loads.add_routes(edit group)
  })

  backend.add_sign_out(edit router, database)
  router.background(() => account_mail.send_links(database))
}

// Says who sent each request.
pub fn identify(request: backend.Credentials) -> backend.Identity {
  backend.identify(request, database.members())
}

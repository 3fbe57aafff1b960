// The server's addresses and its background jobs. A driver's route is in route.stet.
import server/backend
import server/http
import server/jobs
import ./account
import ./account_mail
import ./assignments
import ./board
import ./depot
import ./dispatch
import ./districts
import ./driving
import ./drums
import ./history
import ./news
import ./people
import ./reset
import ./restaurants
import ./shifts
import ./state { database }

// To keep one user from filling the server, add `calls_per_tenant` (`stet doc OVERLOAD`).
pub fn config() -> http.Config {
  http.Config {
    logged_params: ["id"],  // The log shows each mutation's id, so it mustn't be a secret.
  }
}

// A file's add_routes serves its queries and mutations.
pub fn add(edit router: backend.Router) {
  account.add_routes(edit router)
  board.add_routes(edit router)
  depot.add_routes(edit router)
  dispatch.add_routes(edit router)
  districts.add_routes(edit router)
  driving.add_routes(edit router)
  drums.add_routes(edit router)
  history.add_routes(edit router)
  news.add_routes(edit router)
  people.add_routes(edit router)
  reset.add_routes(edit router)
  restaurants.add_routes(edit router)
  shifts.add_routes(edit router)
  backend.add_sign_out(edit router, database)
  router.background(() => account_mail.send_links(database))
  router.background(() => {
    jobs.when_due(database, db => db.routes.times(it => it.closes), assignments.end_at_midnight)
  })
}

// Says who sent each request.
pub fn identify(request: backend.Credentials) -> backend.Identity {
  backend.identify(request, database.members())
}

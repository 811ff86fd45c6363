// The server's routes.
import server/backend
import server/http
import ./account
import ./account_mail
import ./apartments
import ./board
import ./catalog
import ./choices
import ./history
import ./household_mail
import ./households
import ./moving_date
import ./orders
import ./people
import ./plans
import ./reset
import ./state { database }
import ./village

pub fn config() -> http.Config {
  http.Config {
    logged_params: ["id"],  // The log shows each mutation's id, so it mustn't be a secret.
  }
}

// A file's add_routes serves its queries and mutations.
pub fn add(edit router: backend.Router) {
  account.add_routes(edit router)
  apartments.add_routes(edit router)
  board.add_routes(edit router)
  catalog.add_routes(edit router)
  choices.add_routes(edit router)
  history.add_routes(edit router)
  households.add_routes(edit router)
  moving_date.add_routes(edit router)
  orders.add_routes(edit router)
  people.add_routes(edit router)
  plans.add_routes(edit router)
  reset.add_routes(edit router)
  village.add_routes(edit router)
  backend.add_sign_out(edit router, database)
  household_mail.add_jobs(edit router)
  router.background(() => account_mail.send_codes(database))
  router.background(() => account_mail.send_links(database))
}

// Says who sent each request.
pub fn identify(request: backend.Credentials) -> backend.Identity {
  backend.identify(request, database.members())
}

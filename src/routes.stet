// The server's routes.
import server/backend
import server/http
import ./account
import ./account_mail
import ./changes
import ./commissions
import ./conversation
import ./ledger
import ./notices
import ./orders
import ./payments
import ./people
import ./queue
import ./reset
import ./shop
import ./state { database }
import ./wishes
import ./work

pub fn config() -> http.Config {
  http.Config {
    logged_params: ["id"],  // The log shows each mutation's id, so it mustn't be a secret.
  }
}

// A file's add_routes serves its queries and mutations.
pub fn add(edit router: backend.Router) {
  account.add_routes(edit router)
  changes.add_routes(edit router)
  commissions.add_routes(edit router)
  conversation.add_routes(edit router)
  ledger.add_routes(edit router)
  orders.add_routes(edit router)
  payments.add_routes(edit router)
  people.add_routes(edit router)
  queue.add_routes(edit router)
  reset.add_routes(edit router)
  shop.add_routes(edit router)
  wishes.add_routes(edit router)
  work.add_routes(edit router)
  backend.add_sign_out(edit router, database)
  router.background(() => account_mail.send_codes(database))
  router.background(() => account_mail.send_links(database))
  router.background(() => notices.send_all())
  router.background(() => notices.send_farewells())
}

// Says who sent each request.
pub fn identify(request: backend.Credentials) -> backend.Identity {
  backend.identify(request, database.members())
}

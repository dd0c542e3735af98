// The server's routes.
import server/backend
import server/http
import ./account
import ./account_mail
import ./advice
import ./amendments
import ./closet
import ./orders
import ./people
import ./reset
import ./sample
import ./state { database }
import ./story
import ./supplies
import ./undo

pub fn config() -> http.Config {
  http.Config {
    logged_params: ["id"],  // The log shows each mutation's id, so it mustn't be a secret.
  }
}

// A file's add_routes serves its queries and mutations.
pub fn add(edit router: backend.Router) {
  account.add_routes(edit router)
  advice.add_routes(edit router)
  amendments.add_routes(edit router)
  closet.add_routes(edit router)
  orders.add_routes(edit router)
  people.add_routes(edit router)
  reset.add_routes(edit router)
  sample.add_routes(edit router)
  story.add_routes(edit router)
  supplies.add_routes(edit router)
  undo.add_routes(edit router)
  backend.add_sign_out(edit router, database)
  router.background(() => account_mail.send_codes(database))
  router.background(() => account_mail.send_links(database))
}

// Says who sent each request.
pub fn identify(request: backend.Credentials) -> backend.Identity {
  backend.identify(request, database.members())
}

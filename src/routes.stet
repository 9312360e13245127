// The server's routes.
import server/backend
import server/http
import server/verbs { Verbs }
import ./account
import ./agreements
import ./belongings
import ./closing
import ./corrections
import ./estates
import ./handover
import ./heirs
import ./mail/account_mail
import ./mail/farewells
import ./mail/offer_letters
import ./mail/stage_letters
import ./offers
import ./people
import ./photos
import ./reset
import ./shares
import ./stages
import ./state { database }
import ./visits
import ./wishes

// To keep one user from filling the server, add `calls_per_tenant` (`stet doc OVERLOAD`).
pub fn config() -> http.Config {
  http.Config {
    logged_params: ["id"],  // The log shows each mutation's id, so it mustn't be a secret.
  }
}

// A file's add_routes serves its queries and mutations.
pub fn add(edit router: backend.Router) {
  account.add_routes(edit router)
  agreements.add_routes(edit router)
  belongings.add_routes(edit router)
  closing.add_routes(edit router)
  corrections.add_routes(edit router)
  estates.add_routes(edit router)
  handover.add_routes(edit router)
  heirs.add_routes(edit router)
  offers.add_routes(edit router)
  people.add_routes(edit router)
  photos.add_routes(edit router)
  router.stream("GET /photos/:estate_id/:item_id", photos.send)
  reset.add_routes(edit router)
  shares.add_routes(edit router)
  stages.add_routes(edit router)
  visits.add_routes(edit router)
  wishes.add_routes(edit router)
  backend.add_sign_out(edit router, database)
  router.background(() => account_mail.send_codes(database))
  router.background(() => account_mail.send_links(database))
  router.background(() => stage_letters.send_queued())
  router.background(() => farewells.send_queued())
  router.background(() => offer_letters.send_queued())
}

// Says who sent each request.
pub fn identify(request: backend.Credentials) -> backend.Identity {
  backend.identify(request, database.members())
}

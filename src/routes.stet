// The server's routes.
import server/backend
import server/http
import server/verbs { Verbs }
import ./account
import ./account_mail
import ./board
import ./hiding
import ./hosting
import ./inbox
import ./invitations
import ./news
import ./people
import ./photos
import ./profile
import ./requests
import ./reset
import ./room_page
import ./state { database }

// To keep one user from filling the server, add `calls_per_tenant` (`stet doc OVERLOAD`).
pub fn config() -> http.Config {
  http.Config {
    logged_params: ["id"],  // The log shows each mutation's id, so it mustn't be a secret.
  }
}

// A file's add_routes serves its queries and mutations.
pub fn add(edit router: backend.Router) {
  account.add_routes(edit router)
  board.add_routes(edit router)
  hiding.add_routes(edit router)
  hosting.add_routes(edit router)
  inbox.add_routes(edit router)
  invitations.add_routes(edit router)
  people.add_routes(edit router)
  photos.add_routes(edit router)
  profile.add_routes(edit router)
  requests.add_routes(edit router)
  reset.add_routes(edit router)
  room_page.add_routes(edit router)
  router.stream("GET /photos/:room_id/:id", photos.send)
  backend.add_sign_out(edit router, database)
  router.background(() => account_mail.send_codes(database))
  router.background(() => account_mail.send_links(database))
  router.background(() => news.send_all())
}

// Says who sent each request.
pub fn identify(request: backend.Credentials) -> backend.Identity {
  backend.identify(request, database.members())
}

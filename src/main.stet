// Starts the server, which embeds the built page. Its settings are HOST, PORT, HOSTS, DATA,
// STET_BEHIND_PROXY, ADMIN_EMAIL, ADMIN_PASSWORD and those in mail_settings.stet.

import cores
import settings
import system
import server/backend
import server/built_page
import server/compression
import server/config
import server/earlier_pages
import server/http
import server/private_rows
import server/saved_state
import ./access
import ./board_proofs
import ./dealbreaker_proofs
import ./disabled_proofs
import ./hiding_proofs
import ./hosting
import ./inbox
import ./new_address_proofs
import ./people
import ./privacy_proofs
import ./profile
import ./request_proofs
import ./requests
import ./room_page
import ./routes
import ./state { database }

// Only these functions can look inside a saved address or phone number. Each has a claim about whom
// it does that for.
claim never uses private_rows.read_as except [
  access.own_phone,
  access.seeker_phone,
  access.room_contact,
]

// And those are only reached by way of these exports. Before you list another, give it a case in
// every_call.stet, so that privacy_proofs.stet covers it.
claim never uses private_rows.read_as except [
  hosting.listing,
  hosting.add,
  hosting.update,
  inbox.sent,
  inbox.received,
  profile.mine,
  profile.save,
  requests.ask,
  requests.withdraw,
  requests.accept,
  requests.decline,
  room_page.get,
]

fn main() {
  system.private_file_modes()  // so that this machine's other users can't read what it saves
  host = settings.host("HOST") else "127.0.0.1"
  port = settings.port("PORT") else 8080
  routes.config().validate(host)  // so that a bad setting stops it before it upgrades the data
  var page = built_page.load()
  with saved_state.Store = database.open(state.store_options) {
    // After a deploy, a returning visitor then downloads only what has changed in the scripts.
    earlier_pages.remember(edit page, database.upload_folder().path)
    people.add_first_admin()

    // Up to four cores serve requests. They share what's provided above, and each has its own
    // copy of anything that's created inside this call (stet doc SERVICE.cores).
    cores.each(config.core_count(port), _ => {
      http.serve(
        host,
        port,
        routes.config(),
        routes.identify,
        backend.error_response,
        store: database.upkeep(),
        router => {
          routes.add(edit router)

          router.public_page("GET /*", page)
          router.health("/healthz", () => true)
        },
        order: compression.Gzipped(),
      )
    })
  }
}

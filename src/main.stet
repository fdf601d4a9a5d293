// Starts the server, which embeds the built page. Its settings are HOST, PORT, HOSTS, DATA,
// STET_BEHIND_PROXY, DOOR_PHRASE and those in mail_settings.stet.

import cores
import settings { Given }
import system
import server/backend
import server/built_page
import server/compression
import server/config
import server/earlier_pages
import server/http
import server/private_rows
import server/saved_state
import ./access
import ./account
import ./dealer
import ./door
import ./moves
import ./rounds
import ./routes
import ./secrecy    // so that it's proved
import ./strangers  // so that it's proved
import ./state { database }

// No query can show more of a round than its Sight, since nothing else can look inside one.
claim never uses private_rows.read_as except [access.sight, moves.make_move, state.State.rules]

// That's where it's proved that the dealer gets a fresh seed.
claim never uses dealer.deal except [rounds.Deal.save]
claim never uses dealer.deal_lap except [rounds.Deal.save]

// That's where it's proved that a newcomer has to get past the door.
claim never uses backend.sign_up except [account.join]

fn main() {
  system.private_file_modes()  // so that this machine's other users can't read what it saves
  host = settings.host("HOST") else "127.0.0.1"
  port = settings.port("PORT") else 8080
  routes.config().validate(host)  // so that a bad setting stops it before it upgrades the data
  front_door = door.from_settings()
  var page = built_page.load()
  with Given = settings.give(front_door), saved_state.Store = database.open(state.store_options) {
    // After a deploy, a returning visitor then downloads only what has changed in the scripts.
    earlier_pages.remember(edit page, database.upload_folder().path)

    // Up to four cores serve requests. They share what's provided above, and each has its own
    // copy of anything that's created inside this call (stet doc SERVICE.cores).
    cores.each(config.core_count(port), _ => {
      http.serve(
        host,
        port,
        routes.config(),
        routes.identify,
        backend.error_response,
        store: database.upkeep(),
        router => {
          routes.add(edit router)

          router.public_page("GET /*", page)
          router.health("/healthz", () => true)
        },
        order: compression.Gzipped(),
      )
    })
  }
}

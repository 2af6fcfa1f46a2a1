// Starts the server, which embeds the built page. Its settings are HOST, PORT, HOSTS, DATA,
// STET_BEHIND_PROXY, ADMIN_EMAIL, ADMIN_PASSWORD, JOIN_DOMAINS and those in mail_settings.stet.

import cores
import settings
import system
import server/backend
import server/built_page
import server/compression
import server/config
import server/earlier_pages
import server/http
import server/members
import server/private_rows
import server/saved_state
import ./account
import ./join_domains
import ./people
import ./privacy
import ./queue
import ./ranges
import ./rounds
import ./routes
import ./state { database }

// A face-down card is only opened for its owner, by the reveal, or by the rule that checks a
// reveal.
claim never uses private_rows.read_as except [
  state.State.own_card,
  rounds.reveal_cards,
  state.State.rules,
]

claim never uses private_rows.Private.read_for_index

// Only `play` can wrap a card, so nothing else can save a new one, or make a guess to compare.
claim never uses private_rows.Private.new except [rounds.play]

// Another file's export can't play a card for its caller, or try a reveal on a copy of the data.
claim never uses rounds.play except [rounds.add_routes]
claim never uses rounds.reveal_cards except [rounds.add_routes]

// Only the query that shows the queue works out a range, so none can reach a plan or the velocity.
claim never uses ranges.latest except [queue.show]
claim never uses queue.show except [queue.add_routes]

// There's no way to disable an account that leaves its teams' links working.
claim never uses members.disable except [people.set_disabled]

// There's no way to sign up that skips JOIN_DOMAINS.
claim never uses backend.sign_up_with_code except [account.join]
claim never uses backend.sign_up

fn main() {
  system.private_file_modes()  // so that this machine's other users can't read what it saves
  host = settings.host("HOST") else "127.0.0.1"
  port = settings.port("PORT") else 8080
  routes.config().validate(host)  // so that a bad setting stops it before it upgrades the data
  domains = join_domains.from_settings()
  var page = built_page.load()
  with settings.Given = settings.give(domains),
      saved_state.Store = database.open(state.store_options) {
    // After a deploy, a returning visitor then downloads only what has changed in the scripts.
    earlier_pages.remember(edit page, database.upload_folder().path)
    people.add_first_admin()

    // Up to four cores serve requests. They share what's provided above, and each has its own
    // copy of anything that's created inside this call (stet doc SERVICE.cores).
    cores.each(config.core_count(port), _ => {
      http.serve(
        host,
        port,
        routes.config(),
        routes.identify,
        backend.error_response,
        store: database.upkeep(),
        router => {
          routes.add(edit router)

          router.public_page("GET /*", page)
          router.health("/healthz", () => true)
        },
        order: compression.Gzipped(),
      )
    })
  }
}

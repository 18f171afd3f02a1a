// Starts the server, which embeds the built page. Its settings are HOST, PORT, HOSTS, DATA,
// STET_BEHIND_PROXY, ADMIN_EMAIL, ADMIN_PASSWORD and those in mail_settings.stet.

import cores
import settings
import system
import server/backend
import server/built_page
import server/compression
import server/config
import server/earlier_pages
import server/http
import server/members
import server/private_rows
import server/saved_state
import ./access
import ./appeal_closing
import ./appeals
import ./people
import ./privacy
import ./removals
import ./routes
import ./state { database }

// No query can get at a post's text, a quote's words, a report or its copy, or an appeal's grounds
// or reason, except through the functions that decide who may read them. The guarantees can look
// too, but they return nothing.
claim never uses private_rows.read_as except [
  access.appeal_text,
  access.content,
  access.quoted_words,
  access.report,
  access.report_copy,
  state.State.rules,
]

// Ousting an owner has to withdraw invitations too, which people.tests checks for each of these.
claim never uses members.set_role except [people.set_role, people.Invitation.save]
claim never uses members.disable except [people.set_disabled]

// Enabling an author has to give back their time to appeal, which this one claims.
claim never uses members.enable except [people.enable]

// Each of these has a claim about when it may concede an appeal.
claim never uses appeal_closing.close except [appeals.decide, removals.overturn]

fn main() {
  system.private_file_modes()  // so that this machine's other users can't read what it saves
  host = settings.host("HOST") else "127.0.0.1"
  port = settings.port("PORT") else 8080
  routes.config().validate(host)  // so that a bad setting stops it before it upgrades the data
  var page = built_page.load()
  with saved_state.Store = database.open(state.store_options) {
    // After a deploy, a returning visitor then downloads only what has changed in the scripts.
    earlier_pages.remember(edit page, database.upload_folder().path)
    people.add_first_owner()

    // Up to four cores serve requests. They share what's provided above, and each has its own
    // copy of anything that's created inside this call (stet doc SERVICE.cores).
    cores.each(config.core_count(port), _ => {
      http.serve(
        host,
        port,
        routes.config(),
        routes.identify,
        backend.error_response,
        store: database.upkeep(),
        router => {
          routes.add(edit router)

          router.public_page("GET /*", page)
          router.health("/healthz", () => true)
        },
        order: compression.Gzipped(),
      )
    })
  }
}

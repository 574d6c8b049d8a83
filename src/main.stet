// Starts the server, which embeds the built page. Its settings are HOST, PORT, HOSTS, DATA,
// STET_BEHIND_PROXY, ADMIN_EMAIL, ADMIN_PASSWORD and those in mail_settings.stet.

import cores
import settings
import system
import server/backend
import server/built_page
import server/compression
import server/config
import server/earlier_pages
import server/http
import server/members
import server/private_rows
import server/saved_state
import ./access
import ./invitations
import ./people
import ./reviews
import ./routes
import ./sealing  // so that a release proves it
import ./state { database }

// Only these can look inside a sealed verdict, a flag or an appeal's reason. The first two give a
// user just their own, the third is for leads, and the other two return nothing.
claim never uses private_rows.read_as except [
  access.own,
  access.reason_for_appellant,
  access.reason_for_lead,
  reviews.give_verdict,
  state.State.rules,
]

// An index can look inside one too, and this one only takes a flag's time.
claim never uses private_rows.Private.read_for_index except [state.FlagIndexes.add_keys]

// `set_disabled` claims that only a lead enables an account, so there mustn't be another way to.
claim never uses members.enable except [people.set_disabled]

// Freeing a banned address lifts the ban too. The first leaves that to a lead, and the second skips
// anyone who is banned.
claim never uses members.withdraw_invitation except [invitations.withdraw, invitations.clear_batch]

// This permission covers every account, so it's only for clearing lapsed invitations.
claim never uses members.allowed_by_app except [invitations.clear_batch]

// `set_disabled` and `set_role` make the invitations of whoever they oust lapse. `save` only sets
// the role of an invitee, who has sent none.
claim never uses members.disable except [people.set_disabled]
claim never uses members.set_role except [people.set_role, people.InviteRequest.save]

fn main() {
  system.private_file_modes()  // so that this machine's other users can't read what it saves
  host = settings.host("HOST") else "127.0.0.1"
  port = settings.port("PORT") else 8080
  routes.config().validate(host)  // so that a bad setting stops it before it upgrades the data
  var page = built_page.load()
  with saved_state.Store = database.open(state.store_options) {
    // After a deploy, a returning visitor then downloads only what has changed in the scripts.
    earlier_pages.remember(edit page, database.upload_folder().path)
    people.add_first_lead()

    // Up to four cores serve requests. They share what's provided above, and each has its own
    // copy of anything that's created inside this call (stet doc SERVICE.cores).
    cores.each(config.core_count(port), _ => {
      http.serve(
        host,
        port,
        routes.config(),
        routes.identify,
        backend.error_response,
        store: database.upkeep(),
        router => {
          routes.add(edit router)

          router.public_page("GET /*", page)
          router.health("/healthz", () => true)
        },
        order: compression.Gzipped(),
      )
    })
  }
}

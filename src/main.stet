// Tests a planned event's team requirements against every player's collection, and shows which
// change would admit the most players. Any number of copies can share the database.
// NOTES.md lists the rules that must always hold, and README.md says what checks each.

import cores
import keys
import settings
import sql
import system
import server/config
import server/db { Db, Tx }
import server/http
import ./access { Role }
import ./accounts
import ./characters
import ./database
import ./players
import ./events
import ./entrants
import ./reports
import ./comparisons
import ./suggestions
import ./plans

// Whichever route deletes a draft by `tx.delete` has checked its revision in the same transaction.
claim before Tx.delete<access.Events, sql.Everyone, events.Event>(_, _, deleted) inside db.change {
  any events.find_seen_draft returned seen { seen == deleted }
}

fn add_routes(edit router: http.Router<Text>) {
  accounts.add_routes(edit router)
  characters.add_routes(edit router)
  players.add_routes(edit router)
  events.add_routes(edit router)
  entrants.add_routes(edit router)

  // Each of these reads every player.
  router.with(http.Options { time_limit: 10m, cpu: 5s, max_body: 256 << 10 }, group => {
    reports.add_routes(edit group)
    comparisons.add_routes(edit group)
    suggestions.add_routes(edit group)
    plans.add_routes(edit group)
  })

  router.health("/healthz", () => true)
}

// HOSTS lists the names that the server answers to, and DATABASE_URL names the database.
pub fn main() {
  system.private_file_modes()  // so that this machine's other users can't read what it saves
  host = settings.host("HOST") else "127.0.0.1"
  port = settings.port("PORT") else 8080
  admin_token = Keys.get("ADMIN_TOKEN") else fail config.invalid("ADMIN_TOKEN", "it isn't set")
  if not keys.has_min_size(admin_token, 16) {
    fail config.invalid("ADMIN_TOKEN", "it's under 16 bytes, so it could be guessed")
  }

  http_config = http.Config { max_body: 65_536, staff_role: Int(Role.admin) }

  // Check the settings first, since a migration can't be undone.
  http_config.validate(host)

  // Transactions behave as if they ran one at a time, across all copies of the server. So what a
  // handler has checked is still true when it commits.
  var opened = db.open_from_settings(db.all_serializable())
  opened.migrate<database.Migrations>()

  // Up to four cores serve requests. They share what's created above, and the database's
  // connections. Each has its own copy of anything that's created inside this call.
  cores.each(config.core_count(port), _ => {
    with Db = opened {
      http.serve(
        host,
        port,
        http_config,
        request => access.sign_in(request, admin_token),
        http.json_errors,
        add_routes,
      )
    }
  })
}

// A ledger of tokenizers' merge tables, on Postgres. Any number of copies can share the database.
// NOTES.md lists the rules that must always hold, and README.md says what checks each of them.

import cores
import settings
import system
import server/config
import server/db { Db }
import server/http
import server/session { Sessions }
import server/session_sql
import ./accounts
import ./database
import ./history
import ./proposals
import ./retractions
import ./script_keys
import ./teams
import ./turns
import ./uploads
import ./versions
import ./vocabularies

// The largest publication takes under a minute, but a write may have to wait for several.
const time_limit = 5m

fn add_routes(edit router: http.Router<Text>) {
  accounts.add_routes(edit router)
  teams.add_routes(edit router)
  script_keys.add_routes(edit router)
  vocabularies.add_routes(edit router)
  history.add_routes(edit router)

  // These may load a whole version, and write all of it (see slow/largest.py).
  router.with(http.Options { time_limit, cpu: 30s, memory: 1 << 30 }, group => {
    proposals.add_routes(edit group)
    retractions.add_routes(edit group)
    versions.add_routes(edit group)
  })

  router.health("/healthz", () => true)
}

// A team's second write would only hold a connection while it waited for the first. The tests of
// races let it, to stand in for another copy of the server.
fn main() { serve(writes_per_team: 1) }

// HOSTS lists the names that the server answers to, and DATABASE_URL names the database.
fn serve(writes_per_team: Int) {
  system.private_file_modes()
  host = settings.host("HOST") else "127.0.0.1"
  port = settings.port("PORT") else 8080
  http_config = http.Config { max_body: 65_536, time_limit, queue_timeout: 30s }
  in_turn = turns.InTurn { max_body: http_config.max_body, upload_route: uploads.route }

  // Check the settings first, since a migration can't be undone.
  http_config.validate(host)

  // Admitting a member locks their team, so one team's writes take turns. At serializable, a long
  // publication could conflict with other teams' writes and have to start again.
  var opened = db.open_from_settings(db.all_read_committed())

  // Writes may hold half of the connections, so that reads always find one.
  connections = settings.int("SQL_POOL", 1) else 16
  opened.set_max_connections(connections)
  limits = turns.Limits { per_team: writes_per_team, in_all: connections.ceil_div(2) }

  // Working out which rows of a full vocabulary to save takes seconds, between two statements.
  opened.idle_transaction_timeout = 60s
  opened.migrate<database.Migrations>()

  cores.each(config.core_count(port), _ => {
    with Db = opened, Sessions = session_sql.in_db(), settings.Given = settings.give(limits) {
      http.serve(
        host,
        port,
        http_config,
        accounts.sign_in,
        http.coded_errors,
        add_routes,
        order: in_turn,
      )
    }
  })
}

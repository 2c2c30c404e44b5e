// A service that shares quota among a tree of organizations, departments and projects. Any number
// of copies can share the database. NOTES.md lists the rules that must always hold.

import cores
import settings
import system
import server/config
import server/db { Db }
import server/http
import server/session
import server/session_sql
import ./access
import ./accounts
import ./database
import ./nodes
import ./api_keys
import ./people
import ./platform
import ./reports
import ./rollups
import ./metering
import ./grants
import ./refusals
import ./limits
import ./restarts
import ./history
import ./months
import ./trees

fn add_routes(edit router: http.Router<Text>) {
  accounts.add_routes(edit router)
  people.add_routes(edit router)
  api_keys.add_routes(edit router)
  nodes.add_routes(edit router)
  limits.add_routes(edit router)
  restarts.add_routes(edit router)
  router.with(access.keys_too, group => {
    grants.add_routes(edit group)
    metering.add_routes(edit group)
    rollups.add_routes(edit group)
    reports.add_routes(edit group)
  })

  router.health("/healthz", () => true)
}

// HOSTS lists the names that the server answers to, and DATABASE_URL names the database.
fn main() {
  system.private_file_modes()
  host = settings.host("HOST") else "127.0.0.1"
  port = settings.port("PORT") else 8080
  http_config = http.Config { max_body: 65_536 }

  // Check the settings first, since a migration can't be undone.
  http_config.validate(host)

  // Admitting a caller to a change locks their organization, so its writes take turns. They nearly
  // all touch the root's row, and serializable transactions would keep conflicting there.
  var opened = db.open_from_settings(db.all_read_committed())
  opened.track_changes()  // for the cache in rollups.stet
  opened.migrate<database.Migrations>()
  with Db = opened { platform.add_account_from_env() }

  cores.each(config.core_count(port), _ => {
    with Db = opened, session.Sessions = session_sql.in_db() {
      http.serve(host, port, http_config, access.sign_in, refusals.respond, add_routes)
    }
  })
}

// Only these, what they call and the libraries write to the database. The first four keep the
// proved rules, so the others mustn't change a quota or a grant except through them.
claim never uses Db.write except [
  trees.update_nodes_and_limits,
  trees.update_usage,
  trees.add_grant,
  trees.restart,
  history.record,
  history.record_restart,
  months.for_change,
  restarts.save,
  nodes.insert,
  nodes.mark_removed,
  people.set_role,
  people.remove_person,
  platform.inherit_organizations,
]

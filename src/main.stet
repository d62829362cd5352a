// Predicts which domestic networks reach each other only by way of another country. Any number of
// copies can share the database. NOTES.md lists the rules that must always hold.

import cores
import keys
import settings
import system
import server/config
import server/db { Db }
import server/http
import ./access { Identity, Role }
import ./comparisons
import ./database
import ./detours
import ./networks
import ./observations
import ./peerings
import ./predictions
import ./probes
import ./relationships
import ./researchers
import ./studies
import ./terms
import ./turns

fn add_routes(edit router: http.Router<Identity>) {
  // The server's own limit is a batch's, or it wouldn't read one before its turn.
  router.with(http.Options { max_body: terms.max_body }, group => {
    researchers.add_routes(edit group)
    studies.add_routes(edit group)
    networks.add_routes(edit group)
    relationships.add_routes(edit group)
    predictions.add_routes(edit group)
    detours.add_routes(edit group)
    peerings.add_routes(edit group)
    probes.add_routes(edit group)
    observations.add_routes(edit group)
    comparisons.add_routes(edit group)
  })

  router.health("/healthz", () => true)
}

// HOSTS lists the names that the server answers to, and DATABASE_URL names the database.
fn main() {
  system.private_file_modes()  // so that this machine's other users can't read what it saves
  host = settings.host("HOST") else "127.0.0.1"
  port = settings.port("PORT") else 8080
  admin_token = Keys.get("ADMIN_TOKEN") else fail config.invalid("ADMIN_TOKEN", "it isn't set")
  if not keys.has_min_size(admin_token, 16) {
    fail config.invalid("ADMIN_TOKEN", "it's under 16 bytes, so it could be guessed")
  }

  // A write that's waiting its turn counts as running, and a study may have thousands of probes.
  http_config = http.Config {
    max_body: terms.max_batch,
    max_running: 8_192,
    staff_role: Int(Role.admin),
  }

  // Check the settings first, since a migration can't be undone.
  http_config.validate(host)

  // Admitting a caller to a study locks it, so its writes take turns across all copies of the
  // server, and what a handler has checked is still true when it commits.
  var opened = db.open_from_settings(db.all_read_committed())
  opened.migrate<database.Migrations>()

  // Up to four cores serve requests. They share what's created above, and the database's
  // connections.
  cores.each(config.core_count(port), _ => {
    with Db = opened {
      http.serve(
        host,
        port,
        http_config,
        request => access.sign_in(request, admin_token),
        http.json_errors,
        add_routes,
        order: turns.WritesInTurn {},
      )
    }
  })
}

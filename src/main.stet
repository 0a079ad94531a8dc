// A service that leads export inspectors through a fruit cold treatment. NOTES.md lists the rules
// that must always hold, and README.md says what checks each of them.

import cores
import settings
import system
import server/auth
import server/config
import server/http
import server/members
import server/saved_state
import server/saved_state_disk
import ./accounts { Role }
import ./destinations
import ./downloads
import ./readings
import ./state { database }
import ./treatments

fn add_routes(edit router: http.Router<Text>) {
  accounts.add_routes(edit router)
  destinations.add_routes(edit router)

  // Most of these recheck all of a treatment's readings, which takes about 1 s for the largest.
  router.with(http.Options { cpu: 5s }, group => {
    treatments.add_routes(edit group)
    readings.add_routes(edit group)
    downloads.add_routes(edit group)
  })

  router.health("/healthz", () => true)
}

fn sign_in(request: http.SignInRequest) -> auth.SignIn<Text> {
  members.identify_caller(request, database.members())
}

// README.md lists the settings.
fn main() {
  system.private_file_modes()  // so that this machine's other users can't read what it saves
  host = settings.host("HOST") else "127.0.0.1"
  port = settings.port("PORT") else 8080

  http_config = http.Config {
    max_body: 65_536,
    staff_role: Role.officer.rank,
    logged_params: ["id", "name"],
  }

  // Check the settings first, since opening the data may upgrade it, and that can't be undone.
  http_config.validate(host)

  // The largest file writes about 135 MiB, if it adds its values to readings that are already in.
  options = saved_state.Options { max_change_bytes: 256 << 20 }
  with saved_state.Store = saved_state_disk.open(database, options) {
    accounts.add_chief_officer()
    cores.each(config.core_count(port), _ => {
      http.serve(
        host,
        port,
        http_config,
        sign_in,
        http.coded_errors,
        add_routes,
        store: database.upkeep(),
      )
    })
  }
}

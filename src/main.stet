// The glass shop's HTTP service. NOTES.md lists the rules that must always hold, state.stet
// enforces them on every change, and access.stet says who may do what.

import cores
import settings
import system
import server/config
import server/http
import server/saved_state
import ./debit_routes
import ./hazard_routes
import ./order_routes
import ./people_routes
import ./person
import ./privacy
import ./state { database }

fn add_routes(edit router: http.Router<Text>) {
  people_routes.add_routes(edit router)
  hazard_routes.add_routes(edit router)
  order_routes.add_routes(edit router)
  debit_routes.add_routes(edit router)
  router.health("/healthz", () => true)
}

fn main() {
  system.private_file_modes()  // so that this machine's other users can't read what it saves
  host = settings.host("HOST") else "127.0.0.1"
  port = settings.port("PORT") else 8080
  owner_token = config.token_from_env("OWNER_TOKEN", person.owner_id)
  http_config = http.Config { max_body: 262_144, logged_params: ["id"] }

  // Check the settings first, since opening the data may upgrade it, and that can't be undone.
  http_config.validate(host)
  with saved_state.Store = database.open() {
    cores.each(config.core_count(port), _ => {
      http.serve(
        host,
        port,
        http_config,
        request => people_routes.sign_in(owner_token, request),
        http.coded_errors,
        add_routes,
        store: database.upkeep(),
      )
    })
  }
}

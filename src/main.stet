// Banquet Headcount Lock: hosts revise guest counts and diets until staged cutoffs. NOTES.md lists
// the rules that must always hold, and README.md says what checks each of them.

import cores
import settings
import system
import server/config
import server/http
import server/private_rows
import server/saved_state
import ./access
import ./event_routes
import ./inputs
import ./kitchen_routes
import ./people_routes
import ./privacy
import ./request_routes
import ./state { database }

// These are the only ways to look inside a saved event or request.
claim never uses private_rows.read_as except [
  access.read_event,
  access.read_request,
  access.read_totals,
  state.State.rules,
  state.State.pass_cutoffs,
]

claim never uses private_rows.Private.read_for_index except [
  state.EventIndexes.add_keys,
  state.RequestIndexes.add_keys,
]

fn add_routes(edit router: http.Router<Text>) {
  people_routes.add_routes(edit router)
  event_routes.add_routes(edit router)
  request_routes.add_routes(edit router)
  kitchen_routes.add_routes(edit router)
  router.health("/healthz", () => true)
}

const takes = Map.of_pairs(
  people_routes.takes + event_routes.takes + request_routes.takes + kitchen_routes.takes
)

pub fn main() {
  system.private_file_modes()  // so that this machine's other users can't read what it saves
  host = settings.host("HOST") else "127.0.0.1"
  port = settings.port("PORT") else 8080
  coordinators = config.tokens_from_env("COORDINATOR_TOKENS")
  http_config = http.Config { max_body: 16_384, logged_params: ["id"] }

  // Check the settings first, since opening the data may upgrade it, and that can't be undone.
  http_config.validate(host)
  with saved_state.Store = database.open() {
    cores.each(config.core_count(port), _ => {
      http.serve(
        host,
        port,
        http_config,
        request => access.sign_in(coordinators, request),
        http.coded_errors,
        add_routes,
        store: database.upkeep(),
        order: inputs.Strict { max_body: http_config.max_body, takes },
      )
    })
  }
}

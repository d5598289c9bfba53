// The Emissions Audit Sampler's server. NOTES.md lists the rules that must always hold.

import cores
import settings
import system
import server/auth
import server/config
import server/http
import server/members
import server/private_rows
import server/saved_state
import ./access
import ./accounts
import ./audits
import ./inventory_routes
import ./pick_routes
import ./repeats
import ./report_routes
import ./sample_routes
import ./state { database }

// An audit's rows can only be read for its auditor or its partner. That takes this claim and those
// in access.stet. The rules also read an audit, to see what a correction has changed.
claim never uses private_rows.read_as except [
  access.viewer_for,
  access.auditor_for,
  state.State.rules,
]

// Any code can search an index, so only an inventory's count of lines may go in one.
claim never uses private_rows.Private.read_for_index except [state.InventoryIndexes.add_keys]

// No route draws a sample from a start or an order that was chosen.
claim before state.State.draw_sample(_, _, _, sample) {
  any sample_routes.random_draw returned draw { draw == sample.draw }
}

fn add_routes(edit router: http.Router<Text>) {
  accounts.add_routes(edit router)
  audits.add_routes(edit router)
  inventory_routes.add_routes(edit router)
  sample_routes.add_routes(edit router)
  pick_routes.add_routes(edit router)
  report_routes.add_routes(edit router)
  router.health("/healthz", () => true)
}

fn sign_in(request: http.SignInRequest) -> auth.SignIn<Text> {
  members.identify_caller(request, database.members())
}

// HOSTS lists the names that the server answers to, and DATA is the folder for its data.
fn main() {
  system.private_file_modes()  // so that this machine's other users can't read what it saves
  host = settings.host("HOST") else "127.0.0.1"
  port = settings.port("PORT") else 8080

  http_config = http.Config {
    max_body: 65_536,
    max_kept_response: repeats.max_kept_reply,
    // Any write may have to help the store rewrite its journal, which it does a row at a time. The
    // largest inventory is a row that can take longer than the usual 250 ms.
    cpu: 2s,
    logged_params: ["id"],  // The log shows each write's :id, so it mustn't be a secret.
  }

  // Check the settings first, since opening the data may upgrade it, and that can't be undone.
  http_config.validate(host)
  options = saved_state.Options { max_idempotency_keys_per_caller: repeats.max_keys_per_member }
  with saved_state.Store = database.open(options) {
    cores.each(config.core_count(port), _ => {
      http.serve(
        host,
        port,
        http_config,
        sign_in,
        http.coded_errors,
        add_routes,
        store: database.upkeep(),
      )
    })
  }
}

// A server that releases contract drafts with an account of the changes, written for listening.
// NOTES.md lists what must always hold, and README.md says how each of those is checked.

import cores
import settings
import system
import server/auth
import server/config
import server/http
import server/members
import server/private_rows
import server/saved_state
import ./access
import ./accounts
import ./answers
import ./contracts
import ./drafts
import ./listening
import ./privacy
import ./releases
import ./state { database }

// A saved row can only be read through a Side, which takes a seat in its contract.
claim never uses private_rows.read_as except [access.side_of]
claim never uses access.side_of except [access.side_for, access.writer_for]

fn add_routes(edit router: http.Router<Text>) {
  // Outside a change, a member who is being deleted can still be found, and could be given a seat.
  claim never uses saved_state.Database.members except [accounts.add_routes]

  accounts.add_routes(edit router)
  contracts.add_routes(edit router)
  drafts.add_routes(edit router)
  releases.add_routes(edit router)
  listening.add_routes(edit router)
  answers.add_routes(edit router)
  router.health("/healthz", () => true)
}

fn sign_in(request: http.SignInRequest) -> auth.SignIn<Text> {
  members.identify_caller(request, database.members())
}

// HOSTS lists the names that the server answers to, and DATA is the folder for its data.
fn main() {
  system.private_file_modes()  // so that this machine's other users can't read what it saves
  host = settings.host("HOST") else "127.0.0.1"
  port = settings.port("PORT") else 8080

  http_config = http.Config {
    max_body: 65_536,
    logged_params: ["id"],  // The log shows each write's :id, so it mustn't be a secret.
  }

  // Check the settings first, since opening the data may upgrade it, and that can't be undone.
  http_config.validate(host)
  with saved_state.Store = database.open() {
    // Up to four cores serve requests. They share what's provided above, and each has its own
    // copy of anything that's created inside this call.
    cores.each(config.core_count(port), _ => {
      http.serve(
        host,
        port,
        http_config,
        sign_in,
        http.coded_errors,
        add_routes,
        store: database.upkeep(),
      )
    })
  }
}

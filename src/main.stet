// A service that follows volunteers' consent through recordings, datasets and shared copies.
// state.stet has the data, and access.stet says who may do what. NOTES.md lists the rules that must
// always hold, and README.md says what checks each of them.

import cores
import settings
import system
import server/auth
import server/config
import server/http
import server/members
import server/private_rows
import server/saved_state
import ./access
import ./accounts
import ./catalog
import ./codes
import ./consents
import ./copies
import ./downloads
import ./orders
import ./participants
import ./privacy
import ./publications
import ./rebuilds
import ./room
import ./runs
import ./saving
import ./sharing
import ./state { database }
import ./studies
import ./study_key
import ./uploads
import ./withdrawals

// A participant's name can only be read for the researcher who runs their study, or to look for
// it in a text.
claim never uses private_rows.read_as except [access.read_person, access.names_in]

// The first of these only answers the researcher. The others claim what they show, and privacy.stet
// has more.
claim never uses access.names_in except [
  access.Researcher.finds_name,
  copies.held_by,
  copies.details,
  copies.shown_columns,
]

// Gathering names and looking for them takes as long as a stranger cares to make it. In a write,
// every withdrawal would wait for that.
claim before access.names_in(_, _) inside saved_state.Database.read { true }

// Whatever adds data looks for room first. The others give something up, or are sign-ins.
claim never uses saved_state.Database.write except [
  accounts.add_routes,
  consents.choose,
  copies.confirm_deletion,
  orders.confirm,
  rebuilds.waive,
  room.write_in_turn,
  sharing.recall,
  withdrawals.record,
]

// It does so in its turn, or many requests could count on the same room.
claim before room.write_in_turn(_, _, _) inside room.in_turn { true }

// Any route that can save may be given the store's own work to do, so it needs the time for that.
claim before http.Router.writes inside saving.routes { true }
claim before http.Router.writes_stream inside saving.routes { true }

// A new study needs a key for its codes, and only the route that asks for STUDY_KEY makes one.
claim never uses codes.new_key except [studies.begin]

fn add_routes(edit router: http.Router<Text>) {
  accounts.add_routes(edit router)
  studies.add_routes(edit router)
  participants.add_routes(edit router)
  consents.add_routes(edit router)
  catalog.add_routes(edit router)
  orders.add_routes(edit router)
  withdrawals.add_routes(edit router)
  sharing.add_routes(edit router)
  copies.add_routes(edit router)
  uploads.add_routes(edit router)
  downloads.add_routes(edit router)
  rebuilds.add_routes(edit router)
  runs.add_routes(edit router)
  publications.add_routes(edit router)
  router.health("/healthz", () => true)
}

fn sign_in(request: http.SignInRequest) -> auth.SignIn<Text> {
  members.identify_caller(request, database.members())
}

// A withdrawn table mustn't stay in the store's files for the usual day. The largest run writes
// about 70 MiB: a table, its portions, and thousands of copies.
const store_options = saved_state.Options { erase_within: 1h, max_change_bytes: 128 << 20 }

// HOSTS lists the names that the server answers to, and DATA is the folder for its data. If
// STUDY_KEY is set, beginning a study needs it.
pub fn main() {
  system.private_file_modes()  // so that this machine's other users can't read what it saves
  host = settings.host("HOST") else "127.0.0.1"
  port = settings.port("PORT") else 8080
  http_config = http.Config {
    max_body: 65_536,
    max_body_memory: room.max_body_memory(),
    logged_params: ["study", "id"],
  }

  // Check the settings first, since opening the data may upgrade it, and that can't be undone.
  http_config.validate(host)
  key = study_key.from_settings()
  with settings.Given = settings.give(key), saved_state.Store = database.open(store_options) {
    cores.each(config.core_count(port), _ => {
      http.serve(
        host,
        port,
        http_config,
        sign_in,
        http.coded_errors,
        add_routes,
        store: database.upkeep(),
      )
    })
  }
}

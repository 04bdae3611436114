// A Town of Reputations: a tournament of reputation rules. NOTES.md lists what must always hold.

import cores
import settings
import system
import server/auth
import server/config
import server/http
import server/members
import server/saved_state
import server/saved_state_disk
import ./accounts
import ./history
import ./nightfall
import ./state { database }
import ./tournaments
import ./towns
import ./trials
import ./visitors

fn add_routes(edit router: http.Router<Text>, holds_trials: Bool) {
  accounts.add_routes(edit router)
  tournaments.add_routes(edit router)
  towns.add_routes(edit router)
  visitors.add_routes(edit router)
  history.add_routes(edit router)
  if holds_trials { trials.add_routes(edit router) }
  nightfall.run_in_background(edit router)
  router.health("/healthz", () => not nightfall.is_stuck(database.state(), Clock.now()))
}

fn sign_in(request: http.SignInRequest) -> auth.SignIn<Text> {
  members.identify_caller(request, database.members())
}

// README.md lists the settings, under "Running the server". Libraries read HOSTS and DATA.
fn main() { serve(holds_trials: true) }

// Only the three `two_worlds` tests in src/scenes/secrets.tests leave out trials. That library
// tries each word and number of every reply in each input, and a trial's reply has so many that it
// never finishes. Its `except` is no help, since that only skips routes that write. With this flag,
// they still try all of the program's other routes, including any that are added later.
pub fn serve(holds_trials: Bool) {
  system.private_file_modes()  // so that this machine's other users can't read what it saves
  host = settings.host("HOST") else "127.0.0.1"
  port = settings.port("PORT") else 8080

  http_config = http.Config {
    max_body: 65_536,
    logged_params: ["id"],  // The log shows each write's :id, so it mustn't be a secret.
  }

  // Check the settings first, since opening the data may upgrade it, and that can't be undone.
  http_config.validate(host)
  with saved_state.Store = saved_state_disk.open(database) {
    cores.each(config.core_count(port), _ => {
      http.serve(
        host,
        port,
        http_config,
        sign_in,
        http.coded_errors,
        router => add_routes(edit router, holds_trials),
        store: database.upkeep(),
      )
    })
  }
}

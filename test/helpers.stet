// What the scripts in this folder share. Each script is run in an empty folder, with the built
// program's path in PROGRAM, a free port in PORT, and that port's address in URL.
import exec
import io
import json { Json }
import settings
import tasks
import web

// The parts of the replies that the scripts read.
data Joined is Json { token: Text }
pub data Made is Json { id: Text }
pub data Progress is Json { nights_played: Int }
pub data Placing is Json { id: Text, name: Text, score: Int }
pub data OwnTowns is Json { towns: List<Placing> }

// A tournament whose seed is a number.
pub data Cup is Json {
  id: Text,
  name: Text,
  nights_played: Int,
  next_night_at: Moment?,
  seed: Int?,
  towns: List<Placing>,
}

pub data Cups is Json { tournaments: List<Cup> }

// Starts the server, and waits until it says that it's ready.
pub fn start_server() -> exec.Child {
  program = settings.program("PROGRAM") else panic("PROGRAM isn't set")
  options = exec.Start { output: :pipe, error: :inherit, overrides: exec.any_environment() }
  :started(server) = exec.start(program, options) else panic("the server didn't start")
  if Exec.stream(server, :output)?.next() is none { panic("the server didn't start") }
  server
}

pub fn stop_cleanly(server: exec.Child) {
  if exec.stop(server, :term, 10s) is not :exited(0) { panic("the server didn't stop cleanly") }
}

// Puts the data/ that an old build wrote where the server will find it.
pub fn unpack_data(archive: [u8]) {
  io.save("archive.tar.gz", archive)
  _ = exec.output("tar -xzf archive.tar.gz")
}

pub fn join(name: Str) -> web.Client { sign_in("/join", name) }
pub fn log_in(name: Str) -> web.Client { sign_in("/login", name) }

fn sign_in(route: Url, name: Str) -> web.Client {
  url = settings.url("URL") else panic("URL isn't set")
  var api = web.Client { site: web.site(url) }
  login = json.object().put("name", name).put("password", "a long password").finish()
  api.auth = web.bearer_from_secret(api.post_json<Joined>(route, login).token, url)
  api
}

pub fn start_tournament(host: web.Client, id: Str) {
  _ = host.post_json<Progress>("/tournaments/{id}/start", "\{}")
}

pub fn wait_for_night(api: web.Client, id: Str, night: Int) {
  deadline = Clock.monotonic() + 60s
  while api.get_json<Progress>("/tournaments/{id}").nights_played < night {
    if Clock.monotonic() > deadline { panic("night {night} never fell") }
    _ = tasks.sleep(50ms)
  }
}

// Returns a tournament's page once it has played this night.
pub fn cup_after(api: web.Client, id: Str, night: Int) -> Cup {
  wait_for_night(api, id, night)
  api.get_json<Cup>("/tournaments/{id}")
}

const sample_town = """
  \{"name":"Elm","rules":[
    \{"when":"helped","points":1,"lasts":2},
    \{"when":"refused","other":"good","points":-3,"lasts":2}]}
  """

// Plays five nights, a second apart. Ann hosts, and governs README.md's sample town.
pub fn play_cup(ann: web.Client, bob: web.Client, bobs_town: Str, seed: Int) -> Cup {
  terms = json.object().put("name", "Cup").put("nights", 5).put("night_seconds", 1)
  id = ann.post_json<Made>("/tournaments", terms.put("seed", seed).finish()).id
  _ = ann.post_json<Made>("/tournaments/{id}/towns", sample_town)
  _ = bob.post_json<Made>("/tournaments/{id}/towns", bobs_town)
  start_tournament(ann, id)
  cup_after(ann, id, 5)
}

pub fn Cup.scores(self) -> List<(Text, Int)> { @towns.map(town => (town.name, town.score)) }

// The page of each of five nights, in each town.
pub fn Cup.histories(self, api: web.Client) -> List<List<u8>> {
  @towns.flat_map(town => List.filled_by(5, i => api.get("/towns/{town.id}/nights/{i + 1}").body))
}

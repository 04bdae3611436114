// Plays a full tournament on the built server, with the longest marks and the most reports, and
// kills the server halfway. It's run in an empty folder, with the program's path in PROGRAM, a free
// port in PORT, and its address in URL.
import exec
import json { Json }
import settings
import tasks
import web

const towns = 12

data Joined is Json { token: Text }
pub data Made is Json { id: Text }
data Booking is Json { night: Int }
pub data Progress is Json { nights_played: Int }
data Totals is Json { score: Int, cooperation_rate: F64, wrongful_shunnings: Int }
data Tried is Json { runs: List<Totals> }
data Trial is Json { nights: Int, policies: List<Tried>, actual: Totals }

// Starts the server, and waits until it says that it's ready.
pub fn start() -> exec.Child {
  program = settings.program("PROGRAM") else panic("PROGRAM isn't set")
  options = exec.Start { output: :pipe, error: :inherit, overrides: exec.any_environment() }
  :started(server) = exec.start(program, options) else panic("the server didn't start")
  if Exec.stream(server, :output)?.next() is none { panic("the server didn't start") }
  server
}

// The route is /join or /login.
pub fn sign_in(url: Url, route: Url, name: Str) -> web.Client {
  var api = web.Client { site: web.site(url) }
  login = json.object().put("name", name).put("password", "a long password").finish()
  api.auth = web.bearer_from_secret(api.post_json<Joined>(route, login).token, url)
  api
}

// Twenty rules, of which only the last four decide most acts.
fn largest_town() -> Text {
  rare = `{"when":"helped","own":"bad","other":"bad","points":10,"lasts":14},`.repeat(16)
  common = ["helped", "refused", "made_report", "was_reported"].map(
    deed => "\{\"when\":\"{deed}\",\"points\":-10,\"lasts\":14}"
  )

  "\{\"name\":\"{"a".repeat(60)}\",\"rules\":[{rare}{common.join(",")}]}"
}

pub fn wait_for_night(api: web.Client, cup: Str, night: Int) {
  deadline = Clock.monotonic() + 60s
  while api.get_json<Progress>("/tournaments/{cup}").nights_played < night {
    if Clock.monotonic() > deadline { panic("night {night} never fell") }
    _ = tasks.sleep(50ms)
  }
}

// A night takes a second, and by the 16th a town has as many marks as it can.
fn main() { play(16) }

pub fn play(nights: Int) {
  url = settings.url("URL") else panic("URL isn't set")
  var server = start()
  players = List.filled_by(towns, i => sign_in(url, "/join", "player{i}"))
  host = players[0]
  terms = json.object().put("name", "Cup").put("nights", nights).put("night_seconds", 1).finish()
  cup = host.post_json<Made>("/tournaments", terms).id
  ids = players.map(player => player.post_json<Made>("/tournaments/{cup}/towns", largest_town()).id)
  for i, player in players {
    for step in 1..=3 {
      rival = ids[(i + step) % towns]
      _ = player.post_json<Booking>(
        "/towns/{rival}/visitors",
        `{"moves":["judge"],"reports":"everyone"}`,
      )
    }
  }

  _ = host.post_json<Progress>("/tournaments/{cup}/start", "\{}")
  var first_night = List<u8>()
  for night in 1..=nights {
    wait_for_night(host, cup, night)
    if night == nights / 2 {
      first_night = host.get("/towns/{ids[0]}/nights/1").body
      _ = exec.stop(server, :kill, 0s)
      server = start()
    }
  }

  if host.get("/towns/{ids[0]}/nights/1").body != first_night { panic("the first night changed") }
  for id in ids {
    listed = json.parse(host.get("/towns/{id}/nights").body)
    if listed.at("nights").items().count() != nights {
      panic("a town has the wrong number of nights")
    }

    _ = host.get("/towns/{id}/nights/{nights}")
    _ = host.get("/towns/{id}/residents/Ada?limit=20")
  }

  // The largest trial on a town's past. Each policy has the town's own rules, so each run is real.
  named = ids.map(id => json.object().put("name", "Theirs").put("rules_of", id).finish())
  for policies in [List.filled(12, largest_town()), named] {
    body: Text = "\{\"policies\":[{policies.join(",")}],\"town\":{json.quote(ids[0])}}"
    asked_at = Clock.monotonic()
    tried = host.post_json<Trial>("/trials", body)
    if Clock.monotonic() - asked_at > 10s { panic("a trial took over 10 seconds") }
    if tried.nights != nights or tried.policies != List.filled(12, Tried { runs: [tried.actual] }) {
      panic("a town's own rules didn't give its own past")
    }
  }

  if exec.stop(server, :term, 10s) is not :exited(0) { panic("the server didn't stop cleanly") }
}

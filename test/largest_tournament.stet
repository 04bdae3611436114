// Plays a full tournament on the built server, with the longest marks and the most reports, and
// kills the server halfway.
import exec
import json { Json }
import ./helpers { join, Made, start_server, start_tournament, stop_cleanly, wait_for_night }

const towns = 12

data Booking is Json { night: Int }
data Totals is Json { score: Int, cooperation_rate: F64, wrongful_shunnings: Int }
data Tried is Json { runs: List<Totals> }
data Trial is Json { nights: Int, policies: List<Tried>, actual: Totals }

// Twenty rules, of which only the last four decide most acts.
fn largest_town() -> Text {
  rare = `{"when":"helped","own":"bad","other":"bad","points":10,"lasts":14},`.repeat(16)
  common = ["helped", "refused", "made_report", "was_reported"].map(
    deed => "\{\"when\":\"{deed}\",\"points\":-10,\"lasts\":14}"
  )

  "\{\"name\":\"{"a".repeat(60)}\",\"rules\":[{rare}{common.join(",")}]}"
}

// A night takes a second, and by the 16th a town has as many marks as it can.
fn main() { play(16) }

pub fn play(nights: Int) {
  var server = start_server()
  players = List.filled_by(towns, i => join("player{i}"))
  host = players[0]
  terms = json.object().put("name", "Cup").put("nights", nights).put("night_seconds", 1).finish()
  cup = host.post_json<Made>("/tournaments", terms).id
  ids = players.map(player => player.post_json<Made>("/tournaments/{cup}/towns", largest_town()).id)
  for i, player in players {
    for step in 1..=3 {
      rival = ids[(i + step) % towns]
      _ = player.post_json<Booking>(
        "/towns/{rival}/visitors",
        `{"moves":["judge"],"reports":"everyone"}`,
      )
    }
  }

  start_tournament(host, cup)
  var first_night = List<u8>()
  for night in 1..=nights {
    wait_for_night(host, cup, night)
    if night == nights / 2 {
      first_night = host.get("/towns/{ids[0]}/nights/1").body
      _ = exec.stop(server, :kill, 0s)
      server = start_server()
    }
  }

  if host.get("/towns/{ids[0]}/nights/1").body != first_night { panic("the first night changed") }
  for id in ids {
    listed = json.parse(host.get("/towns/{id}/nights").body)
    if listed.at("nights").items().count() != nights {
      panic("a town has the wrong number of nights")
    }

    _ = host.get("/towns/{id}/nights/{nights}")
    _ = host.get("/towns/{id}/residents/Ada?limit=20")
  }

  // The largest trial on a town's past. Each policy has the town's own rules, so each run is real.
  named = ids.map(id => json.object().put("name", "Theirs").put("rules_of", id).finish())
  for policies in [List.filled(12, largest_town()), named] {
    body: Text = "\{\"policies\":[{policies.join(",")}],\"town\":{json.quote(ids[0])}}"
    asked_at = Clock.monotonic()
    tried = host.post_json<Trial>("/trials", body)
    if Clock.monotonic() - asked_at > 10s { panic("a trial took over 10 seconds") }
    if tried.nights != nights or tried.policies != List.filled(12, Tried { runs: [tried.actual] }) {
      panic("a town's own rules didn't give its own past")
    }
  }

  stop_cleanly(server)
}

// Starts the built server on data from a build whose seeds were all numbers, and whose names could
// hold control characters. It's run as test/run.stet is.
//
// That build was stopped after two of five nights in two tournaments. "Chosen" has the seed 7, and
// the other's was drawn. In each, Ann's town has README.md's sample rules, and Bob's has none. The
// scores and the seed below are those that it showed when it was left to finish them itself.
import exec
import io
import json { Json }
import settings
import web
import ./run { Made, Progress }

const old_data: [u8] = embed "old_data.tar.gz"

const sample_town = """
  \{"name":"Elm","rules":[
    \{"when":"helped","points":1,"lasts":2},
    \{"when":"refused","other":"good","points":-3,"lasts":2}]}
  """

data Placing is Json { id: Text, name: Text, score: Int }
data Cup is Json { id: Text, name: Text, seed: Int?, towns: List<Placing> }
data OwnTowns is Json { towns: List<Placing> }
data Cups is Json { tournaments: List<Cup> }

fn played_out(api: web.Client, id: Str) -> Cup {
  run.wait_for_night(api, id, 5)
  api.get_json<Cup>("/tournaments/{id}")
}

fn Cup.scores(self) -> List<(Text, Int)> { @towns.map(town => (town.name, town.score)) }

fn Cup.histories(self, api: web.Client) -> List<List<u8>> {
  @towns.flat_map(town => List.filled_by(5, i => api.get("/towns/{town.id}/nights/{i + 1}").body))
}

fn replay(ann: web.Client, bob: web.Client, seed: Int) -> Cup {
  terms = json.object().put("name", "Replay").put("nights", 5).put("night_seconds", 1)
  id = ann.post_json<Made>("/tournaments", terms.put("seed", seed).finish()).id
  _ = ann.post_json<Made>("/tournaments/{id}/towns", sample_town)
  _ = bob.post_json<Made>("/tournaments/{id}/towns", `{"name":"Elm","rules":[]}`)
  _ = ann.post_json<Progress>("/tournaments/{id}/start", "\{}")
  played_out(ann, id)
}

fn main() {
  io.save("old_data.tar.gz", old_data)
  _ = exec.output("tar -xzf old_data.tar.gz")

  url = settings.url("URL") else panic("URL isn't set")
  server = run.start()
  (ann, bob) = (run.sign_in(url, "/login", "ann"), run.sign_in(url, "/login", "bob"))
  cups = ann.get_json<Cups>("/tournaments").tournaments.map(cup => played_out(ann, cup.id))
  [drawn, chosen] = cups else panic("a tournament was lost")

  if chosen.seed != some(7) or chosen.scores() != [("Elm", 969), ("Elm\nAsh", 793)] {
    panic("the tournament with a chosen seed didn't go on as it would have")
  }

  seed = drawn.seed else panic("the drawn seed isn't shown")
  if drawn.name != "Drawn\tcup"
      or seed != 551_785_454_350_323
      or drawn.scores() != [("Elm", 863), ("Elm", 621)] {
    panic("the tournament with a drawn seed didn't go on as it would have")
  }

  if ann.get_json<OwnTowns>("/towns").towns != [drawn.towns[1], chosen.towns[1]] {
    panic("Ann isn't shown the towns that she founded before")
  }

  if replay(ann, bob, seed).histories(ann) != drawn.histories(ann) {
    panic("the drawn seed didn't replay its nights")
  }

  if exec.stop(server, :term, 10s) is not :exited(0) { panic("the server didn't stop cleanly") }
}

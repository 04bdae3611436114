// Starts the built server on data from a build that made up missed nights at once, and let a name
// reverse its line. It's run as test/run.stet is.
//
// That build was stopped after the first of five nights, 4 seconds apart, with the seed 7. Ann's
// town has README.md's sample rules, and Bob's has its harsh ones.
import exec
import io
import json { Json }
import settings
import ./run

const old_data: [u8] = embed "stopped_cup.tar.gz"

data Placing is Json { name: Text, score: Int }
data Cup is Json { id: Text, nights_played: Int, next_night_at: Moment?, towns: List<Placing> }
data Cups is Json { tournaments: List<Cup> }

fn main() {
  io.save("old_data.tar.gz", old_data)
  _ = exec.output("tar -xzf old_data.tar.gz")

  url = settings.url("URL") else panic("URL isn't set")
  var earliest = Clock.now() - 1ms  // The server counts whole milliseconds.
  server = run.start()
  ann = run.sign_in(url, "/login", "ann")
  id = ann.get_json<Cups>("/tournaments").tournaments[0].id

  // Each night is played between `earliest` and now, and the next is due 4 seconds after that.
  for night in 2..=4 {
    run.wait_for_night(ann, id, night)
    cup = ann.get_json<Cup>("/tournaments/{id}")
    next = cup.next_night_at else panic("the tournament was played out")
    if cup.nights_played != night or not (earliest <= next - 4s <= Clock.now()) {
      panic("night {night} wasn't followed by 4 seconds to answer it")
    }

    earliest = next
  }

  run.wait_for_night(ann, id, 5)
  ended = ann.get_json<Cup>("/tournaments/{id}")
  if ended.towns.map(it => (it.name, it.score)) != [("Elm\u{202e}kaO", 793), ("Oak", 350)] {
    panic("the tournament didn't go on as it would have")
  }

  if exec.stop(server, :term, 10s) is not :exited(0) { panic("the server didn't stop cleanly") }
}

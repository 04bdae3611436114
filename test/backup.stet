// Backs up and restores a finished tournament by README.md's own commands. It's run as
// test/run.stet is.
import exec
import io
import settings
import web
import ./run { Made, Progress }

const readme: [u8] = embed "../README.md"

const elm = """
  \{"name":"Elm","rules":[
    \{"when":"helped","points":1,"lasts":2},
    \{"when":"refused","other":"good","points":-3,"lasts":2}]}
  """

const oak = `{"name":"Oak","rules":[{"when":"refused","points":-10,"lasts":14}]}`

// Runs the first block of commands that follows these words.
fn follow_readme(words: Str) {
  section = readme.cut_bytes(words).1 else panic("README.md has no such section")
  block = section.cut_bytes("```sh\n").1 else panic("README.md has no commands for that")
  io.save("commands.sh", block.cut_bytes("```").0)
  _ = exec.output("sh -e commands.sh")
}

fn stop(server: exec.Child) {
  if exec.stop(server, :term, 10s) is not :exited(0) { panic("the server didn't stop cleanly") }
}

// The scoreboard, and every night's page.
fn pages(api: web.Client, cup: Str, towns: [Text]) -> List<List<u8>> {
  [api.get("/tournaments/{cup}").body]
    + towns.flat_map(id => List.filled_by(5, i => api.get("/towns/{id}/nights/{i + 1}").body))
}

fn main() {
  url = settings.url("URL") else panic("URL isn't set")
  var server = run.start()
  (ann, bob) = (run.sign_in(url, "/join", "ann"), run.sign_in(url, "/join", "bob"))
  terms = `{"name":"Cup","nights":5,"night_seconds":1,"seed":7}`
  cup = ann.post_json<Made>("/tournaments", terms).id
  towns = [
    ann.post_json<Made>("/tournaments/{cup}/towns", elm).id,
    bob.post_json<Made>("/tournaments/{cup}/towns", oak).id,
  ]

  _ = ann.post_json<Progress>("/tournaments/{cup}/start", "\{}")
  run.wait_for_night(ann, cup, 5)
  before = pages(ann, cup, towns)
  stop(server)
  follow_readme("To back up")

  for is_removed in [true, false] {
    if is_removed { _ = exec.output("rm -r data") } else { io.save("data/state.1", "damaged") }
    follow_readme("To restore")
    server = run.start()
    if pages(run.sign_in(url, "/login", "ann"), cup, towns) != before {
      panic("the restored data isn't as it was")
    }

    stop(server)
  }
}

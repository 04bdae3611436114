// Backs up and restores a finished tournament by README.md's own commands.
import exec
import io
import web
import ./helpers { Cup, join, log_in, play_cup, start_server, stop_cleanly }

const readme: [u8] = embed "../README.md"

const oak = `{"name":"Oak","rules":[{"when":"refused","points":-10,"lasts":14}]}`

// Runs the first block of commands that follows these words.
fn follow_readme(words: Str) {
  section = readme.cut_bytes(words).1 else panic("README.md has no such section")
  block = section.cut_bytes("```sh\n").1 else panic("README.md has no commands for that")
  io.save("commands.sh", block.cut_bytes("```").0)
  _ = exec.output("sh -e commands.sh")
}

// The scoreboard, and every night's page.
fn pages(api: web.Client, cup: Cup) -> List<List<u8>> {
  [api.get("/tournaments/{cup.id}").body] + cup.histories(api)
}

fn main() {
  var server = start_server()
  (ann, bob) = (join("ann"), join("bob"))
  cup = play_cup(ann, bob, oak, seed: 7)
  before = pages(ann, cup)
  stop_cleanly(server)
  follow_readme("To back up")

  for is_removed in [true, false] {
    if is_removed { _ = exec.output("rm -r data") } else { io.save("data/state.1", "damaged") }
    follow_readme("To restore")
    server = start_server()
    if pages(log_in("ann"), cup) != before { panic("the restored data isn't as it was") }
    stop_cleanly(server)
  }
}

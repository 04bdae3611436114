// Plays test/run.stet's tournament for the most nights allowed, which takes 100 seconds. Run it in
// an empty folder, with PROGRAM, PORT and URL set as that script says.
import /test/run

fn main() { run.play(100) }

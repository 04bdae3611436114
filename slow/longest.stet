// Plays test/largest_tournament.stet for the most nights allowed, which takes 100 seconds. Run it
// in an empty folder, with PROGRAM, PORT and URL set as test/helpers.stet says.
import /test/largest_tournament

fn main() { largest_tournament.play(100) }

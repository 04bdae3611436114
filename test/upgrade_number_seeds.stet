// Starts the built server on data from a build whose seeds were all numbers, and whose names could
// hold control characters.
//
// That build was stopped after two of five nights in two tournaments. "Chosen" has the seed 7, and
// the other's was drawn. In each, Ann's town has README.md's sample rules, and Bob's has none. The
// scores and the seed below are those that it showed when it was left to finish them itself.
import ./helpers {
  cup_after, Cups, log_in, OwnTowns, play_cup, start_server, stop_cleanly, unpack_data,
}

const old_data: [u8] = embed "upgrade_number_seeds.tar.gz"

fn main() {
  unpack_data(old_data)
  server = start_server()
  (ann, bob) = (log_in("ann"), log_in("bob"))
  cups = ann.get_json<Cups>("/tournaments").tournaments.map(cup => cup_after(ann, cup.id, 5))
  [drawn, chosen] = cups else panic("a tournament was lost")

  if chosen.seed != some(7) or chosen.scores() != [("Elm", 969), ("Elm\nAsh", 793)] {
    panic("the tournament with a chosen seed didn't go on as it would have")
  }

  seed = drawn.seed else panic("the drawn seed isn't shown")
  if drawn.name != "Drawn\tcup"
      or seed != 551_785_454_350_323
      or drawn.scores() != [("Elm", 863), ("Elm", 621)] {
    panic("the tournament with a drawn seed didn't go on as it would have")
  }

  if ann.get_json<OwnTowns>("/towns").towns != [drawn.towns[1], chosen.towns[1]] {
    panic("Ann isn't shown the towns that she founded before")
  }

  replay = play_cup(ann, bob, `{"name":"Elm","rules":[]}`, seed)
  if replay.histories(ann) != drawn.histories(ann) {
    panic("the drawn seed didn't replay its nights")
  }

  stop_cleanly(server)
}

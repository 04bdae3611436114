// Starts the built server on data from a build that made up missed nights at once, and let a name
// reverse its line.
//
// That build was stopped after the first of five nights, 4 seconds apart, with the seed 7. Ann's
// town has README.md's sample rules, and Bob's has its harsh ones.
import ./helpers { cup_after, Cups, log_in, start_server, stop_cleanly, unpack_data }

const old_data: [u8] = embed "upgrade_overdue_night.tar.gz"

fn main() {
  unpack_data(old_data)
  var earliest = Clock.now() - 1ms  // The server counts whole milliseconds.
  server = start_server()
  ann = log_in("ann")
  id = ann.get_json<Cups>("/tournaments").tournaments[0].id

  // Each night is played between `earliest` and now, and the next is due 4 seconds after that.
  for night in 2..=4 {
    cup = cup_after(ann, id, night)
    next = cup.next_night_at else panic("the tournament was played out")
    if cup.nights_played != night or not (earliest <= next - 4s <= Clock.now()) {
      panic("night {night} wasn't followed by 4 seconds to answer it")
    }

    earliest = next
  }

  if cup_after(ann, id, 5).scores() != [("Elm\u{202e}kaO", 793), ("Oak", 350)] {
    panic("the tournament didn't go on as it would have")
  }

  stop_cleanly(server)
}

// All the luck of a night. It's drawn from the tournament's seed and the night's number alone, so
// nothing that happens in a town can change what that town, or another, will face.
import random
import ./mind { Strategy }
import ./seats { Resident, residents, Seat, seats }
import ./seeds { Seed }

// In a round, everyone asks for help once, and a resident is asked once by another resident.
pub const rounds = 10

const misread_percent = 4
const witnessed_percent = 70
const watchers = 6

pub data Encounter {
  asked: Seat,
  asker: Seat,
  misreads_name: Bool,
  misreads_choice: Bool,
  is_witnessed: Bool,
}

// The watcher copies the neighbor at dawn, if the neighbor has done better.
pub data Watch { watcher: Resident, neighbor: Seat }

// One resident tries a strategy for no reason, so that none dies out for good.
pub data Whim { resident: Resident, strategy: Strategy }

// Encounters and watches are drawn for every bed, and a town skips those of its empty ones.
pub data Schedule { night: Int, encounters: List<Encounter>, watches: List<Watch>, whim: Whim }

pub fn draw(seed: Seed, night: Int) -> Schedule uses nothing {
  claim result.night == night

  var rng = random.stream(seed.for_night(night), night), encounters = List<Encounter>()
  for _ in 0..rounds {
    order = shuffled_residents(edit rng)
    for at, asked in order {
      encounters.push(draw_encounter(edit rng, asked, order[(at + 1) % order.size]))
    }

    for bed in residents..seats {
      encounters.push(draw_encounter(edit rng, bed, rng.below(residents)))
      encounters.push(draw_encounter(edit rng, rng.below(residents), bed))
    }
  }

  watches = draw_watches(edit rng)
  whim = Whim {
    resident: rng.below(residents),
    strategy: Strategy.all[rng.below(Strategy.all.size)],
  }

  Schedule { night, encounters, watches, whim }
}

fn shuffled_residents(edit rng: random.Rng) -> List<Resident> {
  var order = List<Resident>()
  for resident in 0..residents { order.push(resident) }
  rng.shuffle(edit order)
  order
}

fn draw_encounter(edit rng: random.Rng, asked: Seat, asker: Seat) -> Encounter {
  Encounter {
    asked,
    asker,
    misreads_name: rng.below(100) < misread_percent,
    misreads_choice: rng.below(100) < misread_percent,
    is_witnessed: rng.below(100) < witnessed_percent,
  }
}

// Some residents watch a neighbor up to three doors away, and one more watches each bed.
fn draw_watches(edit rng: random.Rng) -> List<Watch> {
  order = shuffled_residents(edit rng)
  var watches = List<Watch>()
  for watcher in order[..watchers] {
    doors = [-3, -2, -1, 1, 2, 3][rng.below(6)]
    watches.push(Watch { watcher, neighbor: (watcher + doors).floor_mod(residents) })
  }

  for bed in residents..seats {
    watches.push(Watch { watcher: order[watchers + bed - residents], neighbor: bed })
  }

  watches
}

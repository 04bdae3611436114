import codec
import sha256
import ./seats { is_resident }

const hex_seed: Seed = :hex("0123456789abcdef0123456789abcdef")

fn seed_of_each_form() -> Seed { each(Seed.number(7), hex_seed) }

test "every resident asks and is asked equally often, and nobody meets themselves" (
  seed: Seed,
  night: u8,
) {
  schedule = draw(seed, night)
  expect schedule.encounters.all(encounter => encounter.asked != encounter.asker)
  expect schedule.watches.all(watch => watch.watcher != watch.neighbor)
  expect Set.of(schedule.watches.map(watch => watch.watcher)).size == schedule.watches.size

  local = schedule.encounters.filter(one => is_resident(one.asked) and is_resident(one.asker))
  for seat in 0..seats {
    theirs = if is_resident(seat) { local } else { schedule.encounters }
    expect theirs.count(encounter => encounter.asked == seat) == rounds
    expect theirs.count(encounter => encounter.asker == seat) == rounds
  }
}

test "a schedule depends on the seed and the night" {
  seed = seed_of_each_form()
  expect draw(seed, 1) == draw(seed, 1)
  expect draw(seed, 1).encounters != draw(seed, 2).encounters
  expect draw(seed, 1).encounters != draw(:number(8), 1).encounters
}

test "about 4% of names and choices are misread, and 70% of meetings are witnessed" {
  seed = seed_of_each_form()
  all = List.filled_by(100, night => draw(seed, night).encounters).join([])
  expect all.size == 30_000
  expect 1_100 < all.count(encounter => encounter.misreads_name) < 1_300
  expect 1_100 < all.count(encounter => encounter.misreads_choice) < 1_300
  expect 20_700 < all.count(encounter => encounter.is_witnessed) < 21_300
}

test "six residents watch a neighbor up to three doors away, and one more watches each bed" {
  seed = seed_of_each_form()
  var doors = Set<Int>()
  for night in 1..=100 {
    watches = draw(seed, night).watches
    local = watches.filter(watch => is_resident(watch.neighbor))
    expect local.size == 6
    for watch in local {
      doors.add((Int(watch.neighbor) - watch.watcher).floor_mod(residents))
    }

    for bed in residents..seats { expect watches.count(watch => watch.neighbor == bed) == 1 }
  }

  expect doors == Set.of([1, 2, 3, 21, 22, 23])
}

test "anyone may have a whim for any strategy, so that none dies out for good" {
  seed = seed_of_each_form()
  whims = List.filled_by(400, night => draw(seed, night).whim)
  expect Set.of(whims.map(whim => whim.resident)).size == residents
  for strategy in Strategy.all {
    expect 70 < whims.count(whim => whim.strategy == strategy) < 130
  }
}

// The start of a hash of all that's drawn for 100 nights.
fn fingerprint(seed: Seed) -> Text {
  nights = List.filled_by(100, i => "{draw(seed, i + 1)}")
  codec.hex(sha256.sha256(nights.join("\n"))[..8])
}

// Stored tournaments, and seeds that players have written down, rely on these.
test "a seed gives the nights that it always has" {
  expect fingerprint(hex_seed) == "80c0f34fad6979eb"
  expect [0, 7, 999_999_999_999_999].map(number => fingerprint(:number(number)))
    == ["d8861300529a4687", "4dbe9e6e373be286", "50e5e65678fd31ab"]
}

// If some bits counted for less, or only on later nights, a search could do without them.
test "each of a hex seed's 128 bits changes the meetings, on the first night and on the last" (
  bits: [u8; 16],
) {
  night = each(1, 100)
  var openings = Set<List<(Seat, Seat)>>()
  for flipped in 0..=128 {
    var changed = bits
    if flipped < 128 { changed[flipped / 8] ^= 1 << (flipped % 8) }
    first_round = draw(:hex(codec.hex(changed)), night).encounters.first_items(residents)
    openings.add(first_round.map(encounter => (encounter.asked, encounter.asker)))
  }

  expect openings.size == 129
}

// Chosen and drawn seeds, and the luck that follows from them.
import codec
import json
import server/scenarios { kill, start, wait }
import /src/schedule { draw }
import /src/seats { name_of }
import /src/stories { Story }
import ./helpers {
  begin, cup_path, events_of, found, found_two_elms, host, is_among_residents, rewrite, sample,
  sign_up, stern, try_to_host, visit, with_server,
}

with scenarios

test "a chosen seed is a number or 32 lower-case hex digits, and is shown as it was given" {
  with_server(() => {
    ann = sign_up("ann")
    for seed in [
      `"7"`,
      `""`,
      `"0123456789ABCDEF0123456789ABCDEF"`,
      `"0123456789abcdef0123456789abcde"`,
      `"0123456789abcdef0123456789abcdef0"`,
      `"0123456789abcdef0123456789abcdeg"`,
      "-1",
      "1000000000000000",
      "7.5",
      "true",
      "[7]",
      `{"number":7}`,
    ] {
      refusal = try_to_host(ann, 5, night_seconds: 1, seed: seed)
      expect refusal.status() == 400 and refusal.text_at("field") == "seed"
    }

    expect ann.get("/tournaments").int_at("tournaments.size") == 0
    for seed in ["0", "999999999999999", `"00000000000000000000000000000007"`] {
      made = try_to_host(ann, 5, night_seconds: 1, seed: seed)
      expect made.status() == 201 and made.json_at("seed") == seed
      kill()
      start([])
      expect ann.get(cup_path(made)).json_at("seed") == seed
    }
  })
}

test "a drawn seed is secret until the end, and the newest tournament is listed first" {
  with_server(() => {
    ann = sign_up("ann")
    older = host(ann, 1)
    wait(1s)
    cup = cup_path(ann.post("/tournaments", `{"name":"Secret","nights":1}`))
    _ = found(ann, cup, "Elm", sample)
    begin(ann, cup)
    first = ann.get("/tournaments?limit=1")
    expect first.text_at("tournaments.0.name") == "Secret" and not first.body.contains("seed")
    expect older.ends_with(
      ann.get("/tournaments?from={first.text_at("next")}").text_at("tournaments.0.id")
    )

    wait(24h)
    expect ann.get(cup).text_at("seed").size == 32
  })
}

test "a drawn seed is shown at the end as 32 hex digits, which replay every night" {
  with_server(() => {
    (ann, bob) = (sign_up("ann"), sign_up("bob"))
    made = try_to_host(ann, 5, night_seconds: 1, seed: none)
    cup = cup_path(made)
    towns = found_two_elms(ann, bob, cup)
    expect not made.contains("seed") and not ann.post("{cup}/start", "").contains("seed")
    wait(500ms)
    for night in 0..5 {
      expect ann.get(cup).int_at("nights_played") == night
      expect not ann.get(cup).contains("seed") and not bob.get("/tournaments").contains("seed")
      wait(1s)
    }

    digits = ann.get(cup).text_at("seed")
    expect digits.size == 32 and digits.bytes.all(digit => "0123456789abcdef".has(digit))

    remade = try_to_host(ann, 5, night_seconds: 1, seed: json.quote(digits))
    expect remade.text_at("seed") == digits
    replay = cup_path(remade)
    twins = found_two_elms(ann, bob, replay)
    begin(ann, replay)
    for i, town in twins {
      score = "towns.{i}.score"
      expect ann.get(replay).int_at(score) == ann.get(cup).int_at(score)
      for night in 1..=5 {
        expect events_of(ann, town, night) == events_of(ann, towns[i], night)
      }
    }
  })
}

// A seed that's padded, or stretched from a shorter one, would be as easy to find as that one.
test "all 128 bits of a drawn seed come from the system, afresh for each tournament" (
  draws: [[u8; 16]; 2],
) {
  with_server(() => {
    ann = sign_up("ann")
    for bits in draws {
      Random.bytes.answer_next(bits)
      made = try_to_host(ann, 1, night_seconds: 1, seed: none)
      expect made.status() == 201
      cup = cup_path(made)
      _ = found(ann, cup, "Elm", "[]")
      expect ann.post("{cup}/start", "").status() == 200
      wait(2s)
      expect ann.get(cup).text_at("seed") == codec.hex(bits)
    }
  })
}

// The meetings and misunderstandings between residents, as a player reads them.
fn luck_in(told: [Story]) -> List<(Text, Text, List<Bool>)> {
  told.filter_map(story => {
    other = try story.other
    if not is_among_residents(story) { return none }
    (
      story.who,
      other,
      ["mistook", "looked as if", "no witness"].map(cue => story.text.contains(cue)),
    )
  })
}

test "hex seeds that differ only in their first or last digit have different meetings" {
  with_server(() => {
    ann = sign_up("ann")
    first_nights = [
      `"0123456789abcdef0123456789abcdef"`,
      `"1123456789abcdef0123456789abcdef"`,
      `"0123456789abcdef0123456789abcdee"`,
    ].map(seed => {
      cup = host(ann, 5, night_seconds: 1, seed: seed)
      elm = found(ann, cup, "Elm", sample)
      begin(ann, cup)
      luck_in(events_of(ann, elm, 1)).map(((asked, asker, _)) => (asked, asker))
    })

    expect Set.of(first_nights).size == 3
  })
}

test "towns with different rules and visitors have the same meetings, watches and whims" {
  with_server(() => {
    (ann, bob, cy) = (sign_up("ann"), sign_up("bob"), sign_up("cy"))
    cup = host(ann, 3)
    (elm, oak, ash) =
      (found(ann, cup, "Elm", sample), found(bob, cup, "Oak", stern), found(cy, cup, "Ash", "[]"))
    begin(ann, cup)
    var copies = 0
    for night in 1..=3 {
      expect [visit(ann, oak), visit(cy, oak), visit(bob, ash)].all(reply => reply.status() == 201)
      if night == 2 { expect rewrite(cy, ash, stern).status() == 200 }
      wait(1h)

      schedule = draw(:number(7), night)
      (watches, whim) =
        (schedule.watches.map(it => (name_of(it.watcher), name_of(it.neighbor))), schedule.whim)
      at_home = events_of(ann, elm, night)
      expect luck_in(at_home).size == 240
      for town in [elm, oak, ash] {
        told = events_of(ann, town, night)
        expect luck_in(told) == luck_in(at_home) and (told == at_home) == (town == elm)
        for story in told {
          if story.kind == "had_whim" { expect story.who == name_of(whim.resident) }
          if story.kind == "copied" {
            expect watches.has((story.who, story.other else ""))
            copies += 1
          }
        }

        page = json.parse(ann.get("{town}/nights/{night}").body)
        whimsical = page.at("residents").item(whim.resident)
        expect (whimsical.at("new_strategy").opt_text() else whimsical.at("strategy").text())
          == whim.strategy.name
      }
    }

    expect copies > 0
  })
}

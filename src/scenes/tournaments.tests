// Hosting a tournament, entering it, starting it and reading its scoreboard.
import tasks
import server/scenarios { anonymous, wait }
import ./helpers {
  bad_field, begin, conflict_in, found, found_two_elms, host, rewrite, sample, sign_up, stern,
  try_to_found, try_to_host, with_server,
}

with scenarios

test "a tournament has 30 daily nights and a secret seed, unless its host says otherwise" {
  with_server(() => {
    ann = sign_up("ann")
    usual = ann.post("/tournaments", `{"name":"Spring"}`)
    expect usual.status() == 201 and not usual.body.contains("seed")
    expect usual.int_at("nights") == 30 and usual.int_at("night_seconds") == 86_400

    chosen = ann.post("/tournaments", `{"name":"Quick","nights":5,"night_seconds":2,"seed":7}`)
    expect chosen.int_at("nights") == 5 and chosen.int_at("seed") == 7
  })
}

test "a tournament needs a signed-in host and terms in range" {
  with_server(() => {
    expect anonymous().post("/tournaments", `{"name":"Spring"}`).status() == 401
    ann = sign_up("ann")
    for body in [
      `{"name":"a","nights":0}`,
      `{"name":"a","nights":101}`,
      `{"name":"a","night_seconds":0}`,
      `{"name":"a","seed":-1}`,
    ] {
      expect ann.post("/tournaments", body).status() == 400
    }
  })
}

test "nights may be up to a week apart" {
  with_server(() => {
    ann = sign_up("ann")
    expect try_to_host(ann, 5, night_seconds: 604_800).status() == 201
    expect bad_field(try_to_host(ann, 5, night_seconds: 604_801)) == "night_seconds"
  })
}

test "only its host starts a tournament, once, and nobody enters after that" {
  with_server(() => {
    (ann, bob) = (sign_up("ann"), sign_up("bob"))
    cup = host(ann, 3)
    expect ann.post("{cup}/start", "").contains("no_towns")

    _ = found(bob, cup, "Oak", sample)
    expect bob.post("{cup}/start", "").status() == 403
    begin(ann, cup)
    expect ann.post("{cup}/start", "").contains("already_started")
    expect try_to_found(ann, cup, "Elm", sample).contains("already_started")
  })
}

test "a host runs at most 5 tournaments at once" {
  with_server(() => {
    ann = sign_up("ann")
    cups = List.filled_by(6, _ => host(ann, 1))
    for cup in cups { _ = found(ann, cup, "Elm", sample) }
    expect cups.map(cup => ann.post("{cup}/start", "").status()) == [200, 200, 200, 200, 200, 409]
    wait(61m)
    begin(ann, cups[5])
  })
}

test "a player who enters twice at once gets one town" {
  with_server(() => {
    ann = sign_up("ann")
    cup = host(ann, 3)
    statuses = simulate(
      only: [],
      () => tasks.map_index(2, _ => try_to_found(ann, cup, "Elm", sample).status()),
    )
    expect statuses.sorted() == [201, 409]
  })
}

test "a tournament has room for 12 towns, and says that it's full only if nothing else is wrong" {
  with_server(() => {
    ann = sign_up("ann")
    cup = host(ann, 3)
    players = List.filled_by(13, i => {
      wait(1h)  // Sign-ups are rate limited.
      sign_up("player{i}")
    })

    for i, player in players[..12] {
      expect try_to_found(player, cup, "Town {i}", sample).status() == 201
    }

    full = try_to_found(players[12], cup, "Yew", sample)
    expect conflict_in(full) == "conflict" and full.text_at("message") == "This tournament is full."
    expect conflict_in(try_to_found(players[0], cup, "Yew", sample)) == "already_entered"
    begin(ann, cup)
    expect conflict_in(try_to_found(players[12], cup, "Yew", sample)) == "already_started"
  })
}

test "nights fall on time until the last, and towns with the same rules tie" {
  with_server(() => {
    (ann, bob, cy) = (sign_up("ann"), sign_up("bob"), sign_up("cy"))
    cup = host(ann, 5)
    (elm, _, _) =
      (found(ann, cup, "Elm", stern), found(bob, cup, "Oak", sample), found(cy, cup, "Ash", sample))
    begin(ann, cup)
    for night in 0..=5 {
      expect bob.get(cup).int_at("nights_played") == night
      wait(1h)
    }

    ended = bob.get(cup)
    expect ended.text_at("phase") == "finished" and ended.int_at("nights_played") == 5
    expect [0, 1, 2].map(i => ended.int_at("towns.{i}.rank")) == [1, 1, 3]
    expect elm.ends_with(ended.text_at("towns.2.id"))
    expect rewrite(ann, elm, sample).contains("finished")
  })
}

test "every scoreboard tells each player which of two Elms is theirs" {
  with_server(() => {
    (ann, bob, cy) = (sign_up("ann"), sign_up("bob"), sign_up("cy"))
    cup = host(ann, 5, night_seconds: 1)
    _ = found_two_elms(ann, bob, cup)
    started = ann.post("{cup}/start", "")
    expect [0, 1].map(i => started.json_at("towns.{i}.yours")) == ["true", "false"]
    wait(6s)

    ended = ann.get(cup)
    expect ended.json_at("seed") == "7" and ended.int_at("towns.1.wrongful_shunnings") == 21
    expect [0, 1].map(i => (ended.int_at("towns.{i}.rank"), ended.int_at("towns.{i}.score")))
      == [(1, 969), (2, 793)]

    for (player, yours) in [(ann, [false, true]), (bob, [true, false]), (cy, [false, false])] {
      page = player.get(cup)
      expect [0, 1].all(i => page.json_at("towns.{i}.yours") == "{yours[i]}")
      expect player.get("/tournaments").json_at("tournaments.0.towns") == page.json_at("towns")
    }
  })
}

// Coming rules, a coming visitor's script and a drawn seed are kept from others.
import server/scenarios { Reply, TestClient, anonymous, wait }
import server/two_worlds
import /src/main
import ./helpers {
  ask_trial, begin, cup_path, draw_next, drawn_seed, five_nights, found, host, liar, past_of,
  rewrite, sample, sign_up, stern, try_to_found, try_to_host, visit, with_server,
}

with scenarios

// Ann governs Elm, and has secrets. Bob hosts, and governs Oak.
data Cast {
  ann: TestClient,
  bob: TestClient,
  outsiders: List<TestClient>,
  cup: Text,
  elm: Text,
  oak: Text,
}

fn assemble(cup_of: fn(TestClient) -> Text) -> Cast {
  (ann, bob) = (sign_up("ann"), sign_up("bob"))
  cup = cup_of(bob)
  (elm, oak) = (found(ann, cup, "Elm", sample), found(bob, cup, "Oak", sample))
  Cast { ann, bob, outsiders: [bob, sign_up("cy"), anonymous()], cup, elm, oak }
}

fn serve_without_trials() -> u8 {
  main.serve(holds_trials: false) catch _ { return 1 }
  0
}

fn without_trials(scene: fn()) { scenarios.run(serve_without_trials, scene) }

// In the next three tests, outsiders try every route in two worlds that differ in a secret. They
// stop short of the first night, since `two_worlds` would try each word of a history in each input.
// They leave out trials too, and the comment on `main.serve` says why.
test "no route tells others of rules that aren't in force yet" {
  set_time_limit(5m)
  is_started = each(false, true)
  two_worlds.run(without_trials, worlds => {
    cast = assemble(player => host(player, 2))
    if is_started { begin(cast.bob, cast.cup) }
    _ = worlds.secretly_either(
      cast.ann,
      cast.outsiders,
      () => rewrite(cast.ann, cast.elm, stern),
      () => rewrite(cast.ann, cast.elm, sample),
    )
    worlds.also_get(["{cast.elm}/nights/1", "{cast.elm}/residents/Ada"])
  })
}

// Nobody is shown a script or a drawn seed, not even their owner. But `two_worlds` needs the owner
// to be able to tell the worlds apart, so in one of them she also rewrites her rules.
fn Cast.with_tell(self, reply: Reply) -> Reply {
  expect reply.status() == 201 and rewrite(@ann, @elm, stern).status() == 200
  reply
}

test "no route tells others the script of a visitor who's still to come" {
  set_time_limit(5m)
  two_worlds.run(without_trials, worlds => {
    cast = assemble(player => host(player, 2))
    begin(cast.bob, cast.cup)
    _ = worlds.secretly_either(
      cast.ann,
      cast.outsiders,
      () => cast.ann.post("{cast.oak}/visitors", `{"moves":["judge"]}`),
      () => cast.with_tell(visit(cast.ann, cast.oak)),
    )

    worlds.also_get(["{cast.oak}/nights/1", "{cast.oak}/residents/Ada"])
  })
}

test "no route tells anything of a drawn seed" {
  set_time_limit(5m)
  is_started = each(false, true)
  two_worlds.run(without_trials, worlds => {
    cast = assemble(player => host(player, 2))
    made = worlds.secretly_either(
      cast.ann,
      cast.outsiders,
      () => {
        draw_next("00000000000000000000000000000001")
        try_to_host(cast.ann, 3, seed: none)
      },
      () => {
        draw_next(drawn_seed)
        cast.with_tell(try_to_host(cast.ann, 3, seed: none))
      },
    )

    cup = cup_path(made)
    _ = found(cast.bob, cup, "Oak", sample)
    if is_started { begin(cast.ann, cup) }
  })
}

test "before the first night, a trial that names a town tells others nothing of its rules" {
  is_started = each(false, true)
  with_server(() => {
    cast = assemble(player => host(player, 2))
    if is_started { begin(cast.bob, cast.cup) }
    seen = [sample, stern, "[]"].map(rules => {
      expect rewrite(cast.ann, cast.elm, rules).status() == 200

      // Bob may try Oak's rules, which mustn't open Elm's to him.
      replies = cast.outsiders.map(reader => ask_trial(reader, [cast.oak, cast.elm], five_nights))
      expect replies.map(reply => reply.status()) == [409, 409, 401]
      replies.map(reply => reply.body)
    })

    expect Set.of(seen).size == 1
  })
}

const judge = `{"moves":["judge"],"reports":"nobody"}`

// The status and body of each page, each trial and each write that's refused, for each outsider.
fn Cast.seen_by_outsiders(self) -> List<Text> {
  town_pages = ["", "/nights", "/nights/1", "/nights/2", "/nights/3", "/residents/Ada"]
  paths = ["/tournaments", "/towns", @cup]
    + [@elm, @oak].flat_map(town => town_pages.map(page => town + page))
  @outsiders.flat_map(reader => {
    refusals = [
      rewrite(reader, @elm, sample),
      reader.post("{@oak}/visitors", judge),
      try_to_found(reader, @cup, "Yew", sample),
      reader.post("{@cup}/start", ""),
    ]

    expect refusals.all(reply => 400 < reply.status() < 500)
    tried = [@elm, @oak].flat_map(town => {
      [1, 2, 3].map(night => ask_trial(reader, [stern], past_of(town, night)))
        + [past_of(town), five_nights].map(rest => ask_trial(reader, [@elm, @oak], rest))
    })

    (paths.map(path => reader.get(path)) + refusals + tried).map(
      reply => "{reply.status()} {reply.body}"
    )
  })
}

test "between nights too, no page or refusal shows new rules, a coming visitor or the drawn seed" {
  with_server(() => {
    cast = assemble(player => {
      draw_next(drawn_seed)
      host(player, 3, seed: none)
    })

    cy = cast.outsiders[1]
    _ = found(cy, cast.cup, "Ash", sample)
    begin(cast.bob, cast.cup)
    for rules in [stern, "[]"] {
      wait(1h)

      // Cy's next try is then refused by the code that reads Oak's bookings.
      expect cy.post("{cast.oak}/visitors", judge).status() == 201
      before = cast.seen_by_outsiders()
      expect before.all(page => not page.contains(drawn_seed))
      expect rewrite(cast.ann, cast.elm, rules).status() == 200
      expect visit(cast.ann, cast.oak).status() == 201
      expect cast.seen_by_outsiders() == before
    }

    // In the end, all three are out.
    wait(1h)
    expect cast.bob.get(cast.elm).json_at("policies.2.rules") == "[]"
    expect cast.bob.get("{cast.oak}/nights/3").json_at("visitors.1.script") == liar
    expect cast.bob.get(cast.cup).text_at("seed") == drawn_seed
  })
}

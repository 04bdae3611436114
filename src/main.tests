// These tests run the real server on a simulated network, disk and clock.
import json
import tasks
import server/access_test { Customer }
import server/request_search
import server/scenarios { Reply, TestClient, anonymous, as_user, wait }
import server/two_worlds
import ./policy { Rule }
import ./scenes/helpers {
  ask_trial, bad_field, begin, cup_path, draw_next, drawn_seed, Eve, first_seeds, five_nights,
  found, found_two_elms, harsh, host, id_of, liar, nights_of, OfThree, past_of, pest, play_twins,
  rewrite, rules_field, sample, sign_up, stern, Totals, totals_of, trial, TrialPage, Tried,
  try_to_found, try_to_host, visit, with_server,
}

with scenarios

test "a player who logs out is shut out, and governs again when they log in" {
  with_server(() => {
    ann = sign_up("ann")
    elm = found(ann, host(ann, 3), "Elm", sample)
    expect ann.post("/logout", "").status() == 204
    expect rewrite(ann, elm, stern).status() == 401
    expect anonymous().post("/login", "name=ann&password=wrong+password", :form).status() == 401

    login = anonymous().post("/login", "name=ann&password=ann+password", :form)
    expect rewrite(as_user("ann").with_login(login), elm, stern).status() == 200
  })
}

test "a trial compares policies over several seeds, and leaves nothing behind" {
  with_server(() => {
    ann = sign_up("ann")
    _ = found(ann, host(ann, 3), "Elm", sample)
    before = ["/tournaments", "/towns"].map(path => ann.get(path).body)

    reply = ask_trial(ann, [sample, "[]", harsh], `"seeds":[1,2,3,4]`)
    expect reply.int_at("nights") == 30 and not reply.contains("actual")
    tried = json.decode_strict<TrialPage>(reply.body).policies
    expect tried.map(it => it.name) == ["Plan 0", "Plan 1", "Plan 2"]
    expect tried.map(it => it.scores())
      == [[5613, 5009, 6300, 5956], [2684, 3443, 3282, 4538], [-208, 1492, 2629, 338]]
    expect tried.map(it => (it.mean_score, it.lowest_score, it.highest_score, it.wins))
      == [(5719.5, 5009, 6300, 4), (3486.75, 2684, 4538, 0), (1062.75, -208, 2629, 0)]
    expect tried[2].ranks() == [3, 3, 3, 3]
    expect tried.all(it => it.runs.all(run => run.nights.map(night => night.night) == [30]))
    for at, freeloaders in [0, 20] {
      expect tried[at].runs[0].nights[0].strategies.any(
        it => it.strategy == "freeloader" and it.residents == freeloaders
      )
    }

    expect ["/tournaments", "/towns"].map(path => ann.get(path).body) == before
  })
}

test "policies that tie in a trial share a rank and a win, on seeds of either form" {
  with_server(() => {
    rest = `"nights":5,"seeds":[7,999999999999999,"0123456789abcdef0123456789abcdef"]`
    tried = trial(sign_up("ann"), [sample, "[]", "[]"], rest).policies
    expect tried.map(it => it.scores()) == [[793, 893, 859], [969, 916, 967], [969, 916, 967]]
    expect tried.map(it => it.ranks()) == [[3, 3, 3], [1, 1, 1], [1, 1, 1]]
    expect tried.map(it => it.wins) == [0, 3, 3] and tried[0].mean_score == 2545.0 / 3.0
  })
}

test "a trial's visitors come every night, and a trial on one seed lists every night" {
  with_server(() => {
    visitors = "\"visitors\":[{pest},{`{"moves":["help","judge"],"reports":"refusers"}`}]"
    tried = trial(sign_up("ann"), [sample, "[]"], "\"nights\":5,\"seeds\":[7],{visitors}").policies
    run = tried[0].runs[0]
    expect (run.score, run.cooperation_rate, run.wrongful_shunnings) == (852, 0.723, 16)
    expect run.nights.map(it => (it.night, it.score))
      == [(1, 149), (2, 147), (3, 160), (4, 184), (5, 212)]
    expect tried[1].scores() == [949]
  })
}

test "a trial needs a signed-in player and values in range" {
  with_server(() => {
    ann = sign_up("ann")
    expect ask_trial(anonymous(), [sample], `"seeds":[7]`).status() == 401
    expect bad_field(ask_trial(ann, [], `"seeds":[7]`)) == "policies"
    expect bad_field(ask_trial(ann, List.filled(13, "[]"[..]), `"seeds":[7]`)) == "policies"
    expect bad_field(ann.post("/trials", `{"policies":[{"name":"a\tb","rules":[]}],"seeds":[7]}`))
      == "policies[0].name"
    expect bad_field(ask_trial(ann, [`[{"when":"helped","points":11}]`], `"seeds":[7]`))
      == "policies[0].rules[0].points"

    for rest in [`"seeds":[]`, first_seeds(21), `"seeds":[7,7]`, `"seeds":[7,8,7]`] {
      expect bad_field(ask_trial(ann, [sample], rest)) == "seeds"
    }

    expect bad_field(ask_trial(ann, [sample], `"seeds":[7,-1]`)) == "seeds[1]"
    expect bad_field(ask_trial(ann, [sample], `"seeds":[7],"nights":0`)) == "nights"
    expect bad_field(ask_trial(ann, [sample], `"seeds":[7],"nights":101`)) == "nights"
    expect bad_field(
      ask_trial(ann, [sample], "\"seeds\":[7],\"visitors\":[{pest},{pest},{pest},{pest}]")
    ) == "visitors"

    too_much = ask_trial(ann, List.filled(11, "[]"[..]), first_seeds(20))
    expect too_much.status() == 400 and too_much.contains("6,000 at most")

    // A text and a number are different seeds.
    expect ask_trial(ann, [sample], `"seeds":[7,"00000000000000000000000000000007"]`).status()
      == 200
    expect trial(ann, List.filled(12, "[]"[..]), "\"nights\":1,{first_seeds(20)}").nights == 1
    expect trial(
      ann,
      [sample],
      "\"nights\":100,\"seeds\":[7],\"visitors\":[{pest},{pest},{pest}]",
    ).nights == 100
  })
}

test "anyone can try policies on a town's past, from any night that it has played" {
  with_server(() => {
    (ann, bob, cy) = (sign_up("ann"), sign_up("bob"), sign_up("cy"))
    cup = host(ann, 5)
    elm = found_two_elms(ann, bob, cup)[0]
    begin(ann, cup)
    wait(1h)
    expect bob.post("{elm}/visitors", pest).int_at("night") == 2
    wait(2h)
    expect rewrite(ann, elm, "[]").int_at("from_night") == 4
    wait(2h)

    whole = trial(cy, [sample, "[]"], past_of(elm))
    expect whole.nights == 5 and whole.policies.map(it => it.scores()) == [[798], [969]]
    expect whole.actual == Totals { score: 822, cooperation_rate: 0.699, wrongful_shunnings: 17 }

    from_third = trial(cy, ["[]", sample, harsh], past_of(elm, 3))
    expect from_third.policies.map(it => it.scores()) == [[857], [798], [536]]
    expect from_third.policies[0].runs[0].nights.map(it => it.score) == [148, 147, 156, 209, 197]
    expect from_third.nights == 5 and from_third.actual == whole.actual

    for from_night in [4, 5] {
      run = trial(cy, ["[]"], past_of(elm, from_night)).policies[0].runs[0]
      expect run.score == 822 and run.nights == nights_of(cy, elm)
    }

    for from_night in [6, 101, Int.max_value()] {
      refusal = ask_trial(cy, ["[]"], past_of(elm, from_night))
      expect refusal.status() == 409 and refusal.text_at("error") == "not_played"
    }
  })
}

test "a trial on a running town with a secret seed shows nothing that's still to come" {
  with_server(() => {
    (ann, bob) = (sign_up("ann"), sign_up("bob"))
    draw_next(drawn_seed)
    cup = host(ann, 5, seed: none)
    elm = found_two_elms(ann, bob, cup)[0]
    unplayed = ask_trial(bob, [sample], past_of(elm))
    expect unplayed.status() == 409 and unplayed.text_at("error") == "not_played"
    begin(ann, cup)
    expect ask_trial(bob, [sample], past_of(elm)).body == unplayed.body
    wait(2h)

    before = ask_trial(bob, [sample], past_of(elm))
    page = json.decode_strict<TrialPage>(before.body)
    expect page.nights == 2 and page.actual == page.policies[0].runs[0].totals()
    expect not before.contains(drawn_seed)

    expect rewrite(ann, elm, stern).int_at("from_night") == 3
    expect bob.post("{elm}/visitors", pest).int_at("night") == 3
    wait(58m)
    for player in [bob, ann] {
      expect ask_trial(player, [sample], past_of(elm)).body == before.body
      expect ask_trial(player, [sample], past_of(elm, 3)).body == unplayed.body
    }

    wait(2m)
    expect trial(bob, [sample], past_of(elm, 3)).nights == 3
    wait(2h)
    expect bob.get(cup).text_at("seed") == drawn_seed
  })
}

test "a trial is on either seeds or a town, and takes only the fields that go with that" {
  with_server(() => {
    ann = sign_up("ann")
    cup = host(ann, 1)
    elm = found(ann, cup, "Elm", sample)
    begin(ann, cup)
    wait(1h)
    for rest in ["", "\"seeds\":[7],{past_of(elm)}", `"seeds":null,"town":null`] {
      refusal = ask_trial(ann, [sample], rest)
      expect refusal.status() == 400 and refusal.contains("exactly one of seeds and town")
    }

    expect bad_field(ask_trial(ann, [sample], `"seeds":[7],"from_night":1`)) == "from_night"
    expect bad_field(ask_trial(ann, [sample], past_of(elm, 0))) == "from_night"
    for (field, value) in [("nights", "30"), ("visitors", "[{pest}]"), ("visitors", "[]")] {
      expect bad_field(ask_trial(ann, [sample], "{past_of(elm)},\"{field}\":{value}")) == field
    }

    expect ask_trial(ann, [sample], past_of("/towns/nowhere")).status() == 404
    expect ask_trial(anonymous(), [sample], past_of(elm)).status() == 401
    expect trial(ann, [sample], "{past_of(elm)},\"seeds\":null,\"nights\":null").nights == 1
  })
}

// A trial takes no simulated time, so it's test/trials.stet that asks for another while one runs.
test "players who hold trials at once, as a night falls, each get the past as it was at one moment" {
  set_time_limit(5m)
  with_server(() => {
    (ann, bob) = (sign_up("ann"), sign_up("bob"))
    cup = host(ann, 2, night_seconds: 1)
    elm = found(ann, cup, "Elm", sample)
    expect ann.post("{cup}/start", "").status() == 200
    wait(each(1900ms, 1998ms, 1999ms, 2000ms, 2100ms))
    pages = simulate(only: [], () => tasks.map([ann, bob], it => trial(it, [sample], past_of(elm))))

    wait(1s)
    for page in pages {
      run = page.policies[0].runs[0]
      expect page.actual == run.totals() and run.nights == nights_of(ann, elm)[..page.nights]
    }
  })
}

test "a run on a town's past is what a real town gets that takes those rules from that night" (
  eves: [Eve; 3],
  rules: [Rule; 3],
  kept: OfThree,
) {
  set_time_limit(5m)
  with_server(() => {
    (ann, tried) = (sign_up("ann"), json.encode(rules))
    (elm, twin) = play_twins(ann, eves, tried, kept + 1)
    pages = ["/tournaments", elm, "{elm}/nights", "{elm}/nights/3"]
    before = pages.map(path => ann.get(path).body)

    page = trial(ann, [stern, tried, sample], past_of(elm, kept + 1))
    run = page.policies[1].runs[0]
    expect run.nights == nights_of(ann, twin) and run.totals() == totals_of(ann, twin)
    expect page.actual == totals_of(ann, elm)
    expect pages.map(path => ann.get(path).body) == before
  })
}

test "a run on fresh luck is what a real town gets, whatever else is in the trial" (eve: Eve) {
  set_time_limit(5m)
  with_server(() => {
    (ann, tried) = (sign_up("ann"), json.encode(eve.rules))
    (elm, _) = play_twins(ann, [eve, eve, eve], "[]", 1)
    (nights, totals) = (nights_of(ann, elm), totals_of(ann, elm))
    rest = "\"nights\":3,\"visitors\":{json.encode(eve.scripts[..eve.visitors])}"

    alone = trial(ann, [tried], "{rest},\"seeds\":[7]").policies[0].runs[0]
    expect alone.nights == nights and alone.totals() == totals and alone.rank == 1

    crowded = trial(ann, [stern, tried, sample], "{rest},\"seeds\":[8,7,6]").policies[1].runs[1]
    expect crowded.nights == [nights[2]] and crowded.totals() == totals
  })
}

// A policy's `rules` in a trial's reply, as JSON.
fn Tried.listed_rules(self) -> Text? { @rules.map(rules => json.encode(rules)) }

// Plays five nights, and then runs the scene with Cy, who has no town, the tournament, Elm and Oak.
// Elm has the sample rules, a pest on night 2 and no rules from night 4. Oak has the harsh ones.
fn with_elm_and_oak(scene: fn(TestClient, Str, Str, Str)) {
  with_server(() => {
    (ann, bob, cy) = (sign_up("ann"), sign_up("bob"), sign_up("cy"))
    cup = host(ann, 5)
    (elm, oak) = (found(ann, cup, "Elm", sample), found(bob, cup, "Oak", harsh))
    begin(ann, cup)
    wait(1h)
    expect bob.post("{elm}/visitors", pest).int_at("night") == 2
    wait(2h)
    expect rewrite(ann, elm, "[]").int_at("from_night") == 4
    wait(2h)
    scene(cy, cup, elm, oak)
  })
}

test "a policy may take a town's latest rules, and only then does the reply list them" {
  with_elm_and_oak((cy, _, elm, oak) => {
    tried = trial(cy, [elm, oak, sample], first_seeds(4)).policies
    expect tried.map(it => it.scores())
      == [[2684, 3443, 3282, 4538], [-208, 1492, 2629, 338], [5613, 5009, 6300, 5956]]
    expect tried.map(it => it.listed_rules()) == ["[]", harsh, none]
    expect tried.map(it => it.name) == ["Plan 0", "Plan 1", "Plan 2"] and tried[2].wins == 4
  })
}

test "a town's rules can be tried on its own past, or on another's" {
  with_elm_and_oak((cy, _, elm, oak) => {
    whole = trial(cy, [elm, oak], past_of(elm))
    expect whole.policies.map(it => it.scores()) == [[969], [350]] and whole.actual?.score == 822
    expect trial(cy, [elm, oak], past_of(elm, 3)).policies.map(it => it.scores()) == [[857], [536]]
  })
}

test "several policies may name one town, and they take nothing of it but its rules" {
  with_elm_and_oak((cy, _, elm, _) => {
    tried = trial(cy, [elm, elm, "[]"], five_nights).policies
    expect tried.map(it => (it.scores(), it.ranks())) == [([969], [1]), ([969], [1]), ([969], [1])]
  })
}

test "a governor can try their own rules before any night, and as soon as they rewrite them" {
  with_server(() => {
    ann = sign_up("ann")
    ash = found(ann, host(ann, 5), "Ash", `[{"when":"refused","other":"good","points":-3}]`)
    first = trial(ann, [ash], five_nights).policies[0]
    expect first.scores() == [717]
    expect first.listed_rules() == `[{"when":"refused","other":"good","points":-3,"lasts":3}]`
    expect first.listed_rules() == ann.get(ash).json_at("policies.0.rules")

    expect rewrite(ann, ash, sample).status() == 200
    second = trial(ann, [ash], five_nights).policies[0]
    expect second.scores() == [793] and second.listed_rules() == sample
  })
}

test "a rival's rules can be tried once they've been in force, and no sooner" {
  with_server(() => {
    (ann, bob) = (sign_up("ann"), sign_up("bob"))
    cup = host(ann, 5, seed: none)
    yew = found(bob, cup, "Yew", harsh)
    unplayed = ask_trial(ann, [yew], first_seeds(1))
    expect unplayed.status() == 409 and unplayed.text_at("error") == "not_played"
    expect ask_trial(ann, [yew, "/towns/nowhere"], first_seeds(1)).status() == 404
    begin(ann, cup)
    expect ask_trial(ann, [yew], first_seeds(1)).body == unplayed.body

    wait(2h)
    before = trial(ann, [yew], first_seeds(1))
    expect before.policies[0].scores() == [-208]

    // Only Bob gets his rewrite until its night has been played, though Ann is the host.
    expect rewrite(bob, yew, sample).int_at("from_night") == 3
    his = trial(bob, [yew], first_seeds(1))
    expect his.policies[0].scores() == [5613] and his.policies[0].listed_rules() == sample
    wait(58m)
    expect trial(ann, [yew], first_seeds(1)) == before
    wait(2m)
    expect trial(ann, [yew], first_seeds(1)) == his
  })
}

// Asks for a trial whose second policy has these fields after its name.
fn ask_with_second(player: TestClient, fields: [Str]) -> Reply {
  second = fields.map(field => ",{field}").join("")
  policies = "[\{\"name\":\"a\",\"rules\":[]},\{\"name\":\"b\"{second}}]"
  player.post("/trials", "\{\"policies\":{policies},{five_nights}}")
}

test "a policy has exactly one of rules and rules_of, which has to be a town" {
  with_elm_and_oak((cy, cup, elm, _) => {
    named = rules_field(elm)
    expect bad_field(ask_with_second(cy, [`"rules":[]`, named])) == "policies[1]"
    expect bad_field(ask_with_second(cy, [])) == "policies[1]"
    expect bad_field(ask_with_second(cy, [`"rules_of":null`])) == "policies[1]"
    expect bad_field(ask_with_second(cy, [`"rules":null`])) == "policies[1]"
    expect bad_field(ask_with_second(cy, [`"rules_of":7`])) == "policies[1].rules_of"
    expect ask_with_second(cy, [`"rules":null`, named]).json_at("policies.1.rules") == "[]"
    expect ask_with_second(cy, [`"rules":[]`, `"rules_of":null`]).body
      == ask_with_second(cy, [`"rules":[]`]).body

    for id in ["nowhere", "", id_of(cup)] {
      expect ask_with_second(cy, ["\"rules_of\":\"{id}\""]).status() == 404
      expect ask_trial(cy, ["/towns/{id}"], past_of(elm)).status() == 404
    }

    // The other refusals come first.
    expect ask_trial(cy, List.filled(11, "/towns/nowhere"[..]), first_seeds(20)).status() == 400
    expect ask_trial(cy, ["/towns/nowhere"], past_of(elm, 6)).status() == 409
  })
}

test "a policy that names a town gets the runs that it would with the reply's rules written out" (
  eves: [Eve; 3],
  rules: [Rule; 3],
  kept: OfThree,
) {
  set_time_limit(5m)
  with_server(() => {
    ann = sign_up("ann")
    (elm, twin) = play_twins(ann, eves, json.encode(rules), kept + 1)
    last = eves.last_where(eve => eve.rewrites) else eves[0]
    (elms, twins) = (json.encode(last.rules), json.encode(rules))
    visitors = json.encode(last.scripts[..last.visitors])
    for rest in [past_of(elm, kept + 1), "\"nights\":3,\"seeds\":[7,8],\"visitors\":{visitors}"] {
      named = trial(ann, [elm, sample, twin], rest)
      expect named.policies.map(it => it.listed_rules()) == [elms, none, twins]
      expect trial(ann, [elms, sample, twins], rest)
        == TrialPage { ..named, policies: named.policies.map(it => Tried { ..it, rules: none }) }
    }
  })
}

test "a rival who names a town as its night falls gets its rules and its past from one moment" {
  set_time_limit(5m)
  with_server(() => {
    (ann, bob) = (sign_up("ann"), sign_up("bob"))
    cup = host(ann, 3, night_seconds: 1)
    elm = found(ann, cup, "Elm", sample)
    expect ann.post("{cup}/start", "").status() == 200
    wait(1500ms)
    expect rewrite(ann, elm, stern).int_at("from_night") == 2
    wait(each(400ms, 498ms, 499ms, 500ms, 600ms))
    replies = simulate(only: [], () => tasks.map_index(2, i => {
      if i == 0 { rewrite(ann, elm, "[]") } else { ask_trial(bob, [elm, elm], past_of(elm)) }
    }))

    is_in_time = replies[0].int_at("from_night") == 2
    in_force =
      [sample, if is_in_time { "[]" } else { stern }, "[]"][replies[1].int_at("nights") - 1]
    expect [0, 1].all(i => replies[1].json_at("policies.{i}.rules") == in_force)
  })
}

// A player and their rival, with one tournament that has had a night and two that are still open.
fn set_up_customer(name: Str) -> Customer {
  (player, rival) = (sign_up(name), sign_up("{name}rival"))
  cup = host(player, 2)
  (home, away) = (found(player, cup, "Home", sample), found(rival, cup, "Away", stern))
  expect visit(player, away).status() == 201
  begin(player, cup)
  wait(1h)
  expect rewrite(player, home, stern).status() == 200
  expect player.get("{home}/nights/1").status() == 200
  expect player.get("{home}/residents/Ada").status() == 200
  _ = found(player, host(player, 1), "Elm", sample)
  hex_seed = `"0123456789abcdef0123456789abcdef"`
  expect try_to_host(player, 5, night_seconds: 1, seed: hex_seed).status() == 201
  luck = "\"nights\":1,\"seeds\":[7,{hex_seed}]"
  expect trial(player, [sample], "{luck},\"visitors\":[{pest}]").nights == 1
  expect trial(player, [sample, home, away], past_of(away, 1)).nights == 1
  Customer { people: [player, rival] }
}

// Tournaments and histories are open to every player, and anyone may enter an open tournament.
test "a stranger can't start a tournament, rewrite rules or send visitors" {
  set_time_limit(5m)
  access_test.run(with_server, set_up_customer, [
    :shared("GET /tournaments"),
    :shared("GET /tournaments/:id"),
    :shared("POST /tournaments/:id/towns"),
    :shared("GET /towns/:id/*"),
    :shared("POST /trials"),
  ])
}

// This fails if a generated request breaks a rule in state.stet, causes a panic or gets a 500.
test "no sequence of requests breaks a rule" (seed: request_search.Seed) {
  set_time_limit(5m)
  request_search.run(with_server, seed, set_up_customer)
}

// Ann governs Elm, and has secrets. Bob hosts, and governs Oak.
data Cast {
  ann: TestClient,
  bob: TestClient,
  outsiders: List<TestClient>,
  cup: Text,
  elm: Text,
  oak: Text,
}

fn assemble(cup_of: fn(TestClient) -> Text) -> Cast {
  (ann, bob) = (sign_up("ann"), sign_up("bob"))
  cup = cup_of(bob)
  (elm, oak) = (found(ann, cup, "Elm", sample), found(bob, cup, "Oak", sample))
  Cast { ann, bob, outsiders: [bob, sign_up("cy"), anonymous()], cup, elm, oak }
}

fn serve_without_trials() -> u8 {
  serve(holds_trials: false) catch _ { return 1 }
  0
}

fn without_trials(scene: fn()) { scenarios.run(serve_without_trials, scene) }

// In the next three tests, outsiders try every route in two worlds that differ in a secret. They
// stop short of the first night, since `two_worlds` would try each word of a history in each input.
// They leave out trials for the same reason: a trial's reply is a history.
test "no route tells others of rules that aren't in force yet" {
  set_time_limit(5m)
  is_started = each(false, true)
  two_worlds.run(without_trials, worlds => {
    cast = assemble(player => host(player, 2))
    if is_started { begin(cast.bob, cast.cup) }
    _ = worlds.secretly_either(
      cast.ann,
      cast.outsiders,
      () => rewrite(cast.ann, cast.elm, stern),
      () => rewrite(cast.ann, cast.elm, sample),
    )
    worlds.also_get(["{cast.elm}/nights/1", "{cast.elm}/residents/Ada"])
  })
}

// Nobody is shown a script or a drawn seed, not even their owner. But `two_worlds` needs the owner
// to be able to tell the worlds apart, so in one of them she also rewrites her rules.
fn Cast.with_tell(self, reply: Reply) -> Reply {
  expect reply.status() == 201 and rewrite(@ann, @elm, stern).status() == 200
  reply
}

test "no route tells others the script of a visitor who's still to come" {
  set_time_limit(5m)
  two_worlds.run(without_trials, worlds => {
    cast = assemble(player => host(player, 2))
    begin(cast.bob, cast.cup)
    _ = worlds.secretly_either(
      cast.ann,
      cast.outsiders,
      () => cast.ann.post("{cast.oak}/visitors", `{"moves":["judge"]}`),
      () => cast.with_tell(visit(cast.ann, cast.oak)),
    )

    worlds.also_get(["{cast.oak}/nights/1", "{cast.oak}/residents/Ada"])
  })
}

test "no route tells anything of a drawn seed" {
  set_time_limit(5m)
  is_started = each(false, true)
  two_worlds.run(without_trials, worlds => {
    cast = assemble(player => host(player, 2))
    made = worlds.secretly_either(
      cast.ann,
      cast.outsiders,
      () => {
        draw_next("00000000000000000000000000000001")
        try_to_host(cast.ann, 3, seed: none)
      },
      () => {
        draw_next(drawn_seed)
        cast.with_tell(try_to_host(cast.ann, 3, seed: none))
      },
    )

    cup = cup_path(made)
    _ = found(cast.bob, cup, "Oak", sample)
    if is_started { begin(cast.ann, cup) }
  })
}

const judge = `{"moves":["judge"],"reports":"nobody"}`

// The status and body of each page, each trial and each write that's refused, for each outsider.
fn Cast.seen_by_outsiders(self) -> List<Text> {
  town_pages = ["", "/nights", "/nights/1", "/nights/2", "/nights/3", "/residents/Ada"]
  paths = ["/tournaments", "/towns", @cup]
    + [@elm, @oak].flat_map(town => town_pages.map(page => town + page))
  @outsiders.flat_map(reader => {
    refusals = [
      rewrite(reader, @elm, sample),
      reader.post("{@oak}/visitors", judge),
      try_to_found(reader, @cup, "Yew", sample),
      reader.post("{@cup}/start", ""),
    ]

    expect refusals.all(reply => 400 < reply.status() < 500)
    tried = [@elm, @oak].flat_map(town => {
      [1, 2, 3].map(night => ask_trial(reader, [stern], past_of(town, night)))
        + [past_of(town), five_nights].map(rest => ask_trial(reader, [@elm, @oak], rest))
    })

    (paths.map(path => reader.get(path)) + refusals + tried).map(
      reply => "{reply.status()} {reply.body}"
    )
  })
}

test "before the first night, a trial that names a town tells others nothing of its rules" {
  is_started = each(false, true)
  with_server(() => {
    cast = assemble(player => host(player, 2))
    if is_started { begin(cast.bob, cast.cup) }
    seen = [sample, stern, "[]"].map(rules => {
      expect rewrite(cast.ann, cast.elm, rules).status() == 200

      // Bob may try Oak's rules, which mustn't open Elm's to him.
      replies = cast.outsiders.map(reader => ask_trial(reader, [cast.oak, cast.elm], five_nights))
      expect replies.map(reply => reply.status()) == [409, 409, 401]
      replies.map(reply => reply.body)
    })

    expect Set.of(seen).size == 1
  })
}

test "between nights too, no page or refusal shows new rules, a coming visitor or the drawn seed" {
  with_server(() => {
    cast = assemble(player => {
      draw_next(drawn_seed)
      host(player, 3, seed: none)
    })

    cy = cast.outsiders[1]
    _ = found(cy, cast.cup, "Ash", sample)
    begin(cast.bob, cast.cup)
    for rules in [stern, "[]"] {
      wait(1h)

      // Cy's next try is then refused by the code that reads Oak's bookings.
      expect cy.post("{cast.oak}/visitors", judge).status() == 201
      before = cast.seen_by_outsiders()
      expect before.all(page => not page.contains(drawn_seed))
      expect rewrite(cast.ann, cast.elm, rules).status() == 200
      expect visit(cast.ann, cast.oak).status() == 201
      expect cast.seen_by_outsiders() == before
    }

    // In the end, all three are out.
    wait(1h)
    expect cast.bob.get(cast.elm).json_at("policies.2.rules") == "[]"
    expect cast.bob.get("{cast.oak}/nights/3").json_at("visitors.1.script") == liar
    expect cast.bob.get(cast.cup).text_at("seed") == drawn_seed
  })
}

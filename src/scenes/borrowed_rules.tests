// A trial's policies that take a town's rules, by `rules_of`.
import json
import tasks
import server/scenarios { Reply, TestClient, wait }
import /src/policy { Rule }
import ./helpers {
  ask_trial, bad_field, begin, conflict_in, Eve, first_seeds, five_nights, found, harsh, host,
  id_of, OfThree, past_of, pest, play_twins, rewrite, rules_field, sample, sign_up, stern, trial,
  TrialPage, Tried, with_server,
}

with scenarios

// A policy's `rules` in a trial's reply, as JSON.
fn Tried.listed_rules(self) -> Text? { @rules.map(rules => json.encode(rules)) }

// Plays five nights, and then runs the scene with Cy, who has no town, the tournament, Elm and Oak.
// Elm has the sample rules, a pest on night 2 and no rules from night 4. Oak has the harsh ones.
fn with_elm_and_oak(scene: fn(TestClient, Str, Str, Str)) {
  with_server(() => {
    (ann, bob, cy) = (sign_up("ann"), sign_up("bob"), sign_up("cy"))
    cup = host(ann, 5)
    (elm, oak) = (found(ann, cup, "Elm", sample), found(bob, cup, "Oak", harsh))
    begin(ann, cup)
    wait(1h)
    expect bob.post("{elm}/visitors", pest).int_at("night") == 2
    wait(2h)
    expect rewrite(ann, elm, "[]").int_at("from_night") == 4
    wait(2h)
    scene(cy, cup, elm, oak)
  })
}

test "a policy may take a town's latest rules, and only then does the reply list them" {
  with_elm_and_oak((cy, _, elm, oak) => {
    tried = trial(cy, [elm, oak, sample], first_seeds(4)).policies
    expect tried.map(it => it.scores())
      == [[2684, 3443, 3282, 4538], [-208, 1492, 2629, 338], [5613, 5009, 6300, 5956]]
    expect tried.map(it => it.listed_rules()) == ["[]", harsh, none]
    expect tried.map(it => it.name) == ["Policy 0", "Policy 1", "Policy 2"] and tried[2].wins == 4
  })
}

test "a town's rules can be tried on its own past, or on another's" {
  with_elm_and_oak((cy, _, elm, oak) => {
    whole = trial(cy, [elm, oak], past_of(elm))
    expect whole.policies.map(it => it.scores()) == [[969], [350]] and whole.actual?.score == 822
    expect trial(cy, [elm, oak], past_of(elm, 3)).policies.map(it => it.scores()) == [[857], [536]]
  })
}

test "several policies may name one town, and they take nothing of it but its rules" {
  with_elm_and_oak((cy, _, elm, _) => {
    tried = trial(cy, [elm, elm, "[]"], five_nights).policies
    expect tried.map(it => (it.scores(), it.ranks())) == [([969], [1]), ([969], [1]), ([969], [1])]
  })
}

test "a governor can try their own rules before any night, and as soon as they rewrite them" {
  with_server(() => {
    ann = sign_up("ann")
    ash = found(ann, host(ann, 5), "Ash", `[{"when":"refused","other":"good","points":-3}]`)
    first = trial(ann, [ash], five_nights).policies[0]
    expect first.scores() == [717]
    expect first.listed_rules() == `[{"when":"refused","other":"good","points":-3,"lasts":3}]`
    expect first.listed_rules() == ann.get(ash).json_at("policies.0.rules")

    expect rewrite(ann, ash, sample).status() == 200
    second = trial(ann, [ash], five_nights).policies[0]
    expect second.scores() == [793] and second.listed_rules() == sample
  })
}

test "a rival's rules can be tried once they've been in force, and no sooner" {
  with_server(() => {
    (ann, bob) = (sign_up("ann"), sign_up("bob"))
    cup = host(ann, 5, seed: none)
    yew = found(bob, cup, "Yew", harsh)
    unplayed = ask_trial(ann, [yew], first_seeds(1))
    expect conflict_in(unplayed) == "not_played"
    expect ask_trial(ann, [yew, "/towns/nowhere"], first_seeds(1)).status() == 404
    begin(ann, cup)
    expect ask_trial(ann, [yew], first_seeds(1)).body == unplayed.body

    wait(2h)
    before = trial(ann, [yew], first_seeds(1))
    expect before.policies[0].scores() == [-208]

    // Only Bob gets his rewrite until its night has been played, though Ann is the host.
    expect rewrite(bob, yew, sample).int_at("from_night") == 3
    his = trial(bob, [yew], first_seeds(1))
    expect his.policies[0].scores() == [5613] and his.policies[0].listed_rules() == sample
    wait(58m)
    expect trial(ann, [yew], first_seeds(1)) == before
    wait(2m)
    expect trial(ann, [yew], first_seeds(1)) == his
  })
}

// Asks for a trial whose second policy has these fields after its name.
fn ask_with_second(player: TestClient, fields: [Str]) -> Reply {
  second = fields.map(field => ",{field}").join("")
  policies = "[\{\"name\":\"a\",\"rules\":[]},\{\"name\":\"b\"{second}}]"
  player.post("/trials", "\{\"policies\":{policies},{five_nights}}")
}

test "a policy has exactly one of rules and rules_of, which has to be a town" {
  with_elm_and_oak((cy, cup, elm, _) => {
    named = rules_field(elm)
    expect bad_field(ask_with_second(cy, [`"rules":[]`, named])) == "policies[1]"
    expect bad_field(ask_with_second(cy, [])) == "policies[1]"
    expect bad_field(ask_with_second(cy, [`"rules_of":null`])) == "policies[1]"
    expect bad_field(ask_with_second(cy, [`"rules":null`])) == "policies[1]"
    expect bad_field(ask_with_second(cy, [`"rules_of":7`])) == "policies[1].rules_of"
    expect ask_with_second(cy, [`"rules":null`, named]).json_at("policies.1.rules") == "[]"
    expect ask_with_second(cy, [`"rules":[]`, `"rules_of":null`]).body
      == ask_with_second(cy, [`"rules":[]`]).body

    for id in ["nowhere", "", id_of(cup)] {
      expect ask_with_second(cy, ["\"rules_of\":\"{id}\""]).status() == 404
      expect ask_trial(cy, ["/towns/{id}"], past_of(elm)).status() == 404
    }

    // The other refusals come first.
    expect ask_trial(cy, List.filled(11, "/towns/nowhere"[..]), first_seeds(20)).status() == 400
    expect ask_trial(cy, ["/towns/nowhere"], past_of(elm, 6)).status() == 409
  })
}

test "a policy that names a town gets the runs that it would with the reply's rules written out" (
  eves: [Eve; 3],
  rules: [Rule; 3],
  kept: OfThree,
) {
  set_time_limit(5m)
  with_server(() => {
    ann = sign_up("ann")
    (elm, twin) = play_twins(ann, eves, json.encode(rules), kept + 1)
    last = eves.last_where(eve => eve.rewrites) else eves[0]
    (elms, twins) = (json.encode(last.rules), json.encode(rules))
    visitors = json.encode(last.scripts[..last.visitors])
    for rest in [past_of(elm, kept + 1), "\"nights\":3,\"seeds\":[7,8],\"visitors\":{visitors}"] {
      named = trial(ann, [elm, sample, twin], rest)
      expect named.policies.map(it => it.listed_rules()) == [elms, none, twins]
      expect trial(ann, [elms, sample, twins], rest)
        == TrialPage { ..named, policies: named.policies.map(it => Tried { ..it, rules: none }) }
    }
  })
}

test "a rival who names a town as its night falls gets its rules and its past from one moment" {
  set_time_limit(5m)
  with_server(() => {
    (ann, bob) = (sign_up("ann"), sign_up("bob"))
    cup = host(ann, 3, night_seconds: 1)
    elm = found(ann, cup, "Elm", sample)
    expect ann.post("{cup}/start", "").status() == 200
    wait(1500ms)
    expect rewrite(ann, elm, stern).int_at("from_night") == 2
    wait(each(400ms, 498ms, 499ms, 500ms, 600ms))
    replies = simulate(only: [], () => tasks.map_index(2, i => {
      if i == 0 { rewrite(ann, elm, "[]") } else { ask_trial(bob, [elm, elm], past_of(elm)) }
    }))

    is_in_time = replies[0].int_at("from_night") == 2
    in_force =
      [sample, if is_in_time { "[]" } else { stern }, "[]"][replies[1].int_at("nights") - 1]
    expect [0, 1].all(i => replies[1].json_at("policies.{i}.rules") == in_force)
  })
}

// What a trial takes, and what it answers on fresh luck.
import json
import server/scenarios { anonymous, wait }
import ./helpers {
  ask_trial, bad_field, begin, Eve, first_seeds, five_nights, found, harsh, host, nights_of,
  past_of, pest, play_twins, sample, sign_up, stern, totals_of, trial, TrialPage, with_server,
}

with scenarios

test "a trial compares policies over several seeds, and leaves nothing behind" {
  with_server(() => {
    ann = sign_up("ann")
    _ = found(ann, host(ann, 3), "Elm", sample)
    before = ["/tournaments", "/towns"].map(path => ann.get(path).body)

    reply = ask_trial(ann, [sample, "[]", harsh], `"seeds":[1,2,3,4]`)
    expect reply.int_at("nights") == 30 and not reply.contains("actual")
    tried = json.decode_strict<TrialPage>(reply.body).policies
    expect tried.map(it => it.name) == ["Policy 0", "Policy 1", "Policy 2"]
    expect tried.map(it => it.scores())
      == [[5613, 5009, 6300, 5956], [2684, 3443, 3282, 4538], [-208, 1492, 2629, 338]]
    expect tried.map(it => (it.mean_score, it.lowest_score, it.highest_score, it.wins))
      == [(5719.5, 5009, 6300, 4), (3486.75, 2684, 4538, 0), (1062.75, -208, 2629, 0)]
    expect tried[2].ranks() == [3, 3, 3, 3]
    expect tried.all(it => it.runs.all(run => run.nights.map(night => night.night) == [30]))
    for at, freeloaders in [0, 20] {
      expect tried[at].runs[0].nights[0].strategies.any(
        it => it.strategy == "freeloader" and it.residents == freeloaders
      )
    }

    expect ["/tournaments", "/towns"].map(path => ann.get(path).body) == before
  })
}

test "policies that tie in a trial share a rank and a win, on seeds of either form" {
  with_server(() => {
    rest = `"nights":5,"seeds":[7,999999999999999,"0123456789abcdef0123456789abcdef"]`
    tried = trial(sign_up("ann"), [sample, "[]", "[]"], rest).policies
    expect tried.map(it => it.scores()) == [[793, 893, 859], [969, 916, 967], [969, 916, 967]]
    expect tried.map(it => it.ranks()) == [[3, 3, 3], [1, 1, 1], [1, 1, 1]]
    expect tried.map(it => it.wins) == [0, 3, 3] and tried[0].mean_score == 2545.0 / 3.0
  })
}

test "two policies in a trial may share a name" {
  with_server(() => {
    policies = [sample, harsh].map(rules => "\{\"name\":\"a\",\"rules\":{rules}}").join(",")
    reply = sign_up("ann").post("/trials", "\{\"policies\":[{policies}],{five_nights}}")
    expect reply.status() == 200
    tried = json.decode_strict<TrialPage>(reply.body).policies
    expect tried.map(it => (it.name, it.scores(), it.ranks(), it.wins))
      == [("a", [793], [1], 1), ("a", [350], [2], 0)]
  })
}

test "a trial's visitors come every night, and a trial on one seed lists every night" {
  with_server(() => {
    visitors = "\"visitors\":[{pest},{`{"moves":["help","judge"],"reports":"refusers"}`}]"
    tried = trial(sign_up("ann"), [sample, "[]"], "\"nights\":5,\"seeds\":[7],{visitors}").policies
    run = tried[0].runs[0]
    expect (run.score, run.cooperation_rate, run.wrongful_shunnings) == (852, 0.723, 16)
    expect run.nights.map(it => (it.night, it.score))
      == [(1, 149), (2, 147), (3, 160), (4, 184), (5, 212)]
    expect tried[1].scores() == [949]
  })
}

test "a run on fresh luck is what a real town gets, whatever else is in the trial" (eve: Eve) {
  set_time_limit(5m)
  with_server(() => {
    (ann, tried) = (sign_up("ann"), json.encode(eve.rules))
    (elm, _) = play_twins(ann, [eve, eve, eve], "[]", 1)
    (nights, totals) = (nights_of(ann, elm), totals_of(ann, elm))
    rest = "\"nights\":3,\"visitors\":{json.encode(eve.scripts[..eve.visitors])}"

    alone = trial(ann, [tried], "{rest},\"seeds\":[7]").policies[0].runs[0]
    expect alone.nights == nights and alone.totals() == totals and alone.rank == 1

    crowded = trial(ann, [stern, tried, sample], "{rest},\"seeds\":[8,7,6]").policies[1].runs[1]
    expect crowded.nights == [nights[2]] and crowded.totals() == totals
  })
}

test "a trial needs a signed-in player and values in range" {
  with_server(() => {
    ann = sign_up("ann")
    expect ask_trial(anonymous(), [sample], `"seeds":[7]`).status() == 401
    expect bad_field(ask_trial(ann, [], `"seeds":[7]`)) == "policies"
    expect bad_field(ask_trial(ann, List.filled(13, "[]"[..]), `"seeds":[7]`)) == "policies"
    expect bad_field(ask_trial(ann, [`[{"when":"helped","points":11}]`], `"seeds":[7]`))
      == "policies[0].rules[0].points"

    for rest in [`"seeds":[]`, first_seeds(21), `"seeds":[7,7]`, `"seeds":[7,8,7]`] {
      expect bad_field(ask_trial(ann, [sample], rest)) == "seeds"
    }

    expect bad_field(ask_trial(ann, [sample], `"seeds":[7,-1]`)) == "seeds[1]"
    expect bad_field(ask_trial(ann, [sample], `"seeds":[7],"nights":0`)) == "nights"
    expect bad_field(ask_trial(ann, [sample], `"seeds":[7],"nights":101`)) == "nights"
    expect bad_field(
      ask_trial(ann, [sample], "\"seeds\":[7],\"visitors\":[{pest},{pest},{pest},{pest}]")
    ) == "visitors"

    too_much = ask_trial(ann, List.filled(11, "[]"[..]), first_seeds(20))
    expect too_much.status() == 400 and too_much.contains("6,000 at most")

    // A text and a number are different seeds.
    expect ask_trial(ann, [sample], `"seeds":[7,"00000000000000000000000000000007"]`).status()
      == 200
    expect trial(ann, List.filled(12, "[]"[..]), "\"nights\":1,{first_seeds(20)}").nights == 1
    expect trial(
      ann,
      [sample],
      "\"nights\":100,\"seeds\":[7],\"visitors\":[{pest},{pest},{pest}]",
    ).nights == 100
  })
}

test "a trial is on either seeds or a town, and takes only the fields that go with that" {
  with_server(() => {
    ann = sign_up("ann")
    cup = host(ann, 1)
    elm = found(ann, cup, "Elm", sample)
    begin(ann, cup)
    wait(1h)
    for rest in ["", "\"seeds\":[7],{past_of(elm)}", `"seeds":null,"town":null`] {
      refusal = ask_trial(ann, [sample], rest)
      expect refusal.status() == 400 and refusal.contains("exactly one of seeds and town")
    }

    expect bad_field(ask_trial(ann, [sample], `"seeds":[7],"from_night":1`)) == "from_night"
    expect bad_field(ask_trial(ann, [sample], past_of(elm, 0))) == "from_night"
    for (field, value) in [("nights", "30"), ("visitors", "[{pest}]"), ("visitors", "[]")] {
      expect bad_field(ask_trial(ann, [sample], "{past_of(elm)},\"{field}\":{value}")) == field
    }

    expect ask_trial(ann, [sample], past_of("/towns/nowhere")).status() == 404
    expect ask_trial(anonymous(), [sample], past_of(elm)).status() == 401
    expect trial(ann, [sample], "{past_of(elm)},\"seeds\":null,\"nights\":null").nights == 1
  })
}

// Trials on a town's past.
import json
import tasks
import server/scenarios { wait }
import /src/policy { Rule }
import ./helpers {
  ask_trial, begin, conflict_in, draw_next, drawn_seed, Eve, found, found_two_elms, harsh, host,
  nights_of, OfThree, past_of, pest, play_twins, rewrite, sample, sign_up, stern, Totals, totals_of,
  trial, TrialPage, with_server,
}

with scenarios

test "anyone can try policies on a town's past, from any night that it has played" {
  with_server(() => {
    (ann, bob, cy) = (sign_up("ann"), sign_up("bob"), sign_up("cy"))
    cup = host(ann, 5)
    elm = found_two_elms(ann, bob, cup)[0]
    begin(ann, cup)
    wait(1h)
    expect bob.post("{elm}/visitors", pest).int_at("night") == 2
    wait(2h)
    expect rewrite(ann, elm, "[]").int_at("from_night") == 4
    wait(2h)

    whole = trial(cy, [sample, "[]"], past_of(elm))
    expect whole.nights == 5 and whole.policies.map(it => it.scores()) == [[798], [969]]
    expect whole.actual == Totals { score: 822, cooperation_rate: 0.699, wrongful_shunnings: 17 }

    from_third = trial(cy, ["[]", sample, harsh], past_of(elm, 3))
    expect from_third.policies.map(it => it.scores()) == [[857], [798], [536]]
    expect from_third.policies[0].runs[0].nights.map(it => it.score) == [148, 147, 156, 209, 197]
    expect from_third.nights == 5 and from_third.actual == whole.actual

    for from_night in [4, 5] {
      run = trial(cy, ["[]"], past_of(elm, from_night)).policies[0].runs[0]
      expect run.score == 822 and run.nights == nights_of(cy, elm)
    }

    for from_night in [6, 101, Int.max_value()] {
      refusal = ask_trial(cy, ["[]"], past_of(elm, from_night))
      expect conflict_in(refusal) == "not_played"
    }
  })
}

test "a trial on a running town with a secret seed shows nothing that's still to come" {
  with_server(() => {
    (ann, bob) = (sign_up("ann"), sign_up("bob"))
    draw_next(drawn_seed)
    cup = host(ann, 5, seed: none)
    elm = found_two_elms(ann, bob, cup)[0]
    unplayed = ask_trial(bob, [sample], past_of(elm))
    expect conflict_in(unplayed) == "not_played"
    begin(ann, cup)
    expect ask_trial(bob, [sample], past_of(elm)).body == unplayed.body
    wait(2h)

    before = ask_trial(bob, [sample], past_of(elm))
    page = json.decode_strict<TrialPage>(before.body)
    expect page.nights == 2 and page.actual == page.policies[0].runs[0].totals()
    expect not before.contains(drawn_seed)

    expect rewrite(ann, elm, stern).int_at("from_night") == 3
    expect bob.post("{elm}/visitors", pest).int_at("night") == 3
    wait(58m)
    for player in [bob, ann] {
      expect ask_trial(player, [sample], past_of(elm)).body == before.body
      expect ask_trial(player, [sample], past_of(elm, 3)).body == unplayed.body
    }

    wait(2m)
    expect trial(bob, [sample], past_of(elm, 3)).nights == 3
    wait(2h)
    expect bob.get(cup).text_at("seed") == drawn_seed
  })
}

// A trial takes no simulated time, so it's test/slowest_trials.stet that asks for another while one
// runs.
test "players who hold trials at once, as a night falls, each get the past as it was at one moment" {
  set_time_limit(5m)
  with_server(() => {
    (ann, bob) = (sign_up("ann"), sign_up("bob"))
    cup = host(ann, 2, night_seconds: 1)
    elm = found(ann, cup, "Elm", sample)
    expect ann.post("{cup}/start", "").status() == 200
    wait(each(1900ms, 1998ms, 1999ms, 2000ms, 2100ms))
    pages = simulate(only: [], () => tasks.map([ann, bob], it => trial(it, [sample], past_of(elm))))

    wait(1s)
    for page in pages {
      run = page.policies[0].runs[0]
      expect page.actual == run.totals() and run.nights == nights_of(ann, elm)[..page.nights]
    }
  })
}

test "a run on a town's past is what a real town gets that takes those rules from that night" (
  eves: [Eve; 3],
  rules: [Rule; 3],
  kept: OfThree,
) {
  set_time_limit(5m)
  with_server(() => {
    (ann, tried) = (sign_up("ann"), json.encode(rules))
    (elm, twin) = play_twins(ann, eves, tried, kept + 1)
    pages = ["/tournaments", elm, "{elm}/nights", "{elm}/nights/3"]
    before = pages.map(path => ann.get(path).body)

    page = trial(ann, [stern, tried, sample], past_of(elm, kept + 1))
    run = page.policies[1].runs[0]
    expect run.nights == nights_of(ann, twin) and run.totals() == totals_of(ann, twin)
    expect page.actual == totals_of(ann, elm)
    expect pages.map(path => ann.get(path).body) == before
  })
}

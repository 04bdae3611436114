// The route by which a player compares policies, without waiting for any night to fall.
import error
import json { Json }
import server/http { Request, SignedIn }
import server/slots
import server/verbs { Verbs }
import ./names { NewName }
import ./night
import ./overviews { overview, Overview }
import ./policy { are_as_sent, NewRules, Policy, Rules }
import ./runs { Run, Setting }
import ./script { NewScript }
import ./seats { beds }
import ./seeds { Seed }
import ./state { database, default_nights, NightCount, State }
import ./summary { Tally }

const max_policies = 12
const max_seeds = 20
const max_nights_in_all = 6000

const one_each = slots.Limit { name: "trials", max_per_key: 1 }

// The nights are played on a helper thread, so the long limit holds up nobody. `slow` would do that
// too, but it refuses a ninth player with 429.
pub fn add_routes(edit router: http.Router<Text>) {
  claim before http.Router.adds(_, route, _) { not route.writes }

  router.with(http.Options { cpu: 30s }, group => group.read("POST /trials", hold))
}

data NewPolicy is Json { name: NewName, rules: NewRules?, rules_of: Text? }
  where (rules is none) != (rules_of is none), "takes exactly one of rules and rules_of"

type NewPolicies = List<NewPolicy> where 1 <= it.size <= max_policies
type Visitors = List<NewScript> where it.size <= beds

type Seeds = List<Seed>
  where 1 <= it.size <= max_seeds and Set.of(it).size == it.size,
    "must list 1 to 20 different seeds"

type FirstNight = Int where it >= 1

data NewTrial is Json {
  policies: NewPolicies,
  seeds: Seeds?,
  nights: NightCount?,
  visitors: Visitors?,
  town: Text?,
  from_night: FirstNight?,
}

// A setting for each of a policy's runs, and on a town's past, what those nights really came to.
data Conditions { settings: List<Setting>, actual: Tally? = none }

fn refuse_if(is_given: Bool, field: Str, reason: error.Sentence) {
  if is_given { fail error.with_field(error.bad_request(reason), field) }
}

fn conditions_for(state: State, new: NewTrial) -> Conditions {
  match (new.seeds, new.town) {
    (some(listed), none) => {
      refuse_if(new.from_night is not none, "from_night", "can't be given beside seeds")
      on_fresh_luck(new.policies.size, listed, new.nights else default_nights, new.visitors else [])
    }
    (none, some(id)) => {
      refuse_if(new.nights is not none, "nights", "can't be given beside town")
      refuse_if(new.visitors is not none, "visitors", "can't be given beside town")
      on_past(state, id, new.from_night else 1)
    }
    else => fail error.bad_request("A trial takes exactly one of seeds and town.")
  }
}

fn on_fresh_luck(
  policies: Size,
  listed: Seeds,
  nights: NightCount,
  visitors: Visitors,
) -> Conditions {
  if policies * listed.size * nights > max_nights_in_all {
    fail error.bad_request("Policies times seeds times nights may be 6,000 at most.")
  }

  guests =
    List.filled(nights, night.in_beds(visitors.map(visitor => script.with_defaults(visitor))))
  Conditions { settings: listed.map(seed => Setting { seed, guests }) }
}

spec fn has_played(state: State, id: Str, number: Int) -> Bool {
  state.towns.row(id) is some(town)
    and state.tournaments.row(town.tournament) is some(cup)
    and number <= cup.nights_played
}

// Whether these are the last rules that were written for this night or an earlier one.
spec fn is_in_force(state: State, id: Str, number: Int, policy: Policy) -> Bool {
  policy.from_night <= number
    and state.lawbooks.row((id, policy.from_night))?.rules == some(policy.rules)
    and every later in policy.from_night + 1..=number { state.lawbooks.row((id, later)) is none }
}

fn on_past(state: State, id: Str, from_night: FirstNight) -> Conditions {
  // Whoever asks, it reads no rules or visitors for a night that's still to come.
  claim before State.policies_through(_, _, last_night) { has_played(state, id, last_night) }
  claim before State.visits_to(_, _, number) { has_played(state, id, number) }

  // It has every night that the town has played and no other, as the town really had them.
  claim succeeds == has_played(state, id, from_night)
  claim if succeeds {
    state.towns.row(id) is some(real)
      and state.tournaments.row(real.tournament) is some(cup)
      and result.actual == some(real.tally)
      and result.settings is [past]
      and past.seed == cup.terms.seed
      and past.guests.size == cup.nights_played
      and past.kept.size == from_night - 1
      and every at, guests in past.guests { state.are_booked(id, at + 1, guests) }
      and every at, policy in past.kept { is_in_force(state, id, at + 1, policy) }
  }

  town = error.found(state.towns.get(id))
  tournament = state.tournament_of(town)
  if from_night > tournament.nights_played { fail error.conflict(code: "not_played") }

  setting = Setting {
    seed: tournament.terms.seed,
    guests: List.filled_by(tournament.nights_played, at => state.guests_on(id, at + 1)),
    kept: List.filled_by(from_night - 1, at => state.policy_on(id, at + 1)),
  }

  Conditions { settings: [setting], actual: town.tally }
}

spec fn governs(state: State, id: Str, player: Str) -> Bool {
  state.towns.row(id) is some(town) and town.governor == player
}

// Whether these are the town's rules for its next night, if the viewer governs it, and otherwise
// for the last that it played.
spec fn are_latest(state: State, id: Str, viewer: Str, rules: Rules) -> Bool {
  state.towns.row(id) is some(town)
    and state.tournaments.row(town.tournament) is some(cup)
    and any policy: Policy {
      policy.rules == rules
        and is_in_force(
          state,
          id,
          cup.nights_played + if town.governor == viewer { 1 } else { 0 },
          policy,
        )
    }
}

// The last rules that a town's page shows this player. A rival's coming rewrite makes no
// difference, since even a refusal would give it away.
fn latest_rules(state: State, id: Str, viewer: Str) -> Rules {
  claim succeeds == (governs(state, id, viewer) or has_played(state, id, 1))
  claim if succeeds { are_latest(state, id, viewer, result) }

  last_night = state.last_night_shown(error.found(state.towns.get(id)), viewer)
  if last_night == 0 {
    fail error.conflict(
      "A rival's rules are secret until their town has played.",
      code: "not_played",
    )
  }

  state.policy_on(id, last_night).rules
}

// A policy with the rules that it will try. It's borrowed if they came from a town.
data Candidate { name: Text, rules: Rules, is_borrowed: Bool }

fn candidate_for(state: State, sent: NewPolicy, viewer: Str) -> Candidate {
  rules = match sent.rules_of {
    some(id) => latest_rules(state, id, viewer)
    none => policy.with_defaults(sent.rules else panic("a policy has rules or names a town"))
  }

  Candidate { name: sent.name, rules, is_borrowed: sent.rules_of is not none }
}

fn candidates_for(state: State, policies: [NewPolicy], viewer: Str) -> List<Candidate> {
  // It reads no rules for a night that's still to come, unless they're the viewer's own.
  claim before State.policies_through(_, id, last_night) {
    governs(state, id, viewer) or has_played(state, id, last_night)
  }

  claim succeeds == every policy in policies {
    if policy.rules_of is some(id) { governs(state, id, viewer) or has_played(state, id, 1) }
  }

  claim if succeeds {
    result.size == policies.size and every at, one in result {
      one.name == policies[at].name and match policies[at].rules_of {
        some(id) => one.is_borrowed and are_latest(state, id, viewer, one.rules)
        none =>
          not one.is_borrowed and policies[at].rules is some(sent) and are_as_sent(one.rules, sent)
      }
    }
  }

  // An unknown town gets 404, even after one whose rules are still secret.
  for policy in policies {
    if policy.rules_of is some(id) and not state.towns.has(id) { fail error.not_found() }
  }

  policies.map(policy => candidate_for(state, policy, viewer))
}

data RunView is Json {
  score: Int,
  cooperation_rate: F64?,
  wrongful_shunnings: Int,
  rank: Int,
  nights: List<Overview>,
}

fn run_view(run: Run, rank: Int, lists_every_night: Bool) -> RunView {
  unlisted = if lists_every_night { 0 } else { run.nights.size - 1 }
  RunView {
    score: run.tally.score(),
    cooperation_rate: run.tally.cooperation_rate(),
    wrongful_shunnings: run.tally.wrongful_shunnings,
    rank,
    nights: List.filled_by(run.nights.size - unlisted, i => {
      overview(unlisted + i + 1, run.nights[unlisted + i])
    }),
  }
}

data Verdict is Json {
  name: Text,
  rules: Rules?,
  runs: List<RunView>,
  mean_score: F64,
  lowest_score: Int,
  highest_score: Int,
  wins: Int,
}

fn verdict(candidate: Candidate, take views: List<RunView>) -> Verdict {
  scores = views.map(view => view.score)
  Verdict {
    name: candidate.name,
    rules: if candidate.is_borrowed { candidate.rules } else { none },
    mean_score: F64(scores.sum()) / F64(scores.size),
    lowest_score: scores.min() else panic("a policy has a run"),
    highest_score: scores.max() else panic("a policy has a run"),
    wins: views.count(view => view.rank == 1),
    runs: views,
  }
}

spec fn is_view_of(view: RunView, tally: Tally) -> Bool {
  view.score == tally.helps - tally.wrongful_shunnings
    and view.wrongful_shunnings == tally.wrongful_shunnings
}

fn compare(candidates: [Candidate], settings: [Setting]) -> List<Verdict> {
  // A run's figures come from its own rules and setting, whatever else is in the trial.
  claim result.size == candidates.size and every at, one in result {
    one.name == candidates[at].name
      and one.runs.size == settings.size
      and every i, run in one.runs {
        is_view_of(run, runs.play(settings[i], candidates[at].rules).tally)
      }
  }

  // The rules that it lists are those that were tried, and it lists just the borrowed ones.
  claim every at, one in result {
    one.rules == if candidates[at].is_borrowed { some(candidates[at].rules) } else { none }
  }

  by_setting = settings.map(setting => {
    rivals = candidates.map(candidate => runs.play(setting, candidate.rules))
    tallies = rivals.map(run => run.tally)
    rivals.map(
      run => run_view(run, run.tally.rank_among(tallies), lists_every_night: settings.size == 1)
    )
  })

  List.filled_by(candidates.size, at => verdict(candidates[at], by_setting.map(views => views[at])))
}

data Actual is Json { score: Int, cooperation_rate: F64?, wrongful_shunnings: Int }
data Trial is Json { nights: Int, policies: List<Verdict>, actual: Actual? }

fn hold(caller: SignedIn<Text>, request: Request, new: NewTrial) -> Trial {
  claim before candidates_for(_, asked, viewer) { asked == new.policies and viewer == caller.id }

  // It reads all that the trial needs at once, so a night that falls meanwhile makes no difference.
  (Conditions { settings, actual }, candidates) = database.read(
    request,
    state => (conditions_for(state, new), candidates_for(state, new.policies, caller.id)),
  )

  verdicts = slots.try_run(one_each, caller.id, () => {
    request.compute(() => compare(candidates, settings))
  }) else fail error.new(429, "You already have a trial running.", code: "trial_running")

  Trial {
    nights: settings[0].guests.size,
    policies: verdicts,
    actual: actual.map(tally => Actual {
      score: tally.score(),
      cooperation_rate: tally.cooperation_rate(),
      wrongful_shunnings: tally.wrongful_shunnings,
    }),
  }
}

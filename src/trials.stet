// The route by which a player compares policies, without waiting for any night to fall.
import error
import json { Json }
import server/http { Request, SignedIn }
import server/verbs { Verbs }
import ./history { Overview }
import ./night { Guests }
import ./policy { Rules }
import ./runs { Run, Setting }
import ./script { Script }
import ./seats { beds }
import ./seeds { Seed }
import ./state { NewName, NightCount }

const max_policies = 12
const max_seeds = 20
const max_nights_in_all = 6000

pub fn add_routes(edit router: http.Router<Text>) { router.read("POST /trials", hold) }

data Candidate is Json { name: NewName, rules: Rules }

type Candidates = List<Candidate> where 1 <= it.size <= max_policies
type Visitors = List<Script> where it.size <= beds

type Seeds = List<Seed>
  where 1 <= it.size <= max_seeds and Set.of(it).size == it.size,
    "must list 1 to 20 different seeds"

data NewTrial is Json {
  policies: Candidates,
  seeds: Seeds,
  nights: NightCount = 30,
  visitors: Visitors = [],
}

// Returns a setting for each seed.
fn on_fresh_luck(new: NewTrial) -> List<Setting> {
  if new.policies.size * new.seeds.size * new.nights > max_nights_in_all {
    fail error.bad_request("Policies times seeds times nights may be 6,000 at most.")
  }

  var guests: Guests = [none; beds]
  for bed, script in new.visitors { guests[bed] = script }
  new.seeds.map(seed => Setting { seed, guests: List.filled(new.nights, guests) })
}

data RunView is Json {
  score: Int,
  cooperation_rate: F64?,
  wrongful_shunnings: Int,
  rank: Int,
  nights: List<Overview>,
}

// `rivals` has every policy's run on the same luck.
fn run_view(run: Run, rivals: [Run], lists_every_night: Bool) -> RunView {
  unlisted = if lists_every_night { 0 } else { run.nights.size - 1 }
  RunView {
    score: run.tally.score(),
    cooperation_rate: run.tally.cooperation_rate(),
    wrongful_shunnings: run.tally.wrongful_shunnings,
    rank: 1 + rivals.count(rival => rival.tally.score() > run.tally.score()),
    nights: List.filled_by(run.nights.size - unlisted, i => {
      history.overview(unlisted + i + 1, run.nights[unlisted + i])
    }),
  }
}

data Verdict is Json {
  name: Text,
  runs: List<RunView>,
  mean_score: F64,
  lowest_score: Int,
  highest_score: Int,
  wins: Int,
}

fn verdict(name: Str, take views: List<RunView>) -> Verdict {
  scores = views.map(view => view.score)
  Verdict {
    name,
    mean_score: F64(scores.sum()) / F64(scores.size),
    lowest_score: scores.min() else panic("a policy has a run"),
    highest_score: scores.max() else panic("a policy has a run"),
    wins: views.count(view => view.rank == 1),
    runs: views,
  }
}

fn compare(candidates: [Candidate], settings: [Setting]) -> List<Verdict> {
  by_setting = settings.map(setting => {
    rivals = candidates.map(candidate => runs.play(setting, candidate.rules))
    rivals.map(run => run_view(run, rivals, lists_every_night: settings.size == 1))
  })

  List.filled_by(
    candidates.size,
    at => verdict(candidates[at].name, by_setting.map(views => views[at])),
  )
}

data Trial is Json { nights: Int, policies: List<Verdict> }

fn hold(_: SignedIn<Text>, request: Request, new: NewTrial) -> Trial {
  settings = on_fresh_luck(new)
  Trial { nights: new.nights, policies: request.compute(() => compare(new.policies, settings)) }
}

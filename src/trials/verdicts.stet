// Compares the candidates' runs, and gives a verdict on each for the trial's reply.
import json { Json }
import /src/overviews { overview, Overview }
import /src/policy { Rules }
import /src/summary { Tally }
import ./candidates { Candidate }
import ./runs { Run, Setting }

pub data RunView is Json {
  score: Int,
  cooperation_rate: F64?,
  wrongful_shunnings: Int,
  rank: Int,
  nights: List<Overview>,
}

fn run_view(run: Run, rank: Int, lists_every_night: Bool) -> RunView {
  unlisted = if lists_every_night { 0 } else { run.nights.size - 1 }
  RunView {
    score: run.tally.score(),
    cooperation_rate: run.tally.cooperation_rate(),
    wrongful_shunnings: run.tally.wrongful_shunnings,
    rank,
    nights: List.filled_by(run.nights.size - unlisted, i => {
      overview(unlisted + i + 1, run.nights[unlisted + i])
    }),
  }
}

pub data Verdict is Json {
  name: Text,
  rules: Rules?,
  runs: List<RunView>,
  mean_score: F64,
  lowest_score: Int,
  highest_score: Int,
  wins: Int,
}

fn verdict(candidate: Candidate, take views: List<RunView>) -> Verdict {
  scores = views.map(view => view.score)
  Verdict {
    name: candidate.name,
    rules: if candidate.is_borrowed { candidate.rules } else { none },
    mean_score: F64(scores.sum()) / F64(scores.size),
    lowest_score: scores.min() else panic("a policy has a run"),
    highest_score: scores.max() else panic("a policy has a run"),
    wins: views.count(view => view.rank == 1),
    runs: views,
  }
}

spec fn is_view_of(view: RunView, tally: Tally) -> Bool {
  view.score == tally.helps - tally.wrongful_shunnings
    and view.wrongful_shunnings == tally.wrongful_shunnings
}

pub fn compare(candidates: [Candidate], settings: [Setting]) -> List<Verdict> {
  // A run's figures come from its own rules and setting, whatever else is in the trial.
  claim result.size == candidates.size and every at, one in result {
    one.name == candidates[at].name
      and one.runs.size == settings.size
      and every i, run in one.runs {
        is_view_of(run, runs.play(settings[i], candidates[at].rules).tally)
      }
  }

  // The rules that it lists are those that were tried, and it lists just the borrowed ones.
  claim every at, one in result {
    one.rules == if candidates[at].is_borrowed { some(candidates[at].rules) } else { none }
  }

  by_setting = settings.map(setting => {
    rivals = candidates.map(candidate => runs.play(setting, candidate.rules))
    tallies = rivals.map(run => run.tally)
    rivals.map(
      run => run_view(run, run.tally.rank_among(tallies), lists_every_night: settings.size == 1)
    )
  })

  List.filled_by(candidates.size, at => verdict(candidates[at], by_setting.map(views => views[at])))
}

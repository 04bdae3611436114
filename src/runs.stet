// A trial's runs. A run plays a town's nights at once, and saves nothing.
import ./night { Guests, Population }
import ./policy { Policy, Rules }
import ./schedule
import ./seeds { Seed }
import ./summary { Summary, Tally }

// All that a run faces, whatever rules it tries.
pub data Setting {
  seed: Seed,
  guests: List<Guests>,     // For each of the run's nights.
  kept: List<Policy> = [],  // For each of the nights before the rules that it tries take over.
}

pub data Run { tally: Tally, nights: List<Summary> }

// It's given nothing of the trial's other runs, so they can't change it.
pub fn play(setting: Setting, rules: Rules) -> Run uses nothing {
  tried = Policy { from_night: setting.kept.size + 1, rules }
  var town = Population.new(), tally = Tally {}, nights = List<Summary>()
  for at, guests in setting.guests {
    policy = if at < setting.kept.size { setting.kept[at] } else { tried }
    outcome = night.play(town, policy, guests, schedule.draw(setting.seed, at + 1))
    summed = summary.summarize(town, outcome)
    tally = tally.plus(summed.tally)
    nights.push(summed)
    town = outcome.population
  }

  Run { tally, nights }
}

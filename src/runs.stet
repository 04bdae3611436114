// A trial's runs. A run plays a town's nights at once, and saves nothing.
import ./night { Guests, Population }
import ./policy { Policy, Rules }
import ./schedule
import ./seeds { Seed }
import ./summary { Summary, Tally }

// All that a run faces, whatever policy it tries. It has the visitors for each of its nights.
pub data Setting { seed: Seed, guests: List<Guests> }

pub data Run { tally: Tally, nights: List<Summary> }

// It's given nothing of the trial's other runs, so they can't change it.
pub fn play(setting: Setting, rules: Rules) -> Run uses nothing {
  policy = Policy { from_night: 1, rules }
  var town = Population.new(), tally = Tally {}, nights = List<Summary>()
  for at, guests in setting.guests {
    outcome = night.play(town, policy, guests, schedule.draw(setting.seed, at + 1))
    summed = summary.summarize(town, outcome)
    tally = tally.plus(summed.tally)
    nights.push(summed)
    town = outcome.population
  }

  Run { tally, nights }
}

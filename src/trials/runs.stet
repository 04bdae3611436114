// A trial's runs. A run plays a town's nights at once, and saves nothing.
import ../night { Guests, Population }
import ../policy { Policy, Rules }
import ../schedule { draw }
import ../seeds { Seed }
import ../summary { Summary, Tally }

// All that a run faces, whatever rules it tries.
pub data Setting {
  seed: Seed,
  guests: List<Guests>,     // For each of the run's nights.
  kept: List<Policy> = [],  // For each of the nights before the rules that it tries take over.
}

// A setting for each of a policy's runs, and on a town's past, what those nights really came to.
pub data Conditions { settings: List<Setting>, actual: Tally? = none }

pub data Run { tally: Tally, nights: List<Summary> }

// It's given nothing of the trial's other runs, so they can't change it.
pub fn play(setting: Setting, rules: Rules) -> Run uses nothing {
  // It plays each of its nights once, in order, with that night's luck, visitors and rules.
  claim night.play.calls.size == setting.guests.size
  claim before night.play(_, given, visitors, schedule) {
    schedule.night == night.play.calls.size + 1
      and schedule == draw(setting.seed, schedule.night)
      and setting.guests.get(schedule.night - 1) == some(visitors)
      and if schedule.night <= setting.kept.size {
        given == setting.kept[schedule.night - 1]
      } else {
        given.rules == rules
      }
  }

  // It starts as a new town does, and each night starts from where the last left it.
  claim before night.play(people, _, _, _) {
    if night.play.calls.size == 0 {
      people == Population.new()
    } else {
      last night.play returned played and people == played.population
    }
  }

  // Its figures are those of the nights that it played.
  claim before summary.summarize(people, given) {
    summary.summarize.calls.size + 1 == night.play.calls.size
      and last night.play(people, _, _, _) returned played
      and given == played
  }

  claim result.nights.size == setting.guests.size
  claim result.nights.map(one => some(one)) == summary.summarize.calls.map(call => call.result)
  claim result.tally.meetings == result.nights.sum(one => one.tally.meetings)
    and result.tally.helps == result.nights.sum(one => one.tally.helps)
    and result.tally.wrongful_shunnings == result.nights.sum(one => one.tally.wrongful_shunnings)

  // No luck is drawn for any later night.
  claim before draw(_, number) { 1 <= number <= setting.guests.size }

  tried = Policy { from_night: setting.kept.size + 1, rules }
  var town = Population.new(), tally = Tally {}, nights = List<Summary>()
  for at, guests in setting.guests {
    invariant if at == 0 {
      town == Population.new()
    } else {
      last night.play returned played and town == played.population
    }

    policy = if at < setting.kept.size { setting.kept[at] } else { tried }
    outcome = night.play(town, policy, guests, draw(setting.seed, at + 1))
    summed = summary.summarize(town, outcome)
    tally = tally.plus(summed.tally)
    nights.push(summed)
    town = outcome.population
  }

  Run { tally, nights }
}

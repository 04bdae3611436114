// Plays each tournament's nights as they fall due.
import server/http
import server/jobs
import server/saved_state { Tx }
import ./night { Guests, Population }
import ./schedule { Schedule }
import ./seats { beds }
import ./state { Chronicle, database, State }
import ./summary

pub fn run_in_background(edit router: http.Router<Text>) {
  router.background(() => jobs.when_due(database, s => s.tournaments.times(it => it.dusk), fall))
}

// One change plays the night in every town, so a crash can't leave one town ahead of another.
fn fall(edit state: State, edit _tx: Tx, id: Str) {
  var tournament = state.tournaments.get(id) else panic("a tournament that's due is there")
  :running(dusk) = tournament.phase else panic("only a running tournament is due")

  plan = schedule.draw(tournament.terms.seed, tournament.next_night())
  for (town_id, _) in state.towns_in(id) { play_in(edit state, town_id, plan) }

  tournament.nights_played += 1
  tournament.phase = tournament.phase_after(dusk)
  state.tournaments.put(id, tournament)
}

fn play_in(edit state: State, town_id: Str, plan: Schedule) {
  at_dusk = if plan.night == 1 {
    Population.new()
  } else {
    state.populations.get(town_id) else panic("the last night saved its population")
  }

  policy =
    state.policies_through(town_id, plan.night).last() else panic("a town is founded with rules")
  var guests: Guests = [none; beds]
  for bed, visit in state.visits_to(town_id, plan.night) { guests[bed] = visit.script }

  outcome = night.play(at_dusk, policy, guests, plan)
  summed = summary.summarize(at_dusk, outcome)

  _ = state.towns.update(town_id, town => { town.tally = town.tally.plus(summed.tally) })
  state.populations.put(town_id, outcome.population)
  state.summaries.insert((town_id, plan.night), summed)
  state.chronicles.insert((town_id, plan.night), Chronicle { records: outcome.records })
}

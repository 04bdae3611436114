// Plays each tournament's nights as they fall due.
import server/http
import server/jobs
import server/saved_state { Tx }
import ./night { Population }
import ./schedule { draw, Schedule }
import ./state { Chronicle, database, State }
import ./summary

pub fn run_in_background(edit router: http.Router<Text>) {
  router.background(() => jobs.when_due(database, s => s.tournaments.times(it => it.dusk), fall))
}

// Whether some tournament's next night is more than 10 seconds overdue.
pub fn is_stuck(state: State, now: Moment) -> Bool {
  state.tournaments.all_by(it => it.dusk.index).before(now - 10s).count() > 0
}

// One change plays the night in every town, so a crash can't leave one town ahead of another.
fn fall(edit state: State, edit tx: Tx, id: Str) {
  // Every town is given the one schedule that the seed and the night's number lead to.
  claim before night.play(_, _, _, given) {
    (old state).tournaments.row(id) is some(due)
      and given == draw(due.terms.seed, due.nights_played + 1)
  }

  var tournament = state.tournaments.get(id) else panic("a tournament that's due is there")
  :running(dusk) = tournament.phase else panic("only a running tournament is due")

  schedule = draw(tournament.terms.seed, tournament.next_night())
  entered = state.towns_in(id)
  prove every (town_id, _) in entered { state.towns.row(town_id)?.tournament == some(id) }
  for (town_id, _) in entered {
    invariant every any_id: Text {
      state.towns.row(any_id)?.governor == (old state).towns.row(any_id)?.governor
        and state.towns.row(any_id)?.tournament == (old state).towns.row(any_id)?.tournament
        and state.towns.row(any_id)?.name == (old state).towns.row(any_id)?.name
    }

    invariant every any_id: Text {
      identical(state.populations.row(any_id), (old state).populations.row(any_id))
        or (old state).towns.row(any_id)?.tournament == some(id)
    }

    invariant every key: (Text, Int) {
      (identical(state.chronicles.row(key), (old state).chronicles.row(key))
          and identical(state.summaries.row(key), (old state).summaries.row(key)))
        or (key.1 == schedule.night and (old state).towns.row(key.0)?.tournament == some(id))
    }

    play_in(edit state, town_id, schedule)
  }

  tournament.nights_played += 1
  tournament.phase = tournament.phase_after(due: dusk, now: tx.now)
  state.tournaments.put(id, tournament)
}

fn play_in(edit state: State, town_id: Str, schedule: Schedule) {
  // A town starts from where its last night left it, and what's saved is what was played.
  claim before night.play(town, _, _, _) {
    schedule.night == 1 or (old state).populations.row(town_id) == some(town)
  }

  // It's judged by the last rules that were written for it, for this night or an earlier one.
  claim before night.play(_, given, _, _) {
    given.from_night <= schedule.night
      and (old state).lawbooks.row((town_id, given.from_night))?.rules == some(given.rules)
  }

  claim before night.play(_, given, _, _) {
    every later in given.from_night + 1..=schedule.night {
      (old state).lawbooks.row((town_id, later)) is none
    }
  }

  // No other town or night is touched, and every town keeps its governor, tournament and name.
  claim state.populations.differs_only_at(old state.populations, town_id)
  claim state.summaries.differs_only_at(old state.summaries, (town_id, schedule.night))
  claim state.chronicles.differs_only_at(old state.chronicles, (town_id, schedule.night))
  claim every id: Text {
    state.towns.row(id)?.governor == (old state).towns.row(id)?.governor
      and state.towns.row(id)?.tournament == (old state).towns.row(id)?.tournament
      and state.towns.row(id)?.name == (old state).towns.row(id)?.name
  }

  claim night.play.calls.size == 1
  claim last night.play returned played
    and state.populations.row(town_id) == some(played.population)
    and state.chronicles.row((town_id, schedule.night)) is some(saved)
    and saved.records == played.records

  // The saved figures are those of that same night, from the people that it began with.
  claim before summary.summarize(town, given) {
    last night.play(town, _, _, _) returned played and given == played
  }

  claim last summary.summarize returned figures
    and state.summaries.row((town_id, schedule.night)) == some(figures)

  at_dusk = if schedule.night == 1 {
    Population.new()
  } else {
    state.populations.get(town_id) else panic("the last night saved its population")
  }

  policy = state.policy_on(town_id, schedule.night)
  outcome = night.play(at_dusk, policy, state.guests_on(town_id, schedule.night), schedule)
  summed = summary.summarize(at_dusk, outcome)

  _ = state.towns.update(town_id, town => { town.tally = town.tally.plus(summed.tally) })
  state.populations.put(town_id, outcome.population)
  state.summaries.insert((town_id, schedule.night), summed)
  state.chronicles.insert((town_id, schedule.night), Chronicle { records: outcome.records })
}

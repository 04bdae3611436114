// Reads what a town really faced, so that a trial can put other rules through the same nights.
import error
import /src/policy { Policy }
import /src/state { State }
import ./runs { Conditions, Setting }

pub type FirstNight = Int where it >= 1

pub spec fn has_played(state: State, id: Str, number: Int) -> Bool {
  state.towns.row(id) is some(town)
    and state.tournaments.row(town.tournament) is some(cup)
    and number <= cup.nights_played
}

// Whether these are the last rules that were written for this night or an earlier one.
pub spec fn is_in_force(state: State, id: Str, number: Int, policy: Policy) -> Bool {
  policy.from_night <= number
    and state.lawbooks.row((id, policy.from_night))?.rules == some(policy.rules)
    and every later in policy.from_night + 1..=number { state.lawbooks.row((id, later)) is none }
}

pub fn on_past(state: State, id: Str, from_night: FirstNight) -> Conditions {
  // Whoever asks, it reads no rules or visitors for a night that's still to come.
  claim before State.policies_through(_, _, last_night) { has_played(state, id, last_night) }
  claim before State.visits_to(_, _, number) { has_played(state, id, number) }

  // It has every night that the town has played and no other, as the town really had them.
  claim succeeds == has_played(state, id, from_night)
  claim if succeeds {
    state.towns.row(id) is some(real)
      and state.tournaments.row(real.tournament) is some(cup)
      and result.actual == some(real.tally)
      and result.settings is [past]
      and past.seed == cup.terms.seed
      and past.guests.size == cup.nights_played
      and past.kept.size == from_night - 1
      and every at, guests in past.guests { state.are_booked(id, at + 1, guests) }
      and every at, policy in past.kept { is_in_force(state, id, at + 1, policy) }
  }

  town = error.found(state.towns.get(id))
  tournament = state.tournament_of(town)
  if from_night > tournament.nights_played { fail error.conflict(code: "not_played") }

  setting = Setting {
    seed: tournament.terms.seed,
    guests: List.filled_by(tournament.nights_played, at => state.guests_on(id, at + 1)),
    kept: List.filled_by(from_night - 1, at => state.policy_on(id, at + 1)),
  }

  Conditions { settings: [setting], actual: town.tally }
}

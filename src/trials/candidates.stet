// Finds the rules that each of a trial's policies will try, which may be borrowed from a town.
import error
import /src/policy { are_as_sent, Policy, Rules }
import /src/state { State }
import ./new_trial { NewPolicy }
import ./past { has_played, is_in_force }

spec fn governs(state: State, id: Str, player: Str) -> Bool {
  state.towns.row(id) is some(town) and town.governor == player
}

// Whether these are the town's rules for its next night, if the viewer governs it, and otherwise
// for the last that it played.
spec fn are_latest(state: State, id: Str, viewer: Str, rules: Rules) -> Bool {
  state.towns.row(id) is some(town)
    and state.tournaments.row(town.tournament) is some(cup)
    and any policy: Policy {
      policy.rules == rules
        and is_in_force(
          state,
          id,
          cup.nights_played + if town.governor == viewer { 1 } else { 0 },
          policy,
        )
    }
}

// The last rules that a town's page shows this player. A rival's coming rewrite makes no
// difference, since even a refusal would give it away.
fn latest_rules(state: State, id: Str, viewer: Str) -> Rules {
  claim succeeds == (governs(state, id, viewer) or has_played(state, id, 1))
  claim if succeeds { are_latest(state, id, viewer, result) }

  last_night = state.last_night_shown(error.found(state.towns.get(id)), viewer)
  if last_night == 0 {
    fail error.conflict(
      "A rival's rules are secret until their town has played.",
      code: "not_played",
    )
  }

  state.policy_on(id, last_night).rules
}

// A policy with the rules that it will try. It's borrowed if they came from a town.
pub data Candidate { name: Text, rules: Rules, is_borrowed: Bool }

fn candidate_for(state: State, sent: NewPolicy, viewer: Str) -> Candidate {
  rules = match sent.rules_of {
    some(id) => latest_rules(state, id, viewer)
    none => policy.with_defaults(sent.rules else panic("a policy has rules or names a town"))
  }

  Candidate { name: sent.name, rules, is_borrowed: sent.rules_of is not none }
}

pub fn candidates_for(state: State, policies: [NewPolicy], viewer: Str) -> List<Candidate> {
  // It reads no rules for a night that's still to come, unless they're the viewer's own.
  claim before State.policies_through(_, id, last_night) {
    governs(state, id, viewer) or has_played(state, id, last_night)
  }

  claim succeeds == every policy in policies {
    if policy.rules_of is some(id) { governs(state, id, viewer) or has_played(state, id, 1) }
  }

  claim if succeeds {
    result.size == policies.size and every at, one in result {
      one.name == policies[at].name and match policies[at].rules_of {
        some(id) => one.is_borrowed and are_latest(state, id, viewer, one.rules)
        none =>
          not one.is_borrowed and policies[at].rules is some(sent) and are_as_sent(one.rules, sent)
      }
    }
  }

  // An unknown town gets 404, even after one whose rules are still secret.
  for policy in policies {
    if policy.rules_of is some(id) and not state.towns.has(id) { fail error.not_found() }
  }

  policies.map(policy => candidate_for(state, policy, viewer))
}

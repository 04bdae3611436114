// The routes by which a player founds a town and writes its rules.
import error
import json { Json }
import server/http { Created, Reply, Request, Response, SignedIn }
import server/verbs { Verbs }
import ./names { NewName }
import ./policy { NewRules, Rule }
import ./state { database, Lawbook, State, Town }

pub fn add_routes(edit router: http.Router<Text>) {
  router.write("POST /tournaments/:id/towns", found)
  router.read("GET /towns/:id", show)
  router.write("PUT /towns/:id/rules", rewrite_rules)
}

data PolicyView is Json { from_night: Int, rules: List<Rule> }
data TownView is Json { id: Text, tournament: Text, name: Text, policies: List<PolicyView> }

// Rivals see a policy only once it has been in force.
fn view(state: State, id: Str, viewer: Str) -> TownView {
  claim if succeeds {
    state.towns.row(id) is some(shown)
      and state.tournaments.row(shown.tournament) is some(cup)
      and every policy in result.policies {
        viewer == shown.governor or policy.from_night <= cup.nights_played
      }
  }

  // Each has the rules that were written for its own night, so coming ones can't pass for them.
  claim if succeeds {
    every policy in result.policies {
      state.lawbooks.row((id, policy.from_night)) is some(written) and policy.rules == written.rules
    }
  }

  town = error.found(state.towns.get(id))
  policies = state.policies_through(id, state.last_night_shown(town, viewer))
    .map(policy => PolicyView { from_night: policy.from_night, rules: policy.rules })

  TownView { id, tournament: town.tournament, name: town.name, policies }
}

fn show(caller: SignedIn<Text>, request: Request, id: Str) -> TownView {
  database.read(request, state => view(state, id, caller.id))
}

data NewTown is Json { name: NewName, rules: NewRules }

fn found(caller: SignedIn<Text>, request: Request, id: Str, new: NewTown) -> Response {
  rules = policy.with_defaults(new.rules)
  database.write(request, caller, (state, tx) => {
    tournament = error.found(state.tournaments.get(id))
    if tournament.phase is not :open { fail error.conflict(code: "already_started") }
    if state.town_of(id, tx.user_id) is not none { fail error.conflict(code: "already_entered") }

    town_id = tx.new_id()
    state.towns.insert(town_id, Town { tournament: id, governor: tx.user_id, name: new.name })
    state.lawbooks.put((town_id, tournament.next_night()), Lawbook { rules })
    Created(view(state, town_id, tx.user_id)).respond()
  })
}

data Rewrite is Json { rules: NewRules }

fn rewrite_rules(caller: SignedIn<Text>, request: Request, id: Str, new: Rewrite) -> Response {
  rules = policy.with_defaults(new.rules)
  database.write(request, caller, (state, tx) => {
    town = error.found(state.towns.get(id))
    if town.governor != tx.user_id { fail error.forbidden(code: "not_governor") }

    tournament = state.tournament_of(town)
    if tournament.phase is :finished { fail error.conflict(code: "finished") }

    from_night = tournament.next_night()
    state.lawbooks.put((id, from_night), Lawbook { rules })
    http.json_of(200, PolicyView { from_night, rules })
  })
}

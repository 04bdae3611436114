// The route by which a player compares policies, without waiting for any night to fall. Each of its
// steps has a module in trials/.
import error
import json { Json }
import server/http { Request, SignedIn }
import server/slots
import server/verbs { Verbs }
import ./state { database }
import ./trials/candidates { candidates_for }
import ./trials/new_trial { conditions_for, NewTrial }
import ./trials/runs { Conditions }
import ./trials/verdicts { compare, Verdict }

const one_each = slots.Limit { name: "trials", max_per_key: 1 }

// The nights are played on a helper thread, so the long limit holds up nobody. `slow` would do that
// too, but it refuses a ninth player with 429.
pub fn add_routes(edit router: http.Router<Text>) {
  claim before http.Router.adds(_, route, _) { not route.writes }

  router.with(http.Options { cpu: 30s }, group => group.read("POST /trials", hold))
}

data Actual is Json { score: Int, cooperation_rate: F64?, wrongful_shunnings: Int }
data Trial is Json { nights: Int, policies: List<Verdict>, actual: Actual? }

fn hold(caller: SignedIn<Text>, request: Request, new: NewTrial) -> Trial {
  claim before candidates_for(_, asked, viewer) { asked == new.policies and viewer == caller.id }

  // It reads all that the trial needs at once, so a night that falls meanwhile makes no difference.
  (Conditions { settings, actual }, candidates) = database.read(
    request,
    state => (conditions_for(state, new), candidates_for(state, new.policies, caller.id)),
  )

  verdicts = slots.try_run(one_each, caller.id, () => {
    request.compute(() => compare(candidates, settings))
  }) else fail error.new(429, "You already have a trial running.", code: "trial_running")

  Trial {
    nights: settings[0].guests.size,
    policies: verdicts,
    actual: actual.map(tally => Actual {
      score: tally.score(),
      cooperation_rate: tally.cooperation_rate(),
      wrongful_shunnings: tally.wrongful_shunnings,
    }),
  }
}

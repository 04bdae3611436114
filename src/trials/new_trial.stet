// What a request for a trial may hold, and the conditions that it asks for.
import error
import json { Json }
import /src/names { NewName }
import /src/night
import /src/policy { NewRules }
import /src/script { NewScript }
import /src/seats { beds }
import /src/seeds { Seed }
import /src/state { default_nights, NightCount, State }
import ./past { FirstNight, on_past }
import ./runs { Conditions, Setting }

const max_policies = 12
const max_seeds = 20
const max_nights_in_all = 6000

pub data NewPolicy is Json { name: NewName, rules: NewRules?, rules_of: Text? }
  where (rules is none) != (rules_of is none), "takes exactly one of rules and rules_of"

pub type NewPolicies = List<NewPolicy> where 1 <= it.size <= max_policies
pub type Visitors = List<NewScript> where it.size <= beds

pub type Seeds = List<Seed>
  where 1 <= it.size <= max_seeds and Set.of(it).size == it.size,
    "must list 1 to 20 different seeds"

pub data NewTrial is Json {
  policies: NewPolicies,
  seeds: Seeds?,
  nights: NightCount?,
  visitors: Visitors?,
  town: Text?,
  from_night: FirstNight?,
}

fn refuse_if(is_given: Bool, field: Str, reason: error.Sentence) {
  if is_given { fail error.with_field(error.bad_request(reason), field) }
}

pub fn conditions_for(state: State, new: NewTrial) -> Conditions {
  match (new.seeds, new.town) {
    (some(listed), none) => {
      refuse_if(new.from_night is not none, "from_night", "can't be given beside seeds")
      on_fresh_luck(new.policies.size, listed, new.nights else default_nights, new.visitors else [])
    }
    (none, some(id)) => {
      refuse_if(new.nights is not none, "nights", "can't be given beside town")
      refuse_if(new.visitors is not none, "visitors", "can't be given beside town")
      on_past(state, id, new.from_night else 1)
    }
    else => fail error.bad_request("A trial takes exactly one of seeds and town.")
  }
}

fn on_fresh_luck(
  policies: Size,
  listed: Seeds,
  nights: NightCount,
  visitors: Visitors,
) -> Conditions {
  if policies * listed.size * nights > max_nights_in_all {
    fail error.bad_request("Policies times seeds times nights may be 6,000 at most.")
  }

  guests =
    List.filled(nights, night.in_beds(visitors.map(visitor => script.with_defaults(visitor))))
  Conditions { settings: listed.map(seed => Setting { seed, guests }) }
}

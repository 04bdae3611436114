// How a resident decides. A Mind is only ever shown what's visible, and never another Mind.
import server/store
import ./events { Choice }
import ./policy { Repute }
import ./seats { is_resident, Seat }

pub type Strategy = discerner | freeloader | opportunist | helper

// All that a resident can see when they're asked for help.
pub data Sight { own_standing: Int, asker_name: Repute }

// One choice that a resident watched a neighbor make.
pub data Glimpse { sight: Sight, seen_as: Choice }

// How someone seemed to treat this resident, the last time that they were asked.
pub data Memory { who: Seat, night: Int, seen_as: Choice }

pub type Mind { strategy: Strategy, memories: List<Memory> }
pub Mind is store.Row
pub Mind is Equal

pub fn Mind.new(strategy: Strategy) -> Mind { Mind { strategy, memories: [] } }

// This is for the players' reports. `night.play` claims never to use it.
pub fn Mind.true_strategy(self) -> Strategy { @strategy }

// This is for claims. No code outside this module can read a memory.
pub spec fn Mind.memory_list(self) -> [Memory] { @memories }

// The column "Helps" in README.md. `is_owed` is whether they remember the asker helping them.
pub spec fn helps(
  strategy: Strategy,
  own_standing: Int,
  sees_good_name: Bool,
  is_owed: Bool,
) -> Bool {
  strategy is :helper
    or (strategy is :discerner and (sees_good_name or is_owed))
    or (strategy is :opportunist and own_standing <= 0)
}

fn Strategy.choose(self, sight: Sight, remembered: Choice?) -> Choice {
  is_willing = match self {
    :helper => true
    :freeloader => false
    :opportunist => sight.own_standing <= 0
    :discerner => sight.asker_name is :good or remembered == some(:helped)
  }

  if is_willing { :helped } else { :refused }
}

pub fn Mind.choose(self, asker: Seat, sight: Sight) -> Choice {
  @strategy.choose(sight, @memories.first_where(memory => memory.who == asker)?.seen_as)
}

// Whether they report someone who seemed to refuse them.
pub fn Mind.reports_refusal(self, own_name: Repute) -> Bool {
  match @strategy {
    :helper => false
    :discerner | :opportunist => own_name is :good
    :freeloader => true
  }
}

pub fn Mind.remember(edit self, who: Seat, night: Int, seen_as: Choice) {
  @memories.retain(memory => memory.who != who)
  @memories.push(Memory { who, night, seen_as })
}

// At the end of a night, they forget its visitors, and everything from before it.
pub fn Mind.sleep(edit self, night: Int) {
  @memories.retain(memory => is_resident(memory.who) and memory.night == night)
}

spec fn fit(strategy: Strategy, glimpses: [Glimpse]) -> Int {
  glimpses.count(glimpse => {
    would_help =
      helps(strategy, glimpse.sight.own_standing, glimpse.sight.asker_name is :good, is_owed: false)
    would_help == (glimpse.seen_as is :helped)
  })
}

// The strategy that would have made the most of these choices. A tie goes to their own, and then
// to the first that's listed.
pub spec fn best_fit(own: Strategy, glimpses: [Glimpse]) -> Strategy {
  opaque

  most = max(
    max(fit(:discerner, glimpses), fit(:freeloader, glimpses)),
    max(fit(:opportunist, glimpses), fit(:helper, glimpses)),
  )

  if fit(own, glimpses) == most { return own }
  if fit(:discerner, glimpses) == most { return :discerner }
  if fit(:freeloader, glimpses) == most { return :freeloader }
  if fit(:opportunist, glimpses) == most { :opportunist } else { :helper }
}

// Takes up the strategy that best explains a neighbor's conduct, unless their own explains it as
// well. Returns whether they changed.
pub fn Mind.imitate(edit self, glimpses: [Glimpse]) -> Bool {
  claim @strategy == best_fit(old @strategy, glimpses) and @memories == old @memories
  claim result == (@strategy != old @strategy)

  var best = @strategy
  for strategy in Strategy.all {
    if strategy.explains(glimpses) > best.explains(glimpses) { best = strategy }
  }

  @adopt(best)
}

fn Strategy.explains(self, glimpses: [Glimpse]) -> Int {
  claim result == fit(self, glimpses)

  glimpses.count(glimpse => @choose(glimpse.sight, none) == glimpse.seen_as)
}

// Returns whether that's a change.
pub fn Mind.adopt(edit self, strategy: Strategy) -> Bool {
  replace(edit @strategy, strategy) != strategy
}

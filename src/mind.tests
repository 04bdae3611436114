fn sight(own_standing: Int, asker_name: Repute) -> Sight { Sight { own_standing, asker_name } }

const sights = [sight(0, :good), sight(0, :bad), sight(1, :good), sight(-1, :bad)]

fn answers(strategy: Strategy) -> List<Bool> {
  sights.map(seen => Mind.new(strategy).choose(1, seen) is :helped)
}

test "each strategy goes by the standings in its own way" {
  expect answers(:helper) == [true, true, true, true]
  expect answers(:discerner) == [true, false, true, false]
  expect answers(:opportunist) == [true, true, false, true]
  expect answers(:freeloader) == [false, false, false, false]
}

test "a discerner repays a favor despite a bad name, until the next night ends" {
  var mind = Mind.new(:discerner)
  mind.remember(1, 5, :helped)
  mind.sleep(5)
  expect mind.choose(1, sight(0, :bad)) is :helped
  expect mind.choose(2, sight(0, :bad)) is :refused

  mind.sleep(6)
  expect mind.choose(1, sight(0, :bad)) is :refused
}

test "a later refusal replaces the memory of a favor" {
  var mind = Mind.new(:discerner)
  mind.remember(1, 5, :helped)
  mind.remember(1, 5, :refused)
  expect mind.choose(1, sight(0, :bad)) is :refused
}

test "a visitor's favor isn't credited to the next guest in their bed" {
  var mind = Mind.new(:discerner)
  mind.remember(seats.residents, 5, :helped)
  mind.sleep(5)
  expect mind.choose(seats.residents, sight(0, :bad)) is :refused
}

test "conduct that tells the strategies apart is copied rightly" {
  (own, theirs) = (each(Strategy.all), each(Strategy.all))
  var mind = Mind.new(own)
  glimpses = sights.map(seen => Glimpse { sight: seen, seen_as: Mind.new(theirs).choose(1, seen) })
  expect mind.imitate(glimpses) == (own != theirs)
  expect mind.true_strategy() == theirs
}

test "a freeloader who only met bad names is mistaken for a discerner" {
  var mind = Mind.new(:helper)
  seen = sight(0, :bad)
  expect mind.imitate([Glimpse { sight: seen, seen_as: Mind.new(:freeloader).choose(1, seen) }])
  expect mind.true_strategy() is :discerner
}

import ./policy { Rule, Rules }
import ./schedule { draw }
import ./seats { Resident }
import ./summary

const empty_inn: Guests = [none; beds]

// README.md's sample rules.
const sample: Rules = [
  Rule { when: :helped, own: none, other: none, points: 1, lasts: 2 },
  Rule { when: :refused, own: none, other: :good, points: -3, lasts: 2 },
]

const stern: Rules = [Rule { when: :refused, own: none, other: none, points: -5, lasts: 14 }]
const credulous: Rules = [Rule { when: :was_reported, own: none, other: none, points: -1 }]

fn season(rules: Rules, guests: Guests, seed: Int, nights: Int) -> List<Outcome> {
  var town = Population.new(), outcomes = List<Outcome>()
  for night in 1..=nights {
    outcome = play(town, Policy { from_night: 1, rules }, guests, draw(:number(seed), night))
    town = outcome.population
    outcomes.push(outcome)
  }

  outcomes
}

fn Outcome.meetings(self) -> List<(Seat, Meeting)> {
  @records.filter_map(record => {
    :was_asked(meeting) = record.event else return none
    (record.who, meeting)
  })
}

// The share of meetings that pass a test, over four seasons of 30 nights.
fn percent(rules: Rules, guests: Guests, counts: fn(Meeting) -> Bool) -> Int {
  var total = 0, found = 0
  for seed in 0..4 {
    for outcome in season(rules, guests, seed, 30) {
      meetings = outcome.meetings()
      total += meetings.size
      found += meetings.count(((_, meeting)) => counts(meeting))
    }
  }

  found * 100 / total
}

test "a town starts with 12 discerners, and 4 of each other strategy" {
  strategy = each(Strategy.all)
  followers = Population.new().minds.count(mind => mind.true_strategy() == strategy)
  expect followers == if strategy is :discerner { 12 } else { 4 }
}

test "freeloaders thrive without rules, and helpers under the sample ones" {
  expect percent([], empty_inn, meeting => meeting.choice is :helped) < 55
  expect percent(sample, empty_inn, meeting => meeting.choice is :helped) > 70
}

test "stern rules shun the innocent" {
  expect percent([], empty_inn, meeting => meeting.is_wrongful_shunning) == 0
  expect percent(sample, empty_inn, meeting => meeting.is_wrongful_shunning) < 5
  expect percent(stern, empty_inn, meeting => meeting.is_wrongful_shunning) > 20
}

test "a liar ruins names only where reports count" {
  liars: Guests = [Script { moves: [:help], reports: :everyone }; beds]
  lies = season(credulous, liars, 1, 1)[0].records
    .filter(record => record.event is :was_reported(Report { basis: :lie, .. }))

  expect lies.size > 5 and lies.all(lie => lie.mark is some(mark) and not mark.is_for_fault)
  expect season(sample, liars, 1, 1)[0].records
    .all(record => { record.event is :was_asked(_) or record.mark is none })
}

test "a visitor follows their script, and starts it over" {
  guests: Guests = [none, Script { moves: [:help, :refuse, :judge] }, none]
  theirs = season(stern, guests, 1, 2)[1].meetings().filter(((who, _)) => not is_resident(who))
  expect theirs.size == schedule.rounds
  for turn, (who, meeting) in theirs {
    sees_good_name = (meeting.asker_standing >= 0) != meeting.misread_name
    expect who == residents + 1
    expect (meeting.choice is :helped) == [true, false, sees_good_name][turn % 3]
  }
}

test "a help costs its giver 1 and brings its asker 5, and only the richer are copied" (seed: u16) {
  outcome = season(sample, [Script { moves: [:refuse] }, none, none], seed, 1)[0]
  helps = outcome.meetings().filter(((_, meeting)) => meeting.choice is :helped)
  for seat, earned in outcome.earnings {
    expect earned
      == 5 * helps.count(((_, meeting)) => meeting.asker == seat)
        - helps.count(((who, _)) => who == seat)
  }

  for record in outcome.records {
    if record.event is :copied(neighbor) {
      expect outcome.earnings[neighbor] > outcome.earnings[record.who]
    }
  }
}

fn Outcome.luck(self) -> List<(Seat, Seat, Bool, Bool, Bool)> {
  @meetings()
    .filter(((who, meeting)) => is_resident(who) and is_resident(meeting.asker))
    .map(((who, it)) => (who, it.asker, it.misread_name, it.seen_as != it.choice, it.is_witnessed))
}

test "residents have the same luck under any rules and visitors" (
  rules: Rules,
  guests: Guests,
  seed: u16,
) {
  (ours, theirs) = (season(rules, guests, seed, 2), season(sample, empty_inn, seed, 2))
  expect ours.map(outcome => outcome.luck()) == theirs.map(outcome => outcome.luck())
}

test "the records alone give every standing" (rules: Rules, guests: Guests, seed: u16) {
  var standings = [0; seats]
  for outcome in season(rules, guests, seed, 4) {
    for record in outcome.records {
      if record.event is :was_asked(meeting) {
        expect meeting.own_standing == standings[record.who]
        expect meeting.asker_standing == standings[meeting.asker]
      }

      standings[record.who] += record.change()
      expect record.standing == standings[record.who]
    }

    for seat, standing in standings { expect outcome.population.board.standing(seat) == standing }
  }
}

// Under no rules, a discerner and a helper differ only in reports, which then change nothing.
test "a true strategy that doesn't show in conduct changes nothing for anyone else" (
  seed: u16,
  who: Resident,
) {
  var schedule = draw(:number(seed), 1)
  for edit encounter in schedule.encounters { encounter.misreads_name = false }

  var one = Population.new(), other = Population.new()
  one.minds[who] = Mind.new(:helper)
  other.minds[who] = Mind.new(:discerner)
  lawless = Policy { from_night: 1, rules: [] }
  (first, second) =
    (play(one, lawless, empty_inn, schedule), play(other, lawless, empty_inn, schedule))
  expect first.meetings() == second.meetings()
  for resident in 0..residents {
    expect resident == who or first.population.minds[resident] == second.population.minds[resident]
  }
}

// The records that others could have seen, which leave out one resident's changes of strategy.
fn Outcome.without_thoughts_of(self, who: Resident) -> List<Record> {
  @records.filter(record => record.who != who or record.event is not :copied(_) | :had_whim)
}

// Two towns differ in one resident's mind. Each meeting in which that shows is taken out of the
// schedule, and then nobody else may be able to tell the towns apart.
test "under any rules, a true strategy reaches others only through its owner's conduct" (
  rules: Rules,
  guests: Guests,
  seed: u16,
) {
  var schedule = draw(:number(seed), 3)
  schedule.encounters.retain(encounter => takes_place(guests, encounter))
  who = Resident.of(schedule.watches[0].neighbor) else panic("the first watch is of a resident")
  one = season(rules, guests, seed, 2)[1].population
  var other = copy one
  other.minds[who] = Mind.new(each(Strategy.all))

  policy = Policy { from_night: 1, rules }
  loop {
    (first, second) = (play(one, policy, guests, schedule), play(other, policy, guests, schedule))
    (ours, theirs) = (first.without_thoughts_of(who), second.without_thoughts_of(who))
    if ours == theirs {
      for seat in 0..residents {
        expect seat == who or first.population.minds[seat] == second.population.minds[seat]
      }

      return
    }

    var alike = 0
    while ours.get(alike) == theirs.get(alike) { alike += 1 }
    parted = [ours, theirs].filter_map(records => records.get(alike))
    is_their_choice = parted.all(record => record.who == who and record.event is :was_asked(_))
    is_their_report = parted.any(record => record.who == who and record.event is :made_report(_))
    expect is_their_choice or is_their_report

    met = ours[..alike].count(record => record.event is :was_asked(_))
    _ = schedule.encounters.remove(if is_their_choice { met } else { met - 1 })
  }
}

test "the figures count every shunning that the records call wrongful, even with visitors" {
  for outcome in season(stern, [Script { moves: [:refuse] }; beds], 1, 3) {
    wrongs = outcome.meetings().filter(((_, meeting)) => meeting.is_wrongful_shunning)
    summed = summary.summarize(Population.new(), outcome)
    expect summed.tally.meetings == 240 and summed.tally.wrongful_shunnings == wrongs.size > 0
    expect summed.fortunes.sum(fortune => fortune.times_wrongly_shunned) == wrongs.size
  }
}

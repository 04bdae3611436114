// These tests break each rule in `State.rules` on purpose. The routes never do, so nothing else
// would notice if a rule were weakened.

fn hosted_by(host: Str) -> Tournament {
  Tournament {
    terms: Terms {
      host,
      name: "Cup",
      nights: 3,
      night_seconds: 1,
      seed: :number(7),
      is_seed_chosen: true,
    },
  }
}

fn town_of(governor: Str) -> Town { Town { tournament: "cup", governor, name: "Elm" } }

// Ann hosts the tournament "cup", in which Bob governs "elm".
fn sample() -> State {
  var state = State {}
  state.tournaments.insert("cup", hosted_by("ann"))
  state.towns.insert("elm", town_of("bob"))
  state
}

const present = Moment.epoch()

fn is_allowed(before: State, user_id: Str, make_edit: fn(edit State)) -> Bool {
  var after = copy before, tx = saved_state.fake_tx(user_id, present)
  make_edit(edit after)
  saved_state.run_rules(before, after, edit tx)
  tx.broken_rule is none
}

test "a tournament keeps the terms that its host gave it" {
  expect is_allowed(sample(), "bob", state => state.tournaments.insert("new", hosted_by("bob")))
  expect not is_allowed(sample(), "bob", state => state.tournaments.insert("new", hosted_by("ann")))
  expect not is_allowed(sample(), "ann", state => state.tournaments.remove("cup"))
  expect not is_allowed(sample(), "ann", state => {
    _ = state.tournaments.update("cup", cup => { cup.terms.seed = :number(8) })
  })
}

test "a new tournament's secret seed has 128 bits, and a stored one keeps its number" {
  var cup = hosted_by("bob")
  cup.terms.seed = each(Seed.number(7), :hex("0123456789abcdef0123456789abcdef"))
  cup.terms.is_seed_chosen = each(false, true)
  expect (cup.terms.is_seed_chosen or cup.terms.seed != :number(7))
    == is_allowed(sample(), "bob", state => state.tournaments.insert("new", cup))

  var before = State {}
  before.tournaments.insert("cup", cup)
  expect is_allowed(before, "bob", state => set_phase(edit state, running))
}

test "a player hosts at most 200 tournaments" {
  count = each(200, 201)
  expect (count == 200) == is_allowed(sample(), "bob", state => {
    for i in 0..count { state.tournaments.insert("{i}", hosted_by("bob")) }
  })
}

test "a town stays with its founder, in its tournament" {
  expect is_allowed(sample(), "cy", state => state.towns.insert("oak", town_of("cy")))
  expect not is_allowed(sample(), "ann", state => state.towns.insert("oak", town_of("cy")))
  expect not is_allowed(sample(), "cy", state => state.towns.put("elm", town_of("cy")))
  expect not is_allowed(sample(), "bob", state => state.towns.remove("elm"))
}

test "a new name can't disturb the line that it's on, and a stored one stays as it is" {
  name: Name = each("Elm Ash", "Elm\nAsh", "Elm\u{202e}hsA", "Elm\u{2066}")
  var cup = hosted_by("cy")
  cup.terms.name = name
  town = Town { ..town_of("cy"), name }
  is_plain = name == "Elm Ash"
  expect is_plain == is_allowed(sample(), "cy", state => state.tournaments.insert("new", cup))
  expect is_plain == is_allowed(sample(), "cy", state => state.towns.insert("oak", town))
  expect is_plain == is_allowed(sample(), "bob", state => {
    _ = state.towns.update("elm", elm => { elm.name = name })
  })

  var before = State {}
  before.tournaments.insert("cup", cup)
  before.towns.insert("elm", town)
  expect is_allowed(before, "", state => {
    set_nights_played(edit state, 1)
    add_night(edit state, "elm", 1)
    state.summaries.put(("elm", 1), Summary { tally: Tally { helps: 5 }, fortunes: [] })
    set_helps(edit state, 5)
  })
}

test "only a governor writes a town's rules, and only for nights to come" {
  var before = sample()
  _ = before.tournaments.update("cup", cup => { cup.nights_played = 1 })
  (writer, night) = (each("ann", "bob", ""), each(1, 2))
  expect (writer == "bob" and night == 2) == is_allowed(before, writer, state => {
    state.lawbooks.put(("elm", night), Lawbook { rules: [] })
  })
}

fn set_nights_played(edit state: State, nights: Size) {
  _ = state.tournaments.update("cup", cup => { cup.nights_played = nights })
}

fn add_night(edit state: State, town: Str, night: Int) {
  state.chronicles.put((town, night), Chronicle { records: [] })
  state.summaries.put((town, night), Summary { tally: Tally {}, fortunes: [] })
}

test "nights are played in order, and in every town at once" {
  var before = sample()
  before.towns.insert("oak", town_of("cy"))
  (night, skips_oak) = (each(1, 2), each(false, true))
  expect (night == 1 and not skips_oak) == is_allowed(before, "", state => {
    set_nights_played(edit state, night)
    add_night(edit state, "elm", night)
    if not skips_oak { add_night(edit state, "oak", night) }
  })
}

const running: Phase = :running(present + 1s)

fn set_phase(edit state: State, phase: Phase) {
  _ = state.tournaments.update("cup", cup => { cup.phase = phase })
}

test "a tournament is started once, by its host, and ends with its last night" {
  expect is_allowed(sample(), "ann", state => set_phase(edit state, running))
  expect not is_allowed(sample(), "bob", state => set_phase(edit state, running))
  expect not is_allowed(sample(), "bob", state => {
    state.tournaments.insert("new", Tournament { ..hosted_by("bob"), nights_played: 1 })
  })

  var before = sample()
  (night, phase) = (each(2, 3), each(Phase.open, running, :finished))
  set_phase(edit before, :running(present))
  set_nights_played(edit before, night - 1)
  expect (phase == if night == 3 { :finished } else { running })
    == is_allowed(before, "", state => {
      set_nights_played(edit state, night)
      add_night(edit state, "elm", night)
      set_phase(edit state, phase)
    })
}

test "a night moves the timetable only if it's more than half a night late" {
  (late, next) = each((0ms, 1s), (500ms, 1s), (501ms, 1501ms), (24h, 24h + 1s))
  expect hosted_by("ann").phase_after(due: present, now: present + late) == :running(present + next)
}

test "no night is played before its time, and the next is set at least half a night ahead" {
  var before = sample()
  (due_in, next_in) = (each(-1h, 0s, 1ms), each(-1s, 0s, 499ms, 500ms, 1s))
  set_phase(edit before, :running(present + due_in))
  expect (due_in <= 0s and next_in >= 500ms) == is_allowed(before, "", state => {
    set_nights_played(edit state, 1)
    add_night(edit state, "elm", 1)
    set_phase(edit state, :running(present + next_in))
  })

  // Nor can a night be brought forward without playing one.
  expect (next_in == due_in or next_in >= 500ms)
    == is_allowed(before, "ann", state => set_phase(edit state, :running(present + next_in)))
}

fn set_helps(edit state: State, helps: Int) {
  _ = state.towns.update("elm", elm => { elm.tally.helps = helps })
}

test "a town's score is the sum of its nights" {
  var before = sample()
  set_helps(edit before, 10)
  expect not is_allowed(before, "bob", state => set_helps(edit state, 11))
  expect not is_allowed(before, "cy", state => {
    state.towns.insert("oak", Town { ..town_of("cy"), tally: Tally { helps: 1 } })
  })

  total = each(5, 10, 15, 20)
  expect (total == 15) == is_allowed(before, "", state => {
    set_nights_played(edit state, 1)
    add_night(edit state, "elm", 1)
    state.summaries.put(("elm", 1), Summary { tally: Tally { helps: 5 }, fortunes: [] })
    if total != 10 { set_helps(edit state, total) }
  })
}

test "a town's people and history change only by playing the next night" {
  var before = sample()
  set_nights_played(edit before, 1)
  add_night(edit before, "elm", 1)
  expect not is_allowed(before, "", state => state.chronicles.remove(("elm", 1)))
  expect not is_allowed(before, "", state => state.summaries.remove(("elm", 1)))
  expect not is_allowed(before, "", state => add_night(edit state, "elm", 2))
  expect not is_allowed(before, "", state => state.populations.put("elm", Population.new()))
}

fn visit_from(sender: Str) -> Visit { Visit { sender, script: Script { moves: [:help] } } }

test "only rivals send visitors, a few each, for the next night" {
  var before = sample()
  for name in ["cy", "di", "ed", "flo"] { before.towns.insert(name, town_of(name)) }
  before.towns.insert("far", Town { tournament: "another", governor: "bob", name: "Far" })

  (user, sender) = (each("bob", "cy"), each("elm", "cy", "far"))
  (night, bed) = (each(0, 1, 2), each(2, 3))
  expect (user == "bob" and sender == "elm" and night == 1 and bed == 2)
    == is_allowed(before, user, state => {
      state.visits.insert(("cy", night, bed), visit_from(sender))
    })

  count = each(3, 4)
  expect (count == 3) == is_allowed(before, "bob", state => {
    for town in ["cy", "di", "ed", "flo"][..count] {
      state.visits.insert((town, 1, 0), visit_from("elm"))
    }
  })
}

test "a night that's been played stays played, with its visitors" {
  var before = sample()
  before.towns.insert("oak", town_of("cy"))
  before.visits.insert(("oak", 1, 0), visit_from("elm"))
  set_nights_played(edit before, 1)
  expect is_allowed(before, "bob", state => state.visits.insert(("oak", 2, 0), visit_from("elm")))
  expect not is_allowed(before, "ann", state => set_nights_played(edit state, 0))
  expect not is_allowed(before, "bob", state => state.visits.remove(("oak", 1, 0)))
  expect not is_allowed(before, "bob", state => {
    state.visits.put(("oak", 1, 0), Visit { sender: "elm", script: Script { moves: [:refuse] } })
  })
}

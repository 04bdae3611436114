import ./events { Choice, Meeting, Report }
import ./policy { Rule }
import ./seats { residents }

const strict = Policy {
  from_night: 1,
  rules: [
    Rule { when: :helped, own: none, other: none, points: 1, lasts: 1 },
    Rule { when: :refused, own: none, other: none, points: -2, lasts: 2 },
    Rule { when: :was_reported, own: none, other: :bad, points: 0 },
    Rule { when: :was_reported, own: none, other: none, points: -3 },
  ],
}

const lawless = Policy { from_night: 2, rules: [] }

fn meeting(choice: Choice, seen_as: Choice) -> Meeting {
  Meeting {
    asker: 1,
    own_standing: 0,
    asker_standing: 0,
    misread_name: false,
    choice,
    seen_as,
    is_witnessed: true,
    is_wrongful_shunning: false,
  }
}

fn after(who: Seat, happenings: [Event]) -> Ledger {
  var ledger = Ledger.open(1, strict, Board.new())
  for event in happenings {
    if event is not :expired(_) { ledger.record(who, event) }
  }

  ledger
}

fn accused_by(other_standing: Int, basis: events.Basis) -> Event {
  :was_reported(Report { other: 1, own_standing: 0, other_standing, basis })
}

test "the rules go by what the town saw, and not by what happened" {
  expect after(0, [:was_asked(meeting(:helped, :refused))]).board.standing(0) == -2
  expect after(0, [:was_asked(meeting(:refused, :helped))]).board.standing(0) == 1

  unseen = Meeting { ..meeting(:refused, :refused), is_witnessed: false }
  expect after(0, [:was_asked(unseen)]).records[0].mark is none
}

test "a rule of no points excuses an act from later rules" {
  ledger = after(0, [accused_by(-1, :fair), accused_by(0, :fair)])
  expect ledger.records.map(record => record.standing) == [0, -3]
  expect ledger.records[1].mark is some(Mark { night: 1, event: 1, policy: 1, rule: 3, .. })
}

test "a mark lasts as long as its rule said, whatever the rules say later" {
  first = after(0, [:was_asked(meeting(:helped, :helped)), :was_asked(meeting(:refused, :refused))])
  second = Ledger.open(2, lawless, first.board)
  third = Ledger.open(3, lawless, second.board)
  expect [first, second, third].map(ledger => ledger.board.standing(0)) == [-1, -2, 0]
  expect third.records is [Record { event: :expired(Mark { event: 1, rule: 1, .. }), .. }]
}

test "a visitor's marks don't pass to the next guest in their bed" {
  first = after(residents, [:was_asked(meeting(:refused, :refused))])
  expect first.board.standing(residents) == -2
  expect Ledger.open(2, strict, first.board).board.standing(residents) == 0
}

test "a bad name is a wrong only if the deserved marks wouldn't give one" {
  refusal = meeting(:refused, :refused)
  undeserved: Event = each(
    :was_asked(meeting(:helped, :refused)),
    :was_asked(Meeting { ..refusal, misread_name: true }),
    :was_asked(Meeting { ..refusal, asker_standing: -1 }),
    accused_by(0, :lie),
  )

  help: Event = :was_asked(meeting(:helped, :helped))
  expect after(0, [undeserved]).board.is_wronged(0)
  expect not after(0, [undeserved, :was_asked(refusal)]).board.is_wronged(0)
  expect after(0, [undeserved, :was_asked(refusal), help, help]).board.is_wronged(0)
  expect not after(0, [undeserved, help, help, help]).board.is_wronged(0)
}

test "of the four refusals, only that of a good name that was read rightly deserves a penalty" {
  (asker_standing, misread_name) = (each(0, -1), each(false, true))
  refusal = Meeting { ..meeting(:refused, :refused), asker_standing, misread_name }
  is_deserved = asker_standing == 0 and not misread_name
  expect after(0, [:was_asked(refusal)]).board.is_wronged(0) == not is_deserved
  expect after(0, [accused_by(0, refusal.true_basis())]).board.is_wronged(0) == not is_deserved
}

import ./events { Report }
import ./ledger { Board, Ledger }

const first = Policy {
  from_night: 1,
  rules: [
    Rule { when: :helped, own: none, other: none, points: 1 },
    Rule { when: :refused, own: none, other: none, points: -2, lasts: 1 },
  ],
}

const second = Policy { from_night: 2, rules: [] }

fn misread_help() -> Ledger {
  var ledger = Ledger.open(1, first, Board.new())
  ledger.record(0, :was_asked(Meeting {
    asker: 1,
    own_standing: 0,
    asker_standing: -1,
    misread_name: true,
    choice: :helped,
    seen_as: :refused,
    is_witnessed: true,
    is_wrongful_shunning: false,
  }))

  ledger
}

test "a story gives the truth, what the town saw, and the rule" {
  story = tell(misread_help().records[0], 1, 0, [first])
  expect (story.id, story.who, story.kind, story.standing) == ("1.1", "Ada", "refused", -2)
  expect story.text
    == "Ada helped Bram, who had a bad name. Ada mistook it for a good one. It looked as if Ada refused."

  expect story.change is some(Change { points: -2, marked_at: "1.1", rule_number: 2, .. })
}

test "an expiry names the event and the rule that gave the mark, though the rules have changed" {
  story = tell(Ledger.open(2, second, misread_help().board).records[0], 2, 0, [first, second])
  expect story.text == "Ada's mark of -2 from night 1 expired." and story.standing == 0
  expect story.change == some(Change {
    points: 2,
    marked_at: "1.1",
    policy_from_night: 1,
    rule_number: 2,
    rule: first.rules[1],
    expires_on_night: 2,
  })
}

test "both sides of a report name the other, and say what really lay behind it" {
  (basis, truth) = each(
    (Basis.fair, "The report was true."),
    (Basis.justified_refusal, "The refusal was real, but the reporter had a bad name."),
    (Basis.misunderstanding, "It was a misunderstanding."),
    (Basis.lie, "The report was a lie."),
  )

  report = Report { other: 1, own_standing: 0, other_standing: 0, basis }
  sides: List<Event> = [:made_report(report), :was_reported(report)]
  told = sides.map(event => tell(Record { who: 0, event, mark: none, standing: 0 }, 1, 0, [first]))
  expect told.all(story => story.who == "Ada" and story.other == some("Bram"))
  expect told.map(story => (story.kind, story.text)) == [
    ("made_report", "Ada reported Bram. {truth}"),
    ("was_reported", "Ada was reported by Bram. {truth}"),
  ]
}

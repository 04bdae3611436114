const forgiving = Policy {
  from_night: 1,
  rules: [
    Rule { when: :refused, own: none, other: :bad, points: 0 },
    Rule { when: :refused, own: :good, other: none, points: -1 },
    Rule { when: :refused, own: none, other: none, points: -2 },
  ],
}

test "the first rule that covers an act decides it" {
  expect forgiving.rule_for(Act { deed: :refused, own: :good, other: :bad }) == some(0)
  expect forgiving.rule_for(Act { deed: :refused, own: :good, other: :good }) == some(1)
  expect forgiving.rule_for(Act { deed: :refused, own: :bad, other: :good }) == some(2)
  expect forgiving.rule_for(Act { deed: :helped, own: :good, other: :good }) is none
}

test "a rule that's out of range can't be read" {
  expect json.try_decode<NewRule>(`{"when":"helped","points":10,"lasts":14}`) is not none
  expect json.try_decode<NewRule>(
    each(
      `{"when":"helped","points":11}`,
      `{"when":"helped","points":1,"lasts":0}`,
      `{"when":"helped","points":1,"lasts":15}`,
      `{"when":"sneezed","points":1}`,
    )
  ) is none
}

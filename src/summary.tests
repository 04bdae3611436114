test "tallies add up, and a wrongful shunning costs as much as a help earns" {
  first = Tally { meetings: 240, helps: 100, wrongful_shunnings: 7 }
  both = first.plus(Tally { meetings: 240, helps: 61, wrongful_shunnings: 200 })
  expect both == Tally { meetings: 480, helps: 161, wrongful_shunnings: 207 }
  expect (first.score(), both.score()) == (93, -46)
  expect (first.cooperation_rate(), both.cooperation_rate()) == (some(0.417), some(0.335))
  expect Tally {}.cooperation_rate() is none
}

test "tallies with the same score share a rank, and the next rank is skipped" {
  tallies = [Tally { helps: 5 }, Tally { helps: 9, wrongful_shunnings: 2 }, Tally { helps: 7 }]
  expect tallies.map(tally => tally.rank_among(tallies)) == [3, 1, 1]
}

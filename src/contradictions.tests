import ../share/advice { rinsing }

// The rulings by which the first of each pair beats the second.
pub fn rulings_for(wins: [(Instruction, Instruction)]) -> Rulings {
  Map.of(wins, ((winner, loser)) => {
    about = find([winner, loser])[0]
    (about.pair(), Ruling { about, winner: winner.stance })
  })
}

test "each pair that disagrees is found once" {
  all = [
    rinsing("a", :avoid, 0, 24), rinsing("b", :do, 2, 48), rinsing("c", :avoid, 30, 40),
    rinsing("d", :do, 24, 30),
  ]
  expect find(all).map(it => it.pair()) == [("b", "a", "one_visit"), ("b", "c", "one_visit")]
}

test "a ruling is reopened by a new revision of either instruction" {
  (rinse, rest) = (rinsing("a", :do, 2, 48), rinsing("b", :avoid, 0, 24))
  rulings = rulings_for([(rest, rinse)])
  ruled = Contradiction { to_do: rinse, to_avoid: rest }
  expect ruled.status(Map(), []) is :open and ruled.status(rulings, []) is :settled
  expect beats(rulings, rest, rinse) and not beats(rulings, rinse, rest)

  var edited = copy ruled
  if each(true, false) { edited.to_do.revision += 1 } else { edited.to_avoid.revision += 1 }
  expect edited.status(rulings, []) is :reopened
}

test "rulings that go round in a circle are unsettled, but only when all four are read together" {
  (a, b, c, d) = (
    rinsing("a", :do, 0, 9),
    rinsing("b", :avoid, 0, 9),
    rinsing("c", :do, 0, 9),
    rinsing("d", :avoid, 0, 9),
  )
  rulings = rulings_for([(a, b), (b, c), (c, d), (d, a)])
  expect unsettled(rulings, [a, b, c, d]).size == 4
  expect unsettled(rulings, [a, b, c]).is_empty()
}

test "it isn't a circle if the four never apply at once" {
  (a, b, c, d) = (
    rinsing("a", :do, 0, 4),
    rinsing("b", :avoid, 0, 9),
    rinsing("c", :do, 4, 9),
    rinsing("d", :avoid, 0, 9),
  )
  expect unsettled(rulings_for([(a, b), (b, c), (c, d), (d, a)]), [a, b, c, d]).is_empty()
}

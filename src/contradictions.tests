import ../share/advice { one_visit, rinsing }

// The rulings by which the first of each pair beats the second.
pub fn rulings_for(wins: [(Instruction, Instruction)]) -> Rulings {
  Map.of(wins, ((winner, loser)) => {
    about = find(one_visit([winner, loser]))[0].about()
    (about.pair(), Ruling { about, winner: winner.stance })
  })
}

test "each pair that disagrees is found once" {
  all = [
    rinsing("a", :avoid, 0, 24), rinsing("b", :do, 2, 48), rinsing("c", :avoid, 30, 40),
    rinsing("d", :do, 24, 30),
  ]
  expect find(one_visit(all)).map(it => it.pair())
    == [("b", "a", "one_visit"), ("b", "c", "one_visit")]
}

test "a ruling is reopened by a new revision of either instruction" {
  (rinse, rest) = (rinsing("a", :do, 2, 48), rinsing("b", :avoid, 0, 24))
  rulings = rulings_for([(rest, rinse)])
  ruled = Clash { to_do: rinse.at_this_visit(), to_avoid: rest.at_this_visit() }
  expect ruled.status(Map(), []) is :open and ruled.status(rulings, []) is :settled
  expect beats(rulings, ruled.to_avoid, ruled.to_do)
    and not beats(rulings, ruled.to_do, ruled.to_avoid)

  var edited = copy ruled
  if each(true, false) {
    edited.to_do.written.revision += 1
  } else {
    edited.to_avoid.written.revision += 1
  }

  expect edited.status(rulings, []) is :reopened
}

test "rulings that go round in a circle are unsettled, but only when all four are read together" {
  (a, b, c, d) = (
    rinsing("a", :do, 0, 9),
    rinsing("b", :avoid, 0, 9),
    rinsing("c", :do, 0, 9),
    rinsing("d", :avoid, 0, 9),
  )
  rulings = rulings_for([(a, b), (b, c), (c, d), (d, a)])
  expect unsettled(rulings, one_visit([a, b, c, d])).size == 4
  expect unsettled(rulings, one_visit([a, b, c])).is_empty()
}

test "it isn't a circle if the four never apply at once" {
  (a, b, c, d) = (
    rinsing("a", :do, 0, 4),
    rinsing("b", :avoid, 0, 9),
    rinsing("c", :do, 4, 9),
    rinsing("d", :avoid, 0, 9),
  )
  expect unsettled(rulings_for([(a, b), (b, c), (c, d), (d, a)]), one_visit([a, b, c, d]))
    .is_empty()
}

test "a ruling counts in just its own order of visits, at any gap" {
  (rinse, rest) = (rinsing("a", :do, 0, 48), rinsing("b", :avoid, 0, 24))
  ruled = each(Order.all)
  about = Contradiction { to_do: rinse, to_avoid: rest, order: ruled }
  rulings: Rulings = Map.of([about], it => (it.pair(), Ruling { about: it, winner: :avoid }))
  gaps = [
    (0, 0, Order.one_visit), (90, 90, :one_visit), (1, 0, :do_first), (600, 90, :do_first),
    (0, 1, :avoid_first), (90, 600, :avoid_first),
  ]
  for (do_gap, avoid_gap, order) in gaps {
    both = [rinse.after(do_gap), rest.after(avoid_gap)].filter_map(it => it)
    expect beats(rulings, both[1], both[0]) == (order == ruled)
    expect unsettled(rulings, both).is_empty() == (order == ruled)
  }
}

type Minute = Int where 0 <= it <= 4

test "a pair is found between visits exactly when some gap makes the two disagree" (
  a: (Minute, Minute),
  b: (Minute, Minute),
) {
  rinse = Instruction { ..rinsing("a", :do, 0, 1), span: Span { from: a.0, until: a.0 + a.1 + 1 } }
  rest = Instruction {
    ..rinsing("b", :avoid, 0, 1),
    span: Span { from: b.0, until: b.0 + b.1 + 1 },
  }

  var expected = List<Order>()
  for (order, earlier, later) in [(Order.do_first, rinse, rest), (Order.avoid_first, rest, rinse)] {
    for gap in 1..10 {
      for minute in later.span.from..later.span.until {
        if earlier.span.has(gap + minute) and not expected.has(order) { expected.push(order) }
      }
    }
  }

  expect find_between(one_visit([rest, rinse])).map(it => it.about().order) == expected
}

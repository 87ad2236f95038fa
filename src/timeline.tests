import ../share/advice { one_visit, rinsing }
import ../share/spans { hours }
import ./contradictions { rulings_for }

fn merged(rulings: Rulings, all: [Instruction]) -> List<Track>? { merge(rulings, one_visit(all)) }

fn times_of(tracks: List<Track>?, stance: Stance) -> List<Span> {
  (tracks else panic("there's no timeline"))
    .filter(it => it.stance == stance)
    .flat_map(it => it.spans)
    .sorted_by(it => it.from)
}

test "restrictions that overlap, nest or touch become one" {
  all = [
    rinsing("a", :avoid, 0, 24), rinsing("b", :avoid, 2, 6), rinsing("c", :avoid, 48, 72),
    rinsing("d", :avoid, 12, 48), rinsing("e", :avoid, 73, 80),
  ]
  expect times_of(merged(Map(), all), :avoid) == [hours(0, 72), hours(73, 80)]
}

test "the loser gives way only while the two disagree" {
  (rinse, rest) = (rinsing("a", :do, 0, 48), rinsing("b", :avoid, 6, 24))
  expect merged(Map(), [rinse, rest]) is none
  tracks = merged(rulings_for([(rest, rinse)]), [rinse, rest])
  expect times_of(tracks, :do) == [hours(0, 6), hours(24, 48)]
    and times_of(tracks, :avoid) == [hours(6, 24)]
}

test "a ruling does nothing to a sheet that lacks its winner" {
  (rinse, rest) = (rinsing("a", :do, 0, 48), rinsing("b", :avoid, 0, 24))
  expect times_of(merged(rulings_for([(rinse, rest)]), [rest]), :avoid) == [hours(0, 24)]
}

test "beating one restriction doesn't shorten another" {
  (rinse, weak, strong) =
    (rinsing("a", :do, 0, 48), rinsing("b", :avoid, 0, 72), rinsing("c", :avoid, 0, 12))
  tracks = merged(rulings_for([(rinse, weak), (strong, rinse)]), [rinse, weak, strong])
  expect times_of(tracks, :avoid) == [hours(0, 12), hours(48, 72)]
    and times_of(tracks, :do) == [hours(12, 48)]
}

test "a note keeps its own hours, and goes if its instruction loses them all" {
  gently = Instruction { ..rinsing("a", :do, 0, 24), note: "Gently." }
  again = Instruction { ..rinsing("b", :do, 12, 48), note: "Gently." }
  loser = Instruction { ..rinsing("c", :avoid, 0, 6), note: "It stings." }
  tracks = merged(rulings_for([(gently, loser)]), [gently, again, loser, rinsing("d", :do, 6, 96)])
    else panic("it's settled")
  expect tracks.flat_map(it => it.notes) == [TimedNote { text: "Gently.", span: hours(0, 48) }]
}

type Hour = Int where 0 <= it <= 5

data Drawn { stance: Stance, from: Hour, extra: Hour, priority: u8 }

// If the dentist rules by a fixed order, each hour should follow the highest instruction for it.
test "it matches a model that goes hour by hour" (drawn: [Drawn; 6]) {
  ranked = drawn.sorted_by(it => it.priority)
  all = List.filled_by(
    6,
    i => rinsing("{i}", ranked[i].stance, ranked[i].from, ranked[i].from + ranked[i].extra + 1),
  )
  wins =
    all.flat_map(a => all.filter(b => a.id < b.id and a.contradicts(b)).map(b => (copy a, copy b)))
  tracks = merged(rulings_for(wins), all.sorted_by(it => it.span.until))
  for hour in 0..12 {
    said = Stance.all.filter(
      stance => times_of(tracks, stance).any(it => it.from <= hour * 60 < it.until)
    )
    highest = all.first_where(it => it.span.from <= hour * 60 < it.span.until)
    expect said.size <= 1 and said.first() == highest?.stance
  }
}

// `meaning` is the model's own word on which names are the same.
table Spelling | typed: Str           | meaning: Int {
  solid        | "Mouthwash"          | 0
  spaced       | "mouth wash"         | 0
  pasted       | "Mouth-\u{200b}wash" | 0
  range        | "1-2 tablets"        | 1
  wide_range   | "1 – 2 tablets"      | 1
  dozen        | "12 tablets"         | 2
}

test "it matches that model however the activities are spelled" (drawn: [(Drawn, Spelling); 6]) {
  ranked = drawn.sorted_by(it => it.0.priority)
  all = List.filled_by(6, i => {
    (it, spelling) = ranked[i]
    Instruction {
      ..rinsing("{i}", it.stance, it.from, it.from + it.extra + 1),
      activity: spelling.typed,
    }
  })

  var wins = List<(Instruction, Instruction)>()
  for i, low in all {
    for j, high in all[..i] {
      are_alike = ranked[i].1.meaning == ranked[j].1.meaning
      if are_alike and low.stance != high.stance and low.span.overlaps(high.span) {
        wins.push((high, low))
      }
    }
  }

  expect (merged(Map(), all) is not none) == wins.is_empty()
  tracks = merged(rulings_for(wins), all.sorted_by(it => it.span.until)) else panic("it's settled")
  for meaning in 0..3 {
    typed = Spelling.all.filter(it => it.meaning == meaning).map(it => Text(it.typed))
    own = tracks.filter(it => typed.has(it.activity))
    expect own.all(it => it.activity == own[0].activity)
    for hour in 0..12 {
      said = own.filter(track => track.spans.any(it => it.from <= hour * 60 < it.until))
      highest =
        all.first_where(it => typed.has(it.activity) and it.span.from <= hour * 60 < it.span.until)
      expect said.size <= 1 and said.first()?.stance == highest?.stance
    }
  }
}

// What a sheet of just two treatments would say about one activity, after each ruling that a
// dentist could make. It's a query of its own, since the list may have thousands of cases.
import server/backend { Staff }
import ../share/advice { Instruction, Stance }
import ../share/spans { Span }
import ./contradictions { Contradiction, Ruling, Rulings }
import ./state { State }
import ./timeline

pub data Preview { to_do: List<Span>, to_avoid: List<Span>, to_settle: List<Span> }
pub data Choices { if_do_wins: Preview, if_avoid_wins: Preview }

export query choices(_: Staff, db: State, do_id: Text, avoid_id: Text) -> Choices {
  about = Contradiction { to_do: db.instruction(do_id), to_avoid: db.instruction(avoid_id) }
  Choices {
    if_do_wins: once_saved(db, Ruling { about, winner: :do }),
    if_avoid_wins: once_saved(db, Ruling { about, winner: :avoid }),
  }
}

// It doesn't ask whether the treatments are published.
fn once_saved(db: State, ruling: Ruling) -> Preview {
  var rulings = db.all_rulings()
  rulings[ruling.about.pair()] = ruling
  Preview(rulings, db.all_instructions().filter(it => bears_on(it, ruling.about)))
}

fn bears_on(instruction: Instruction, about: Contradiction) -> Bool {
  Instruction { treatment_id, .. } = instruction
  (treatment_id == about.to_do.treatment_id or treatment_id == about.to_avoid.treatment_id)
    and instruction.is_about(about.to_do.activity)
}

fn Preview.new(rulings: Rulings, related: [Instruction]) -> Preview {
  to_settle = spans.union(contradictions.unsettled(rulings, related).map(it => it.span()))
  Preview {
    to_do: settled_spans(rulings, related, :do, to_settle),
    to_avoid: settled_spans(rulings, related, :avoid, to_settle),
    to_settle,
  }
}

fn settled_spans(
  rulings: Rulings,
  related: [Instruction],
  stance: Stance,
  to_settle: [Span],
) -> List<Span> {
  var left = timeline.joined_spans(rulings, related, related.filter(it => it.stance == stance))
  for span in to_settle { left = spans.without(left, span) }

  left
}

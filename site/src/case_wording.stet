// How a case and its two sides are named, in its form and in the tables of rulings.
import locale
import ../../share/advice { Stance }
import ../../share/visits { Order }
import ../../share/wording
import ../../src/rulings { Case, LastRuling, Side }
import ../../src/sheets { Source }

pub fn is_between_visits(case: Case) -> Bool { case.question.about.order != :one_visit }

// The sides of this ruling's winner and of its loser.
pub fn ranked_sides(case: Case, ruling: LastRuling) -> (Side, Side) {
  if ruling.winner is :do { (case.to_do, case.to_avoid) } else { (case.to_avoid, case.to_do) }
}

// The sides of the earlier visit and of the later one.
pub fn ordered_sides(case: Case) -> (Side, Side) { sides_in(case, case.question.about.order) }

pub fn sides_in(case: Case, order: Order) -> (Side, Side) {
  if order is :avoid_first { (case.to_avoid, case.to_do) } else { (case.to_do, case.to_avoid) }
}

pub fn visit_of(case: Case, side: Side) -> Str? {
  if not is_between_visits(case) { return none }
  if side == ordered_sides(case).0 { "earlier visit" } else { "later visit" }
}

// Between visits, both sides may have the same treatment.
pub fn name_of(case: Case, side: Side) -> Text {
  if visit_of(case, side) is some(visit) { "{side.treatment} ({visit})" } else { side.treatment }
}

pub fn title_of(case: Case) -> Text {
  (first, second) = ordered_sides(case)
  joiner = if is_between_visits(case) { ", then " } else { " and " }
  "{case.to_do.instruction.activity}: {first.treatment}{joiner}{second.treatment}"
}

pub fn ruling_text(last: LastRuling, winner: Str) -> Text {
  reason = if last.reason.is_empty() { "" } else { " “{last.reason}”" }
  "{last.dentist} ruled for {winner} on {locale.moment_date(last.at)}.{reason}"
}

pub fn circle_text(circle: [Source]) -> Text {
  spans_visits = circle.any(it => it.gap > 0)
  names: List<Text> = circle.map(it => if spans_visits {
    "{it.treatment} ({wording.visit(it.gap)})"
  } else {
    it.treatment
  })

  "{names.join(" beats ")} beats {names[0]}"
}

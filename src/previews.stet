// What a sheet of just two treatments would say about one activity, after each ruling that a
// dentist could make. It's a query of its own, since the list may have thousands of cases.
import calls
import server/backend { Staff }
import ../share/advice { Placed, Stance, is_group }
import ../share/names { is_same_activity }
import ../share/spans { Span, covers }
import ../share/tracks { Track, says }
import ../share/visits { Gap, Order, Visit }
import ./contradictions {
  Clash, Contradiction, Pair, Ruling, Rulings, all_are_ruled, beats, has_circle,
}
import ./sheets
import ./state { State }
import ./timeline { stands }

pub data Preview { to_do: List<Span>, to_avoid: List<Span>, to_settle: List<Span> }
pub data Choices { if_do_wins: Preview, if_avoid_wins: Preview }

// Between visits, it's for a sheet with one of the treatments at each, `gap` apart.
export query choices(
  _: Staff,
  db: State,
  do_id: Text,
  avoid_id: Text,
  order: Order = :one_visit,
  gap: Gap = 0,
) -> Choices {
  claim succeeds
    == (db.instructions.row(do_id) is not none
      and db.instructions.row(avoid_id) is not none
      and (order is :one_visit or gap > 0))
  claim if succeeds
      and db.instructions.row(do_id) is some(to_do)
      and db.instructions.row(avoid_id) is some(to_avoid) {
    about = Contradiction { to_do, to_avoid, order }
    identical(result.if_do_wins, once_saved(db, Ruling { about, winner: :do }, gap))
      and identical(result.if_avoid_wins, once_saved(db, Ruling { about, winner: :avoid }, gap))
  }

  if order != :one_visit and gap == 0 { fail calls.invalid("Enter a gap of a minute or more.") }
  about = Contradiction { to_do: db.instruction(do_id), to_avoid: db.instruction(avoid_id), order }
  Choices {
    if_do_wins: once_saved(db, Ruling { about, winner: :do }, gap),
    if_avoid_wins: once_saved(db, Ruling { about, winner: :avoid }, gap),
  }
}

// It doesn't ask whether the treatments are published.
fn once_saved(db: State, ruling: Ruling, gap: Gap) -> Preview {
  // So the claims of those three are true of it.
  claim identical(
    result,
    Preview(rulings_with(db, ruling), related_instructions(db, ruling.about, gap)),
  )

  Preview(rulings_with(db, ruling), related_instructions(db, ruling.about, gap))
}

fn rulings_with(db: State, ruling: Ruling) -> Rulings {
  claim every pair: Pair {
    result.get(pair)
      == if pair == ruling.about.pair() { some(ruling) } else { db.rulings.row(pair)?.ruling }
  }

  var rulings = db.all_rulings()
  rulings[ruling.about.pair()] = ruling
  rulings
}

// All that's left of what the two treatments say about the activity.
fn related_instructions(db: State, about: Contradiction, gap: Gap) -> List<Placed> {
  claim every it: Placed {
    result.has(it)
      == (db.saved_instructions().has(it.written)
        and is_party(it, about, gap)
        and it.is_about(about.to_do.activity))
  }

  // Either treatment may be the one at this visit, or both may. So both are passed as visits that
  // have a gap, since one at a gap of 0 is placed just as this visit is.
  (do_gap, avoid_gap) = about.order.gaps(gap)
  both = [
    Visit { treatment_ids: [about.to_do.treatment_id], gap: do_gap },
    Visit { treatment_ids: [about.to_avoid.treatment_id], gap: avoid_gap },
  ]
  sheets.instructions_for(db, [], both).filter(it => it.is_about(about.to_do.activity))
}

// It's from one of the two treatments, at that treatment's visit.
spec fn is_party(it: Placed, about: Contradiction, gap: Gap) -> Bool {
  do_gap = if about.order is :do_first { gap } else { 0 }
  avoid_gap = if about.order is :avoid_first { gap } else { 0 }
  (it.written.treatment_id == about.to_do.treatment_id and it.gap == do_gap)
    or (it.written.treatment_id == about.to_avoid.treatment_id and it.gap == avoid_gap)
}

spec fn is_disputed(rulings: Rulings, related: [Placed], minute: Int) -> Bool {
  any clash: Clash {
    clash.is_pending(rulings, related)
      and clash.to_do.span.has(minute)
      and clash.to_avoid.span.has(minute)
  }
}

spec fn is_advised(rulings: Rulings, related: [Placed], stance: Stance, minute: Int) -> Bool {
  any it in related {
    it.written.stance == stance and stands(rulings, related, it, minute)
  }
}

// Disputed minutes are still to settle and nothing else, and the rest have whatever stands.
spec fn Preview.is_exact(self, rulings: Rulings, related: [Placed]) -> Bool {
  every minute: Int {
    is_open = is_disputed(rulings, related, minute)
    covers(@to_settle, minute) == is_open
      and covers(@to_do, minute) == (not is_open and is_advised(rulings, related, :do, minute))
      and covers(@to_avoid, minute)
        == (not is_open and is_advised(rulings, related, :avoid, minute))
  }
}

fn Preview.new(rulings: Rulings, related: [Placed]) -> Preview {
  claim result.is_exact(rulings, related)

  to_settle = disputed_spans(rulings, related)
  Preview {
    to_do: settled_spans(rulings, related, :do, to_settle),
    to_avoid: settled_spans(rulings, related, :avoid, to_settle),
    to_settle,
  }
}

fn disputed_spans(rulings: Rulings, related: [Placed]) -> List<Span> {
  claim every minute: Int {
    covers(result, minute) == is_disputed(rulings, related, minute)
  }

  spans.union(contradictions.unsettled(rulings, related).map(it => it.span()))
}

fn settled_spans(
  rulings: Rulings,
  related: [Placed],
  stance: Stance,
  to_settle: [Span],
) -> List<Span> {
  claim every minute: Int {
    covers(result, minute)
      == (is_advised(rulings, related, stance, minute) and not covers(to_settle, minute))
  }

  var left =
    timeline.joined_spans(rulings, related, related.filter(it => it.written.stance == stance))
  for span in to_settle { left = spans.without(left, span) }

  left
}

spec fn Preview.agrees_with(self, tracks: [Track], activity: Str) -> Bool {
  every minute: Int {
    not covers(@to_settle, minute)
      and covers(@to_do, minute) == says(tracks, activity, :do, minute)
      and covers(@to_avoid, minute) == says(tracks, activity, :avoid, minute)
  }
}

// Where two treatments have a sheet, the preview of their saved ruling has just that sheet's hours.
pub proof fn agrees_with_sheet(
  db: State,
  ruling: Ruling,
  gap: Gap,
  treatment_ids: [Text],
  earlier: [Visit],
) {
  require db.rulings.row(ruling.about.pair())?.ruling == ruling
  require every it: Placed {
    sheets.is_picked(it, treatment_ids, earlier) == is_party(it, ruling.about, gap)
  }

  claim if sheets.outcome(db, treatment_ids, earlier) returns :ready(sheet)
      and once_saved(db, ruling, gap) returns preview {
    preview.agrees_with(sheet.tracks, ruling.about.to_do.activity)
  }

  if sheets.outcome(db, treatment_ids, earlier) returns :ready(sheet)
      and once_saved(db, ruling, gap) returns preview {
    (previewed, related) = (rulings_with(db, ruling), related_instructions(db, ruling.about, gap))
    (saved, chosen) = (db.all_rulings(), sheets.instructions_for(db, treatment_ids, earlier))
    one_activity_agrees(
      preview, previewed, related, sheet.tracks, saved, chosen, ruling.about.to_do.activity,
    )
  }
}

proof fn one_activity_agrees(
  preview: Preview,
  previewed: Rulings,
  related: [Placed],
  tracks: [Track],
  saved: Rulings,
  chosen: [Placed],
  activity: Str,
) {
  require preview.is_exact(previewed, related) and timeline.is_faithful(tracks, saved, chosen)
  require all_are_ruled(saved, chosen) and not has_circle(saved, chosen)
  require is_group(related, chosen, activity)
  require every pair: Pair { previewed.get(pair) == saved.get(pair) }
  claim preview.agrees_with(tracks, activity)

  prove every a: Placed {
    every b: Placed { beats(previewed, a, b) == beats(saved, a, b) }
  }

  // The sheet has no circle, and the preview only has some of its instructions.
  prove all_are_ruled(previewed, related) and not has_circle(previewed, related)
  prove every clash: Clash { not clash.is_pending(previewed, related) }
  prove every it in related {
    every minute: Int {
      stands(previewed, related, it, minute) == stands(saved, chosen, it, minute)
    }
  }

  prove every stance: Stance {
    every minute: Int {
      if is_advised(previewed, related, stance, minute) { says(tracks, activity, stance, minute) }
    }
  }

  prove every track in tracks {
    every it in chosen {
      if is_same_activity(track.activity, activity) and it.is_about(track.activity) {
        related.has(it)
      }
    }
  }

  prove every track in tracks {
    every minute: Int {
      if is_same_activity(track.activity, activity) and covers(track.spans, minute) {
        is_advised(previewed, related, track.stance, minute)
      }
    }
  }
}

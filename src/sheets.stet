// The sheet for some treatments. It's worked out afresh at each request and never saved, so it
// can't outlive a ruling. The page adds the finishing time, which the server never learns.
import server/backend { User }
import ../share/advice { Placed }
import ../share/spans { Span }
import ../share/tracks { Track, are_merged, are_readable, are_unrepeated, is_consistent }
import ../share/visits { Order }
import ./contradictions { Clash, Contradiction, Pair, Rulings }
import ./state { State }
import ./timeline

pub data Sheet { treatments: List<Text>, tracks: List<Track> }

// An unsettled contradiction, as reception is told of it.
pub data Hold { key pair: Pair, activity: Text, asked_by: Text, forbidden_by: Text, span: Span }

pub type Outcome = ready(Sheet) | held(List<Hold>) | unavailable

export query make(_: User, db: State, treatment_ids: List<Text>) -> Outcome {
  // So all of `outcome`'s claims are true of what's sent, whoever asks.
  claim succeeds and identical(result, outcome(db, treatment_ids))

  // These two harms are ruled out here as well, in case this ever does more than pass that on.
  spec chosen = instructions_for(db, treatment_ids)
  claim if succeeds and result is :ready(sheet) { is_consistent(sheet.tracks) }
  claim if succeeds and result is :ready(sheet) { timeline.always_advises(sheet.tracks, chosen) }

  // The page's proofs go on from here.
  claim if succeeds and result is :ready(sheet) { are_readable(sheet.tracks) }

  outcome(db, treatment_ids)
}

// A dentist gets the same answer as a receptionist, so not even they can print a draft.
pub fn outcome(db: State, treatment_ids: [Text]) -> Outcome {
  claim (result is not :unavailable)
    == (treatment_ids.size > 0
      and every id in treatment_ids { db.treatments.row(id)?.is_published == true })

  // Any two of its instructions that disagree have a saved ruling, as they are now.
  spec chosen = instructions_for(db, treatment_ids)
  claim if result is :ready(_) { have_saved_rulings(db, chosen) }

  // A treatment that contradicts itself is on no sheet, whatever rulings are saved.
  claim if result is :ready(_) {
    every a in chosen {
      every b in chosen {
        if a.contradicts(b) { a.written.treatment_id != b.written.treatment_id }
      }
    }
  }

  // It says just what those instructions do, after the saved rulings, and is only held for a
  // reason.
  claim if result is :ready(sheet) { timeline.is_faithful(sheet.tracks, db.all_rulings(), chosen) }
  claim if result is :ready(sheet) { are_merged(sheet.tracks) }
  claim if result is :ready(sheet) { is_consistent(sheet.tracks) }
  claim if result is :ready(sheet) { timeline.always_advises(sheet.tracks, chosen) }
  claim if result is :ready(sheet) { are_readable(sheet.tracks) }
  claim if result is :ready(sheet) {
    every track in sheet.tracks {
      timeline.has_exact_notes(track, db.all_rulings(), chosen) and are_unrepeated(track.notes)
    }
  }

  // Its heading names the treatments that were picked, and no others.
  claim if result is :ready(sheet) {
    every name: Text {
      sheet.treatments.has(name)
        == (any id in treatment_ids { db.treatments.row(id)?.name == name })
    }
  }

  claim if result is not :unavailable {
    (result is :held(_)) == (timeline.merge(db.all_rulings(), chosen) is none)
  }

  claim if result is :held(shown) { are_complete(shown, db, db.all_rulings(), chosen) }

  are_published = treatment_ids.all(id => db.treatments.get(id)?.is_published == true)
  if treatment_ids.is_empty() or not are_published { return :unavailable }

  instructions = instructions_for(db, treatment_ids)
  rulings = db.all_rulings()
  tracks = timeline.merge(rulings, instructions) else return :held(holds(db, rulings, instructions))
  proof rulings_are_saved(db, rulings, instructions)
  :ready(Sheet { treatments: db.treatment_names(treatment_ids), tracks })
}

spec fn have_saved_rulings(db: State, among: [Placed]) -> Bool {
  every a in among {
    every b in among {
      if a.written.stance is :do and a.contradicts(b) {
        order = Order(a.gap, b.gap)
        db.rulings.row((a.written.id, b.written.id, order.name))?.ruling.about
          == Contradiction { to_do: a.written, to_avoid: b.written, order }
      }
    }
  }
}

proof fn rulings_are_saved(db: State, rulings: Rulings, among: [Placed]) {
  require contradictions.all_are_ruled(rulings, among)
  require every pair: Pair { rulings.get(pair) == db.rulings.row(pair)?.ruling }
  claim have_saved_rulings(db, among)
}

pub fn instructions_for(db: State, treatment_ids: [Text]) -> List<Placed> {
  claim every it: Placed {
    result.has(it)
      == (db.saved_instructions().has(it.written)
        and it.gap == 0
        and treatment_ids.has(it.written.treatment_id))
  }

  db.all_instructions()
    .filter(it => treatment_ids.has(it.treatment_id))
    .map(it => it.at_this_visit())
}

// It has the right treatment on each side, and just the time in which the two disagree.
spec fn Hold.describes(self, db: State, clash: Clash) -> Bool {
  @pair == clash.about().pair()
    and @activity == clash.to_do.written.activity
    and db.treatments.row(clash.to_do.written.treatment_id)?.name == @asked_by
    and db.treatments.row(clash.to_avoid.written.treatment_id)?.name == @forbidden_by
    and every minute: Int {
      @span.has(minute) == (clash.to_do.span.has(minute) and clash.to_avoid.span.has(minute))
    }
}

// Reception is told of every unsettled contradiction, and of nothing else.
spec fn are_complete(shown: [Hold], db: State, rulings: Rulings, among: [Placed]) -> Bool {
  misses_nothing = every clash: Clash {
    if clash.is_pending(rulings, among) {
      any hold in shown { hold.describes(db, clash) }
    }
  }

  adds_nothing = every hold in shown {
    any clash: Clash {
      clash.is_pending(rulings, among) and hold.describes(db, clash)
    }
  }

  misses_nothing and adds_nothing
}

fn holds(db: State, rulings: Rulings, instructions: [Placed]) -> List<Hold> {
  claim are_complete(result, db, rulings, instructions)

  contradictions.unsettled(rulings, instructions).map(clash => Hold(db, clash))
}

fn Hold.new(db: State, clash: Clash) -> Hold {
  claim result.describes(db, clash)

  Hold {
    pair: clash.pair(),
    activity: clash.to_do.written.activity,
    asked_by: db.treatment_of(clash.to_do.written).name,
    forbidden_by: db.treatment_of(clash.to_avoid.written).name,
    span: clash.span(),
  }
}

// The sheet for this visit's treatments and any earlier visits'. It's worked out afresh at each
// request and never saved, so it can't outlive a ruling. The page adds the finishing times, which
// the server never learns.
import server/backend { User }
import ../share/advice { Instruction, Placed }
import ../share/spans { Minutes, Span }
import ../share/tracks { Track, are_merged, are_readable, are_unrepeated, is_consistent, says }
import ../share/visits { EarlierVisits, Gap, Order, Visit }
import ./contradictions { Clash, Contradiction, Pair, Rulings }
import ./self_contradictions { contradicts_itself }
import ./state { State }
import ./timeline

pub data Sheet { treatments: List<Text>, earlier: List<NamedVisit> = [], tracks: List<Track> }
pub data NamedVisit { key gap: Gap, treatments: List<Text>, has_ended: Bool }

// An unsettled contradiction, as reception is told of it. Its two sources are the same only if a
// treatment contradicts itself.
pub data Hold { pair: Pair, activity: Text, asked_by: Source, forbidden_by: Source, span: Span }
pub data Source { treatment: Text, gap: Gap }

pub type Outcome = ready(Sheet) | held(List<Hold>) | unavailable

export query make(
  _: User,
  db: State,
  treatment_ids: List<Text>,
  earlier: EarlierVisits = [],
) -> Outcome {
  // So all of `outcome`'s claims are true of what's sent, whoever asks.
  claim succeeds and identical(result, outcome(db, treatment_ids, earlier))

  // These two harms are ruled out here as well, in case this ever does more than pass that on.
  spec chosen = instructions_for(db, treatment_ids, earlier)
  claim if succeeds and result is :ready(sheet) { is_consistent(sheet.tracks) }
  claim if succeeds and result is :ready(sheet) { timeline.always_advises(sheet.tracks, chosen) }

  // A patient who gives up an earlier visit's sheet isn't left without its advice.
  claim if succeeds and result is :ready(sheet) {
    every visit in earlier { still_advises(sheet.tracks, db, visit) }
  } by {
    if outcome(db, treatment_ids, earlier) returns :ready(sheet) {
      prove every visit in earlier { still_advises(sheet.tracks, db, visit) } by {
        no_visit_is_dropped(sheet.tracks, db, chosen, visit)
      }
    }
  }

  // The page's proofs go on from here.
  claim if succeeds and result is :ready(sheet) { are_readable(sheet.tracks) }

  outcome(db, treatment_ids, earlier)
}

// A dentist gets the same answer as a receptionist, so not even they can print a draft.
pub fn outcome(db: State, treatment_ids: [Text], earlier: [Visit]) -> Outcome {
  claim (result is not :unavailable)
    == (treatment_ids.size > 0
      and are_published(db, treatment_ids)
      and every visit in earlier { are_published(db, visit.treatment_ids) })

  // Any two of its instructions that disagree have a saved ruling, as they are now, for the order
  // of their visits.
  spec chosen = instructions_for(db, treatment_ids, earlier)
  claim if result is :ready(_) { have_saved_rulings(db, chosen) }

  // A treatment that contradicts itself is on no sheet, whatever rulings are saved.
  claim if result is :ready(_) {
    every it in chosen { not contradicts_itself(db, it.written.treatment_id) }
  }

  // It says just what those instructions do, after the saved rulings, and is only held for a
  // reason.
  claim if result is :ready(sheet) { timeline.is_faithful(sheet.tracks, db.all_rulings(), chosen) }
  claim if result is :ready(sheet) { are_merged(sheet.tracks) }
  claim if result is :ready(sheet) { is_consistent(sheet.tracks) }
  claim if result is :ready(sheet) { timeline.always_advises(sheet.tracks, chosen) }
  claim if result is :ready(sheet) { are_readable(sheet.tracks) }
  claim if result is :ready(sheet) {
    every track in sheet.tracks {
      timeline.has_exact_notes(track, db.all_rulings(), chosen) and are_unrepeated(track.notes)
    }
  }

  // Its heading names the treatments that were picked, and no others.
  claim if result is :ready(sheet) { are_names(sheet.treatments, db, treatment_ids) }
  claim if result is :ready(sheet) {
    sheet.earlier.size == earlier.size
      and every i in 0..earlier.size { sheet.earlier[i].describes(db, earlier[i]) }
  }

  claim if result is not :unavailable {
    (result is :held(_))
      == (timeline.merge(db.all_rulings(), chosen) is none or any it in chosen {
        it.gap > 0 and contradicts_itself(db, it.written.treatment_id)
      })
  }

  claim if result is :held(shown) and timeline.merge(db.all_rulings(), chosen) is none {
    are_complete(shown, db, db.all_rulings(), chosen)
  }

  if not is_available(db, treatment_ids, earlier) { return :unavailable }

  instructions = instructions_for(db, treatment_ids, earlier)
  rulings = db.all_rulings()
  tracks = timeline.merge(rulings, instructions) else return :held(holds(db, rulings, instructions))
  proof rulings_are_saved(db, rulings, instructions)
  to_edit = self_contradictions.at_earlier_visits(db, instructions)
  if not to_edit.is_empty() { return :held(to_edit.map(clash => Hold(db, clash))) }
  prove every it in instructions { not contradicts_itself(db, it.written.treatment_id) } by {
    if it.gap == 0 {
      self_contradictions.none_at_this_visit(db, rulings, instructions, it.written.treatment_id)
    }
  }

  :ready(Sheet {
    treatments: db.treatment_names(treatment_ids),
    earlier: earlier.map(visit => NamedVisit(db, visit)),
    tracks,
  })
}

pub fn is_available(db: State, treatment_ids: [Text], earlier: [Visit]) -> Bool {
  not treatment_ids.is_empty()
    and are_published(db, treatment_ids)
    and earlier.all(visit => are_published(db, visit.treatment_ids))
}

spec fn still_advises(tracks: [Track], db: State, visit: Visit) -> Bool {
  every it in db.saved_instructions() {
    every minute: Minutes {
      is_due = it.span.from <= visit.gap + minute < it.span.until
      if visit.treatment_ids.has(it.treatment_id) and is_due {
        says(tracks, it.activity, :do, minute) or says(tracks, it.activity, :avoid, minute)
      }
    }
  }
}

proof fn no_visit_is_dropped(tracks: [Track], db: State, chosen: [Placed], visit: Visit) {
  require timeline.always_advises(tracks, chosen)
  require every it: Placed {
    if db.saved_instructions().has(it.written)
        and it.gap == visit.gap
        and visit.treatment_ids.has(it.written.treatment_id) {
      chosen.has(it)
    }
  }

  claim still_advises(tracks, db, visit)

  prove every it in db.saved_instructions() {
    if visit.treatment_ids.has(it.treatment_id) and it.after(visit.gap) is some(left) {
      chosen.has(left)
    }
  }
}

fn are_published(db: State, treatment_ids: [Text]) -> Bool {
  claim result == (every id in treatment_ids { db.treatments.row(id)?.is_published == true })

  treatment_ids.all(id => db.treatments.get(id)?.is_published == true)
}

spec fn are_names(names: [Text], db: State, treatment_ids: [Text]) -> Bool {
  every name: Text {
    names.has(name) == (any id in treatment_ids { db.treatments.row(id)?.name == name })
  }
}

spec fn NamedVisit.describes(self, db: State, visit: Visit) -> Bool {
  @gap == visit.gap
    and are_names(@treatments, db, visit.treatment_ids)
    and @has_ended == (every it in db.saved_instructions() {
      if visit.treatment_ids.has(it.treatment_id) { it.span.until <= visit.gap }
    })
}

fn NamedVisit.new(db: State, visit: Visit) -> NamedVisit {
  claim result.describes(db, visit)

  own = db.all_instructions().filter(it => visit.treatment_ids.has(it.treatment_id))
  NamedVisit {
    gap: visit.gap,
    treatments: db.treatment_names(visit.treatment_ids),
    has_ended: own.all(it => it.after(visit.gap) is none),
  }
}

spec fn have_saved_rulings(db: State, among: [Placed]) -> Bool {
  every a in among {
    every b in among {
      if a.written.stance is :do and a.contradicts(b) {
        order = Order(a.gap, b.gap)
        db.rulings.row((a.written.id, b.written.id, order.name))?.ruling.about
          == Contradiction { to_do: a.written, to_avoid: b.written, order }
      }
    }
  }
}

proof fn rulings_are_saved(db: State, rulings: Rulings, among: [Placed]) {
  require contradictions.all_are_ruled(rulings, among)
  require every pair: Pair { rulings.get(pair) == db.rulings.row(pair)?.ruling }
  claim have_saved_rulings(db, among)
}

// What's left of every visit's instructions. The oldest is first, since a sheet takes its spelling.
// A visit in `earlier` whose gap is 0 counts as part of this one.
pub fn instructions_for(db: State, treatment_ids: [Text], earlier: [Visit]) -> List<Placed> {
  claim every it: Placed {
    result.has(it)
      == (db.saved_instructions().has(it.written) and is_picked(it, treatment_ids, earlier))
  }

  claim identical(
    result[..],
    db.saved_instructions().flat_map(it => placings(it, treatment_ids, earlier)),
  )

  db.all_instructions().flat_map(instruction => placings(instruction, treatment_ids, earlier))
}

// One for each visit that has its treatment, unless it has ended.
fn placings(instruction: Instruction, treatment_ids: [Text], earlier: [Visit]) -> List<Placed> {
  claim every it: Placed {
    result.has(it) == (it.written == instruction and is_picked(it, treatment_ids, earlier))
  }

  var placed = List<Placed>()
  for done, visit in earlier {
    invariant every it: Placed {
      placed.has(it) == (it.written == instruction and is_picked(it, [], earlier[..done]))
    }

    if not visit.treatment_ids.has(instruction.treatment_id) { continue }
    if instruction.after(visit.gap) is some(left) { placed.push(left) }
  }

  if treatment_ids.has(instruction.treatment_id) { placed.push(instruction.at_this_visit()) }
  placed
}

pub spec fn is_picked(it: Placed, treatment_ids: [Text], earlier: [Visit]) -> Bool {
  (it.gap == 0 and treatment_ids.has(it.written.treatment_id)) or any visit in earlier {
    it.gap == visit.gap and visit.treatment_ids.has(it.written.treatment_id)
  }
}

// It has the right treatment and visit on each side, and just the time in which the two disagree.
spec fn Hold.describes(self, db: State, clash: Clash) -> Bool {
  @pair == clash.about().pair()
    and @activity == clash.to_do.written.activity
    and db.treatments.row(clash.to_do.written.treatment_id)?.name == @asked_by.treatment
    and db.treatments.row(clash.to_avoid.written.treatment_id)?.name == @forbidden_by.treatment
    and (@asked_by.gap, @forbidden_by.gap) == (clash.to_do.gap, clash.to_avoid.gap)
    and every minute: Int {
      @span.has(minute) == (clash.to_do.span.has(minute) and clash.to_avoid.span.has(minute))
    }
}

// Reception is told of every unsettled contradiction, and of nothing else.
spec fn are_complete(shown: [Hold], db: State, rulings: Rulings, among: [Placed]) -> Bool {
  misses_nothing = every clash: Clash {
    if clash.is_pending(rulings, among) {
      any hold in shown { hold.describes(db, clash) }
    }
  }

  adds_nothing = every hold in shown {
    any clash: Clash {
      clash.is_pending(rulings, among) and hold.describes(db, clash)
    }
  }

  misses_nothing and adds_nothing
}

fn holds(db: State, rulings: Rulings, instructions: [Placed]) -> List<Hold> {
  claim are_complete(result, db, rulings, instructions)

  contradictions.unsettled(rulings, instructions).map(clash => Hold(db, clash))
}

fn Hold.new(db: State, clash: Clash) -> Hold {
  claim result.describes(db, clash)

  Hold {
    pair: clash.pair(),
    activity: clash.to_do.written.activity,
    asked_by: Source(db, clash.to_do),
    forbidden_by: Source(db, clash.to_avoid),
    span: clash.span(),
  }
}

pub fn Source.new(db: State, placed: Placed) -> Source {
  Source { treatment: db.treatment_of(placed.written).name, gap: placed.gap }
}

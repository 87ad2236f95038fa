// The dentists' lists of contradictions.
part of rulings

// ## Within one visit

// The contradictions within one visit.
export query list(staff: Staff, db: State) -> List<Case> {
  // The dentists are shown every contradiction that they have yet to settle.
  claim succeeds and every clash: Clash {
    if clash.is_pending(db.all_rulings(), db.as_one_visit()) { asks_for_ruling(result, clash) }
  }

  rulings = db.all_rulings()
  groups = db.instructions_by_activity()
  proof pending_are_grouped(rulings, groups, db.as_one_visit())
  groups.flat_map(related => cases_among(db, staff, rulings, related))
}

fn cases_among(db: State, staff: Staff, rulings: Rulings, related: [Placed]) -> List<Case> {
  claim every clash: Clash {
    if clash.is_pending(rulings, related) { asks_for_ruling(result, clash) }
  }

  found = contradictions.find(related)
  prove every clash: Clash {
    if clash.is_pending(rulings, related) { found.has(clash) }
  }

  found.map(clash => describe(db, staff, rulings, related, clash))
}

// How many of `list`'s cases are unsettled, so it covers only one visit. The menu adds `awaited`.
export query unsettled_count(_: Staff, db: State) -> Int {
  rulings = db.all_rulings()
  db.instructions_by_activity().sum(related => contradictions.unsettled(rulings, related).size)
}

// ## Between visits

// Every ordered pair that would disagree at some gap. Whether one is in a circle depends on the
// gaps, so none is here.
export query between_visits(staff: Staff, db: State) -> List<Case> {
  claim succeeds and every about: Contradiction {
    if about.is_between_visits()
        and db.saved_instructions().has(about.to_do)
        and db.saved_instructions().has(about.to_avoid) {
      any case in result { case.question.about == about }
    }
  }

  claim succeeds and every case in result { case.question.about.is_between_visits() }

  rulings = db.all_rulings()
  between(db).map(clash => describe(db, staff, rulings, [], clash))
}

fn between(db: State) -> List<Clash> {
  claim every about: Contradiction {
    if about.is_between_visits()
        and db.saved_instructions().has(about.to_do)
        and db.saved_instructions().has(about.to_avoid) {
      any found in result { found.about() == about }
    }
  }

  claim every found in result { found.about().is_between_visits() }

  groups = db.instructions_by_activity()
  prove has_every_pair(db, groups)
  all = groups.flat_map(related => contradictions.find_between(related))
  proof groups_miss_no_order(db, groups, all)
  all
}

// The pairs between visits whose rulings still count.
export query settled_between(_: Staff, db: State) -> List<Pair> {
  db.all_rulings()
    .values()
    .filter(it => it.about.order != :one_visit and still_counts(db, it))
    .map(it => it.about.pair())
}

fn still_counts(db: State, ruling: Ruling) -> Bool {
  db.instructions.get(ruling.about.to_do.id) is some(to_do)
    and db.instructions.get(ruling.about.to_avoid.id) is some(to_avoid)
    and ruling.counts_for(to_do, to_avoid, ruling.about.order)
}

// ## For the claims

spec fn has_unsettled(cases: [Case], about: Contradiction) -> Bool {
  any case in cases { case.question.about == about and case.status != :settled }
}

spec fn asks_for_ruling(cases: [Case], clash: Clash) -> Bool { has_unsettled(cases, clash.about()) }

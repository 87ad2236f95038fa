// The dentists' lists of contradictions.
part of rulings

// ## Within one visit

// The contradictions within one visit.
export query list(staff: Staff, db: State) -> List<Case> {
  // The dentists are shown every contradiction that they have yet to settle.
  claim succeeds and every clash: Clash {
    if clash.is_pending(db.all_rulings(), db.as_one_visit()) { asks_for_ruling(result, clash) }
  }

  rulings = db.all_rulings()
  groups = db.instructions_by_activity()
  prove every clash: Clash {
    if clash.is_pending(rulings, db.as_one_visit()) {
      any related in groups { clash.is_pending(rulings, related) }
    }
  } by {
    contradictions.is_pending_in_its_group(rulings, groups, db.as_one_visit(), clash)
  }

  var cases = List<Case>()
  for done, related in groups {
    invariant every clash: Clash {
      every earlier in groups[..done] {
        if clash.is_pending(rulings, earlier) { asks_for_ruling(cases, clash) }
      }
    }

    cases.append(cases_among(db, staff, rulings, related))
  }

  cases
}

fn cases_among(db: State, staff: Staff, rulings: Rulings, related: [Placed]) -> List<Case> {
  claim every clash: Clash {
    if clash.is_pending(rulings, related) { asks_for_ruling(result, clash) }
  }

  found = contradictions.find(related)
  prove every clash: Clash {
    if clash.is_pending(rulings, related) { found.has(clash) }
  }

  found.map(clash => describe(db, staff, rulings, related, clash))
}

// How many of `list`'s cases are unsettled, so it covers only one visit. The menu adds `awaited`.
export query unsettled_count(_: Staff, db: State) -> Int {
  rulings = db.all_rulings()
  db.instructions_by_activity().sum(related => contradictions.unsettled(rulings, related).size)
}

// ## Between visits

// Every ordered pair that would disagree at some gap. Whether one is in a circle depends on the
// gaps, so none is here.
export query between_visits(staff: Staff, db: State) -> List<Case> {
  claim succeeds and every about: Contradiction {
    if about.is_between_visits()
        and db.saved_instructions().has(about.to_do)
        and db.saved_instructions().has(about.to_avoid) {
      any case in result { case.question.about == about }
    }
  }

  claim succeeds and every case in result { case.question.about.is_between_visits() }

  rulings = db.all_rulings()
  between(db).map(clash => describe(db, staff, rulings, [], clash))
}

fn between(db: State) -> List<Clash> {
  claim every about: Contradiction {
    if about.is_between_visits()
        and db.saved_instructions().has(about.to_do)
        and db.saved_instructions().has(about.to_avoid) {
      any found in result { found.about() == about }
    }
  }

  claim every found in result { found.about().is_between_visits() }

  groups = db.instructions_by_activity()
  prove every about: Contradiction {
    if about.is_between_visits()
        and db.saved_instructions().has(about.to_do)
        and db.saved_instructions().has(about.to_avoid) {
      any related in groups {
        related.has(about.to_do.at_this_visit()) and related.has(about.to_avoid.at_this_visit())
      }
    }
  }

  var all = List<Clash>()
  for done, related in groups {
    invariant every earlier in groups[..done] { contradictions.misses_no_order(all, earlier) }

    all.append(contradictions.find_between(related))
  }

  prove every related in groups {
    every about: Contradiction {
      if about.is_between_visits()
          and related.has(about.to_do.at_this_visit())
          and related.has(about.to_avoid.at_this_visit()) {
        any found in all { found.about() == about }
      }
    }
  }

  all
}

// The pairs between visits whose rulings still count.
export query settled_between(_: Staff, db: State) -> List<Pair> {
  db.all_rulings()
    .values()
    .filter(it => it.about.order != :one_visit and still_counts(db, it))
    .map(it => it.about.pair())
}

fn still_counts(db: State, ruling: Ruling) -> Bool {
  db.instructions.get(ruling.about.to_do.id) is some(to_do)
    and db.instructions.get(ruling.about.to_avoid.id) is some(to_avoid)
    and ruling.counts_for(to_do, to_avoid, ruling.about.order)
}

// ## For the claims

spec fn has_unsettled(cases: [Case], about: Contradiction) -> Bool {
  any case in cases { case.question.about == about and case.status != :settled }
}

spec fn asks_for_ruling(cases: [Case], clash: Clash) -> Bool { has_unsettled(cases, clash.about()) }

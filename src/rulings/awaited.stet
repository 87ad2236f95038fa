// What reception's requests wait on.
part of rulings

// What requests wait on, apart from what `list` already has as unsettled. That leaves pairs between
// visits, and rulings in a circle that only a request's gaps make. It's a query of its own, since
// one that takes the time is run again every few seconds.
export query awaited(staff: Staff, db: State, now: Now) -> List<Case> {
  // So between the two, the dentists are shown all that holds a request's sheet.
  claim succeeds and every it in requests.recent(db, now) {
    if has_earlier_visits(it.1) and is_available(db, it.1) { shows_holds(result, db, it.1) }
  }

  waiting = requests.recent(db, now)
    .map(it => it.1)
    .filter(it => has_earlier_visits(it) and is_available(db, it))
  if waiting.is_empty() { return [] }

  rulings = db.all_rulings()
  listed = contradictions.unsettled(rulings, db.as_one_visit()).map(it => it.about())
  var cases = List<Case>(), shown = Set.of(listed)
  for done, request in waiting {
    invariant every it in waiting[..done] { has_holds(shown, rulings, chosen_by(db, it)) }

    add_holds(edit cases, edit shown, db, staff, rulings, chosen_by(db, request))
  }

  prove every about in listed { is_listed(db, about) }
  prove every about: Contradiction {
    if shown.has(about) { is_listed(db, about) or has_unsettled(cases, about) }
  }

  prove every it in waiting { shows_holds(cases, db, it) }
  cases
}

// Adds a case for each contradiction that holds this sheet, unless it's already shown.
fn add_holds(
  edit cases: List<Case>,
  edit shown: Set<Contradiction>,
  db: State,
  staff: Staff,
  rulings: Rulings,
  chosen: [Placed],
) {
  claim has_holds(shown, rulings, chosen)
  claim grow_together(old cases, old shown, cases, shown)

  holds = contradictions.unsettled(rulings, chosen)
  for done, clash in holds {
    invariant every it in holds[..done] { shown.has(it.about()) }
    invariant grow_together(old cases, old shown, cases, shown)

    if shown.add(clash.about()) { cases.push(describe(db, staff, rulings, chosen, clash)) }
  }
}

fn has_earlier_visits(request: Request) -> Bool { not request.earlier.is_empty() }

// A request that has a withdrawn treatment waits on no ruling, since none would get it a sheet.
fn is_available(db: State, request: Request) -> Bool {
  sheets.is_available(db, request.treatment_ids, request.earlier)
}

fn chosen_by(db: State, request: Request) -> List<Placed> {
  sheets.instructions_for(db, request.treatment_ids, request.earlier)
}

// ## For the claims

spec fn shows_holds(cases: [Case], db: State, request: Request) -> Bool {
  every clash: Clash {
    if clash.is_pending(db.all_rulings(), chosen_by(db, request)) {
      has_unsettled(cases, clash.about()) or is_listed(db, clash.about())
    }
  }
}

// `list` has it as unsettled.
spec fn is_listed(db: State, about: Contradiction) -> Bool {
  any clash: Clash {
    clash.about() == about and clash.is_pending(db.all_rulings(), db.as_one_visit())
  }
}

spec fn has_holds(shown: Set<Contradiction>, rulings: Rulings, chosen: [Placed]) -> Bool {
  every clash: Clash {
    if clash.is_pending(rulings, chosen) { shown.has(clash.about()) }
  }
}

// Neither has lost anything, and whatever is newly shown has a case.
spec fn grow_together(
  old_cases: [Case],
  old_shown: Set<Contradiction>,
  cases: [Case],
  shown: Set<Contradiction>,
) -> Bool {
  every about: Contradiction {
    (if old_shown.has(about) { shown.has(about) })
      and (if has_unsettled(old_cases, about) { has_unsettled(cases, about) })
      and (if shown.has(about) { old_shown.has(about) or has_unsettled(cases, about) })
  }
}

// Why a list that's made one activity at a time misses nothing. None of this file runs.
part of rulings

proof fn pending_are_grouped(rulings: Rulings, groups: [List<Placed>], all: [Placed]) {
  require every it in all {
    any related in groups { is_group(related, all, it.written.activity) }
  }

  claim every clash: Clash {
    if clash.is_pending(rulings, all) {
      any related in groups { clash.is_pending(rulings, related) }
    }
  } by {
    if clash.is_pending(rulings, all) {
      contradictions.is_pending_in_its_group(rulings, groups, all, clash)
    }
  }
}

spec fn has_every_pair(db: State, groups: [List<Placed>]) -> Bool {
  every about: Contradiction {
    if about.is_between_visits()
        and db.saved_instructions().has(about.to_do)
        and db.saved_instructions().has(about.to_avoid) {
      any related in groups {
        related.has(about.to_do.at_this_visit()) and related.has(about.to_avoid.at_this_visit())
      }
    }
  }
}

proof fn groups_miss_no_order(db: State, groups: [List<Placed>], all: [Clash]) {
  require has_every_pair(db, groups)
  require every related in groups { contradictions.misses_no_order(all, related) }
  claim every about: Contradiction {
    if about.is_between_visits()
        and db.saved_instructions().has(about.to_do)
        and db.saved_instructions().has(about.to_avoid) {
      any found in all { found.about() == about }
    }
  }

  prove every related in groups {
    every about: Contradiction {
      if about.is_between_visits()
          and related.has(about.to_do.at_this_visit())
          and related.has(about.to_avoid.at_this_visit()) {
        any found in all { found.about() == about }
      }
    }
  }
}

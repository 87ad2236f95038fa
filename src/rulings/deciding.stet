// Saving a ruling, and taking one back.
part of rulings

// allow(mass-assignment): what was seen is only compared, and never saved.
export mutation decide(
  _: Staff,
  edit db: State,
  edit tx: Tx,
  seen: Seen<Question>,
  winner: Stance,
  reason: Note,
) {
  spec asked = seen.value.about
  spec may_be_ruled =
    asked.order != :one_visit or asked.to_do.treatment_id != asked.to_avoid.treatment_id
  claim succeeds == (seen.value.is_current(old db) and may_be_ruled)

  // It saves the winner that the dentist chose, and leaves every other ruling alone.
  claim if succeeds {
    db.rulings.row(asked.pair())?.ruling == Ruling { about: asked, winner }
  }

  claim db.rulings.differs_only_at(old db.rulings, asked.pair())

  about = still_as_seen(db, seen)
  sign(edit db, edit tx, about, winner, reason)
}

// Rules within one visit, and the same way in each of the case's other orders. Those may already
// have rulings, so they're checked too. Returns how many were saved.
// allow(mass-assignment): what was seen is only compared, and never saved.
export mutation decide_between_too(
  _: Staff,
  edit db: State,
  edit tx: Tx,
  seen: Seen<Question>,
  seen_slots: Seen<List<Slot>>,
  winner: Stance,
  reason: Note,
) -> Int {
  spec asked = seen.value.about
  spec may_be_ruled =
    asked.order is :one_visit and asked.to_do.treatment_id != asked.to_avoid.treatment_id
  claim succeeds
    == (seen.value.is_current(old db)
      and may_be_ruled
      and seen_slots.value == slots_of(old db, asked))

  // It saves all of them, or none.
  claim if fails { identical(db.rulings, old db.rulings) }
  claim if succeeds {
    every order: Order {
      between = asked.in_order(order)
      if between.is_possible() {
        db.rulings.row(between.pair())?.ruling == Ruling { about: between, winner }
      } else {
        identical(db.rulings.row(between.pair()), (old db).rulings.row(between.pair()))
      }
    }
  }

  // No ruling on another pair of instructions changes.
  claim every pair: Pair {
    if pair.0 != asked.to_do.id or pair.1 != asked.to_avoid.id {
      identical(db.rulings.row(pair), (old db).rulings.row(pair))
    }
  }

  // Nobody's ruling is lost unless this dentist saw it.
  claim every pair: Pair {
    if (old db).rulings.row(pair) is some(earlier) {
      identical(db.rulings.row(pair), some(earlier))
        or seen.value.ruling_id == earlier.id
        or seen_slots.value.any(slot => slot.ruling_id == earlier.id)
    }
  }

  about = still_as_seen(db, seen)
  if about.order != :one_visit { fail calls.invalid("That ruling is already between visits.") }
  slots = slots_of(db, about)
  seen_slots.check_unchanged(
    slots,
    message: "A ruling between visits was made or taken back while you were deciding. Read it, and then decide again.",
  )

  sign(edit db, edit tx, about, winner, reason)
  for done, slot in slots {
    invariant every order: Order {
      between = about.in_order(order)
      if order is :one_visit or slots[..done].any(it => it.order == order) {
        db.rulings.row(between.pair())?.ruling == Ruling { about: between, winner }
      } else {
        identical(db.rulings.row(between.pair()), (old db).rulings.row(between.pair()))
      }
    }

    sign(edit db, edit tx, about.in_order(slot.order), winner, reason)
  }

  1 + slots.size
}

// For a dentist who is no longer sure. Reception can't make the sheet until there's a new ruling.
// allow(mass-assignment): what was seen is only compared, and never saved.
export mutation retract(_: Staff, edit db: State, seen: Seen<Question>) {
  claim succeeds == seen.value.is_current(old db)
  claim if succeeds { db.rulings.row(seen.value.about.pair()) is none }
  claim db.rulings.differs_only_at(old db.rulings, seen.value.about.pair())

  about = still_as_seen(db, seen)
  db.rulings.remove(about.pair())
}

// Returns the contradiction as it's saved, and refuses unless that's what the dentist was shown.
fn still_as_seen(db: State, seen: Seen<Question>) -> Contradiction {
  Contradiction { to_do, to_avoid, order } = seen.value.about
  about = Contradiction {
    to_do: db.instruction(to_do.id),
    to_avoid: db.instruction(to_avoid.id),
    order,
  }

  why = if about == seen.value.about {
    "Another ruling was made or taken back while you were deciding. Read it, and then decide again."
  } else {
    "One of these instructions has just been edited. Read it again before you rule."
  }

  seen.check_unchanged(
    Question { about, ruling_id: db.rulings.get(about.pair())?.id },
    message: why,
  )
  if about.example() is none {
    fail calls.invalid("Those instructions don't contradict each other.")
  }

  about
}

fn sign(edit db: State, edit tx: Tx, about: Contradiction, winner: Stance, reason: Note) {
  if about.is_in_one_treatment() {
    fail calls.invalid("A treatment can't contradict itself. Edit or delete one of the two.")
  }

  db.rulings.put(about.pair(), SignedRuling {
    id: tx.new_id(),
    ruling: Ruling { about, winner },
    dentist_id: tx.user_id,
    at: tx.now,
    reason: Private(tx.user_id, Text(unicode.trim(reason))),
  })
}

// ## For the claims

// It's about two saved instructions that disagree, and nobody has edited or ruled on them since.
spec fn Question.is_current(self, db: State) -> Bool {
  Contradiction { to_do, to_avoid, order } = @about
  @about.is_possible()
    and db.instructions.row(to_do.id) == to_do
    and db.instructions.row(to_avoid.id) == to_avoid
    and db.rulings.row((to_do.id, to_avoid.id, order.name))?.id == @ruling_id
}

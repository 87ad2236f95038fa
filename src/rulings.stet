// The contradictions in the library, and the dentists' rulings on them.
import calls { Seen }
import unicode
import server/backend { Now, Staff, Tx }
import server/private_rows { Private }
import ../share/advice { Instruction, Note, Placed, Stance }
import ../share/spans { Span }
import ../share/visits { Gap, Order }
import ./access
import ./account
import ./contradictions { Clash, Contradiction, Pair, Ruling, Rulings, Status }
import ./requests
import ./sheets { Source }
import ./state { Request, SignedRuling, State }

// What a dentist decides on: both instructions, and the ruling that theirs would replace.
pub data Question { about: Contradiction, ruling_id: Text? }

pub data Case {
  key id: Text,
  pair: Pair,
  question: Question,
  status: Status,
  is_in_one_treatment: Bool,
  // A gap between the visits at which the two disagree, or 0 for one visit, and when they then do.
  gap: Gap,
  span: Span,
  to_do: Side,
  to_avoid: Side,
  last_ruling: LastRuling?,
  // The treatments whose rulings go round in a circle with this one, if any do.
  circle: List<Source>,
  // Where this one's ruling can be made the same way. It's empty if this is between visits itself.
  other_orders: List<OtherOrder>,
}

// An order of visits in which the two would also disagree, and the ruling that it has.
pub data OtherOrder { slot: Slot, last_ruling: LastRuling?, is_reopened: Bool }
pub data Slot { order: Order, ruling_id: Text? }

// `as_ruled` is how the instruction read at the last ruling, if it has been edited since.
pub data Side { treatment: Text, is_draft: Bool, instruction: Instruction, as_ruled: Instruction? }
pub data LastRuling { winner: Stance, dentist: Text, at: Moment, reason: Text }

// The contradictions within one visit.
export query list(staff: Staff, db: State) -> List<Case> {
  // The dentists are shown every contradiction that they have yet to settle.
  claim succeeds and every clash: Clash {
    if clash.is_pending(db.all_rulings(), db.as_one_visit()) { asks_for_ruling(result, clash) }
  }

  rulings = db.all_rulings()
  groups = db.instructions_by_activity()
  prove every clash: Clash {
    if clash.is_pending(rulings, db.as_one_visit()) {
      any related in groups { clash.is_pending(rulings, related) }
    }
  } by {
    contradictions.is_pending_in_its_group(rulings, groups, db.as_one_visit(), clash)
  }

  var cases = List<Case>()
  for done, related in groups {
    invariant every clash: Clash {
      every earlier in groups[..done] {
        if clash.is_pending(rulings, earlier) { asks_for_ruling(cases, clash) }
      }
    }

    cases.append(cases_among(db, staff, rulings, related))
  }

  cases
}

export query unsettled_count(_: Staff, db: State) -> Int {
  rulings = db.all_rulings()
  db.instructions_by_activity().sum(related => contradictions.unsettled(rulings, related).size)
}

// Every ordered pair that would disagree at some gap. Whether one is in a circle depends on the
// gaps, so none is here.
export query between_visits(staff: Staff, db: State) -> List<Case> {
  claim succeeds and every about: Contradiction {
    if about.is_between_visits()
        and db.saved_instructions().has(about.to_do)
        and db.saved_instructions().has(about.to_avoid) {
      any case in result { case.question.about == about }
    }
  }

  claim succeeds and every case in result { case.question.about.is_between_visits() }

  rulings = db.all_rulings()
  between(db).map(clash => describe(db, staff, rulings, [], clash))
}

fn between(db: State) -> List<Clash> {
  claim every about: Contradiction {
    if about.is_between_visits()
        and db.saved_instructions().has(about.to_do)
        and db.saved_instructions().has(about.to_avoid) {
      any found in result { found.about() == about }
    }
  }

  claim every found in result { found.about().is_between_visits() }

  groups = db.instructions_by_activity()
  prove every about: Contradiction {
    if about.is_between_visits()
        and db.saved_instructions().has(about.to_do)
        and db.saved_instructions().has(about.to_avoid) {
      any related in groups {
        related.has(about.to_do.at_this_visit()) and related.has(about.to_avoid.at_this_visit())
      }
    }
  }

  var all = List<Clash>()
  for done, related in groups {
    invariant every earlier in groups[..done] { contradictions.misses_no_order(all, earlier) }

    all.append(contradictions.find_between(related))
  }

  prove every related in groups {
    every about: Contradiction {
      if about.is_between_visits()
          and related.has(about.to_do.at_this_visit())
          and related.has(about.to_avoid.at_this_visit()) {
        any found in all { found.about() == about }
      }
    }
  }

  all
}

// The pairs between visits whose rulings still count.
export query settled_between(_: Staff, db: State) -> List<Pair> {
  db.all_rulings()
    .values()
    .map(it => it.about)
    .filter(about => {
      about.order != :one_visit
        and db.instructions.get(about.to_do.id) == about.to_do
        and db.instructions.get(about.to_avoid.id) == about.to_avoid
    })
    .map(about => about.pair())
}

// What requests wait on, apart from what `list` already has as unsettled. That leaves pairs between
// visits, and rulings in a circle that only a request's gaps make. It's a query of its own, since
// one that takes the time is run again every few seconds.
export query awaited(staff: Staff, db: State, now: Now) -> List<Case> {
  // So between the two, the dentists are shown all that holds a request's sheet.
  claim succeeds and every it in requests.recent(db, now) {
    if spans_visits(db, it.1) { shows_holds(result, db, it.1) }
  }

  waiting = requests.recent(db, now).map(it => it.1).filter(it => spans_visits(db, it))
  if waiting.is_empty() { return [] }

  rulings = db.all_rulings()
  listed = contradictions.unsettled(rulings, db.as_one_visit()).map(it => it.about())
  var cases = List<Case>(), shown = Set.of(listed)
  for done, request in waiting {
    invariant every it in waiting[..done] { has_holds(shown, rulings, chosen_by(db, it)) }

    add_holds(edit cases, edit shown, db, staff, rulings, chosen_by(db, request))
  }

  prove every about in listed { is_listed(db, about) }
  prove every about: Contradiction {
    if shown.has(about) { is_listed(db, about) or has_unsettled(cases, about) }
  }

  prove every it in waiting { shows_holds(cases, db, it) }
  cases
}

// Adds a case for each contradiction that holds this sheet, unless it's already shown.
fn add_holds(
  edit cases: List<Case>,
  edit shown: Set<Contradiction>,
  db: State,
  staff: Staff,
  rulings: Rulings,
  chosen: [Placed],
) {
  claim has_holds(shown, rulings, chosen)
  claim every about: Contradiction {
    (if (old shown).has(about) { shown.has(about) })
      and (if has_unsettled(old cases, about) { has_unsettled(cases, about) })
      and (if shown.has(about) { (old shown).has(about) or has_unsettled(cases, about) })
  }

  holds = contradictions.unsettled(rulings, chosen)
  for done, clash in holds {
    invariant every it in holds[..done] { shown.has(it.about()) }
    invariant every about: Contradiction {
      (if (old shown).has(about) { shown.has(about) })
        and (if has_unsettled(old cases, about) { has_unsettled(cases, about) })
        and (if shown.has(about) { (old shown).has(about) or has_unsettled(cases, about) })
    }

    if shown.add(clash.about()) { cases.push(describe(db, staff, rulings, chosen, clash)) }
  }
}

spec fn has_holds(shown: Set<Contradiction>, rulings: Rulings, chosen: [Placed]) -> Bool {
  every clash: Clash {
    if clash.is_pending(rulings, chosen) { shown.has(clash.about()) }
  }
}

fn spans_visits(db: State, request: Request) -> Bool {
  not request.earlier.is_empty() and sheets.is_available(db, request.treatment_ids, request.earlier)
}

fn chosen_by(db: State, request: Request) -> List<Placed> {
  sheets.instructions_for(db, request.treatment_ids, request.earlier)
}

spec fn shows_holds(cases: [Case], db: State, request: Request) -> Bool {
  every clash: Clash {
    if clash.is_pending(db.all_rulings(), chosen_by(db, request)) {
      has_unsettled(cases, clash.about()) or is_listed(db, clash.about())
    }
  }
}

// `list` has it as unsettled.
spec fn is_listed(db: State, about: Contradiction) -> Bool {
  any clash: Clash {
    clash.about() == about and clash.is_pending(db.all_rulings(), db.as_one_visit())
  }
}

spec fn has_unsettled(cases: [Case], about: Contradiction) -> Bool {
  any case in cases { case.question.about == about and case.status != :settled }
}

spec fn asks_for_ruling(cases: [Case], clash: Clash) -> Bool { has_unsettled(cases, clash.about()) }

fn cases_among(db: State, staff: Staff, rulings: Rulings, related: [Placed]) -> List<Case> {
  claim every clash: Clash {
    if clash.is_pending(rulings, related) { asks_for_ruling(result, clash) }
  }

  found = contradictions.find(related)
  prove every clash: Clash {
    if clash.is_pending(rulings, related) { found.has(clash) }
  }

  found.map(clash => describe(db, staff, rulings, related, clash))
}

fn describe(db: State, staff: Staff, rulings: Rulings, related: [Placed], clash: Clash) -> Case {
  // The dentist is shown the very instructions and ruling that their decision will be checked
  // against.
  claim result.question.about == clash.about()
    and result.to_do.instruction == clash.to_do.written
    and result.to_avoid.instruction == clash.to_avoid.written
  claim result.question.ruling_id == db.rulings.row(clash.pair())?.id
  claim result.last_ruling?.winner == db.rulings.row(clash.pair())?.ruling.winner
  claim result.other_orders.map(it => it.slot) == slots_of(db, clash.about())
  claim every it in result.other_orders {
    it.last_ruling?.winner
      == db.rulings.row(clash.about().in_order(it.slot.order).pair())?.ruling.winner
  }

  claim if clash.is_pending(rulings, related) { result.status != :settled }

  about = clash.about()
  signed = db.rulings.get(about.pair())
  Case {
    id: "{about.to_do.id}-{about.to_avoid.id}-{about.order.name}",
    pair: about.pair(),
    question: Question { about, ruling_id: signed?.id },
    status: clash.status(rulings, related),
    is_in_one_treatment: about.is_in_one_treatment(),
    gap: clash.gap(),
    span: about.at(clash.gap())?.span() else panic("they disagree at their own gap"),
    to_do: side(db, about.to_do, signed?.ruling.about.to_do),
    to_avoid: side(db, about.to_avoid, signed?.ruling.about.to_avoid),
    last_ruling: signed.map(it => LastRuling(db, staff, it)),
    circle: (clash.circle(rulings, related) else []).map(it => Source(db, it)),
    other_orders: slots_of(db, about).map(slot => OtherOrder(db, staff, about, slot)),
  }
}

fn LastRuling.new(db: State, staff: Staff, signed: SignedRuling) -> LastRuling {
  LastRuling {
    winner: signed.ruling.winner,
    dentist: account.name_of(db, signed.dentist_id),
    at: signed.at,
    reason: access.reason(staff.role, signed) else "",
  }
}

fn slots_of(db: State, about: Contradiction) -> List<Slot> {
  claim every slot: Slot {
    result.has(slot)
      == (about.order is :one_visit
        and slot.order != :one_visit
        and about.in_order(slot.order).is_possible()
        and slot.ruling_id
          == db.rulings.row((about.to_do.id, about.to_avoid.id, slot.order.name))?.id)
  }

  if about.order != :one_visit { return [] }
  about.orders_between()
    .map(order => Slot { order, ruling_id: db.rulings.get(about.in_order(order).pair())?.id })
}

fn OtherOrder.new(db: State, staff: Staff, about: Contradiction, slot: Slot) -> OtherOrder {
  between = about.in_order(slot.order)
  signed = db.rulings.get(between.pair())
  OtherOrder {
    slot,
    last_ruling: signed.map(it => LastRuling(db, staff, it)),
    is_reopened: signed is some(it) and it.ruling.about != between,
  }
}

fn side(db: State, instruction: Instruction, ruled: Instruction?) -> Side {
  treatment = db.treatment_of(instruction)
  Side {
    treatment: treatment.name,
    is_draft: not treatment.is_published,
    instruction,
    as_ruled: if ruled == instruction { none } else { ruled },
  }
}

// allow(mass-assignment): what was seen is only compared, and never saved.
export mutation decide(
  _: Staff,
  edit db: State,
  edit tx: Tx,
  seen: Seen<Question>,
  winner: Stance,
  reason: Note,
) {
  spec asked = seen.value.about
  spec may_be_ruled =
    asked.order != :one_visit or asked.to_do.treatment_id != asked.to_avoid.treatment_id
  claim succeeds == (seen.value.is_current(old db) and may_be_ruled)

  // It saves the winner that the dentist chose, and leaves every other ruling alone.
  claim if succeeds {
    db.rulings.row(asked.pair())?.ruling == Ruling { about: asked, winner }
  }

  claim db.rulings.differs_only_at(old db.rulings, asked.pair())

  about = still_as_seen(db, seen)
  sign(edit db, edit tx, about, winner, reason)
}

// Rules within one visit, and the same way in each of the case's other orders. Those may already
// have rulings, so they're checked too. Returns how many were saved.
// allow(mass-assignment): what was seen is only compared, and never saved.
export mutation decide_between_too(
  _: Staff,
  edit db: State,
  edit tx: Tx,
  seen: Seen<Question>,
  seen_slots: Seen<List<Slot>>,
  winner: Stance,
  reason: Note,
) -> Int {
  spec asked = seen.value.about
  spec may_be_ruled =
    asked.order is :one_visit and asked.to_do.treatment_id != asked.to_avoid.treatment_id
  claim succeeds
    == (seen.value.is_current(old db)
      and may_be_ruled
      and seen_slots.value == slots_of(old db, asked))

  // It saves all of them, or none.
  claim if fails { identical(db.rulings, old db.rulings) }
  claim if succeeds {
    every order: Order {
      between = asked.in_order(order)
      if between.is_possible() {
        db.rulings.row(between.pair())?.ruling == Ruling { about: between, winner }
      } else {
        identical(db.rulings.row(between.pair()), (old db).rulings.row(between.pair()))
      }
    }
  }

  // No ruling on another pair of instructions changes.
  claim every pair: Pair {
    if pair.0 != asked.to_do.id or pair.1 != asked.to_avoid.id {
      identical(db.rulings.row(pair), (old db).rulings.row(pair))
    }
  }

  // Nobody's ruling is lost unless this dentist saw it.
  claim every pair: Pair {
    if (old db).rulings.row(pair) is some(earlier) {
      identical(db.rulings.row(pair), some(earlier))
        or seen.value.ruling_id == earlier.id
        or seen_slots.value.any(slot => slot.ruling_id == earlier.id)
    }
  }

  about = still_as_seen(db, seen)
  if about.order != :one_visit { fail calls.invalid("That ruling is already between visits.") }
  slots = slots_of(db, about)
  seen_slots.check_unchanged(
    slots,
    message: "A ruling between visits was made or taken back while you were deciding. Read it, and then decide again.",
  )

  sign(edit db, edit tx, about, winner, reason)
  for done, slot in slots {
    invariant every order: Order {
      between = about.in_order(order)
      if order is :one_visit or slots[..done].any(it => it.order == order) {
        db.rulings.row(between.pair())?.ruling == Ruling { about: between, winner }
      } else {
        identical(db.rulings.row(between.pair()), (old db).rulings.row(between.pair()))
      }
    }

    sign(edit db, edit tx, about.in_order(slot.order), winner, reason)
  }

  1 + slots.size
}

fn sign(edit db: State, edit tx: Tx, about: Contradiction, winner: Stance, reason: Note) {
  if about.is_in_one_treatment() {
    fail calls.invalid("A treatment can't contradict itself. Edit or delete one of the two.")
  }

  db.rulings.put(about.pair(), SignedRuling {
    id: tx.new_id(),
    ruling: Ruling { about, winner },
    dentist_id: tx.user_id,
    at: tx.now,
    reason: Private(tx.user_id, Text(unicode.trim(reason))),
  })
}

// For a dentist who is no longer sure. Reception can't make the sheet until there's a new ruling.
// allow(mass-assignment): what was seen is only compared, and never saved.
export mutation retract(_: Staff, edit db: State, seen: Seen<Question>) {
  claim succeeds == seen.value.is_current(old db)
  claim if succeeds { db.rulings.row(seen.value.about.pair()) is none }
  claim db.rulings.differs_only_at(old db.rulings, seen.value.about.pair())

  about = still_as_seen(db, seen)
  db.rulings.remove(about.pair())
}

// It's about two saved instructions that disagree, and nobody has edited or ruled on them since.
spec fn Question.is_current(self, db: State) -> Bool {
  Contradiction { to_do, to_avoid, order } = @about
  @about.is_possible()
    and db.instructions.row(to_do.id) == to_do
    and db.instructions.row(to_avoid.id) == to_avoid
    and db.rulings.row((to_do.id, to_avoid.id, order.name))?.id == @ruling_id
}

// Returns the contradiction as it's saved, and refuses unless that's what the dentist was shown.
fn still_as_seen(db: State, seen: Seen<Question>) -> Contradiction {
  Contradiction { to_do, to_avoid, order } = seen.value.about
  about = Contradiction {
    to_do: db.instruction(to_do.id),
    to_avoid: db.instruction(to_avoid.id),
    order,
  }

  why = if about == seen.value.about {
    "Another ruling was made or taken back while you were deciding. Read it, and then decide again."
  } else {
    "One of these instructions has just been edited. Read it again before you rule."
  }

  seen.check_unchanged(
    Question { about, ruling_id: db.rulings.get(about.pair())?.id },
    message: why,
  )
  if about.example() is none {
    fail calls.invalid("Those instructions don't contradict each other.")
  }

  about
}

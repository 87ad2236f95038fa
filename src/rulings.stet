// The contradictions in the library, and the dentists' rulings on them. This file has the Case that
// a dentist is shown, and each job has a part, whose calls are still `Server.rulings.NAME`.
part rulings/listing, rulings/awaited, rulings/deciding, rulings/lemmas

import calls { Seen }
import unicode
import server/backend { Now, Staff, Tx }
import server/private_rows { Private }
import ../share/advice { Instruction, Note, Placed, Stance, is_group }
import ../share/spans { Span }
import ../share/visits { Gap, Order }
import ./access
import ./account
import ./contradictions { Clash, Contradiction, Pair, Ruling, Rulings, Status }
import ./requests
import ./sheets { Source }
import ./state { Request, SignedRuling, State }

// What a dentist decides on: both instructions, and the ruling that theirs would replace.
pub data Question { about: Contradiction, ruling_id: Text? }

pub data Case {
  key id: Text,
  pair: Pair,
  question: Question,
  status: Status,
  is_in_one_treatment: Bool,
  // A gap between the visits at which the two disagree, or 0 for one visit, and when they then do.
  gap: Gap,
  span: Span,
  to_do: Side,
  to_avoid: Side,
  last_ruling: LastRuling?,
  // The treatments whose rulings go round in a circle with this one, if any do.
  circle: List<Source>,
  // Where this one's ruling can be made the same way. It's empty if this is between visits itself.
  other_orders: List<OtherOrder>,
}

// An order of visits in which the two would also disagree, and the ruling that it has.
pub data OtherOrder { slot: Slot, last_ruling: LastRuling?, is_reopened: Bool }
pub data Slot { order: Order, ruling_id: Text? }

// `as_ruled` is how the instruction read at the last ruling, if it has been edited since.
pub data Side { treatment: Text, is_draft: Bool, instruction: Instruction, as_ruled: Instruction? }
pub data LastRuling { winner: Stance, dentist: Text, at: Moment, reason: Text }

fn describe(db: State, staff: Staff, rulings: Rulings, related: [Placed], clash: Clash) -> Case {
  // The dentist is shown the very instructions and ruling that their decision will be checked
  // against.
  claim result.question.about == clash.about()
    and result.to_do.instruction == clash.to_do.written
    and result.to_avoid.instruction == clash.to_avoid.written
  claim result.question.ruling_id == db.rulings.row(clash.pair())?.id
  claim result.last_ruling?.winner == db.rulings.row(clash.pair())?.ruling.winner
  claim result.other_orders.map(it => it.slot) == slots_of(db, clash.about())
  claim every it in result.other_orders {
    it.last_ruling?.winner
      == db.rulings.row(clash.about().in_order(it.slot.order).pair())?.ruling.winner
  }

  claim if clash.is_pending(rulings, related) { result.status != :settled }

  about = clash.about()
  signed = db.rulings.get(about.pair())
  Case {
    id: "{about.to_do.id}-{about.to_avoid.id}-{about.order.name}",
    pair: about.pair(),
    question: Question { about, ruling_id: signed?.id },
    status: clash.status(rulings, related),
    is_in_one_treatment: about.is_in_one_treatment(),
    gap: clash.gap(),
    span: about.at(clash.gap())?.span() else panic("they disagree at their own gap"),
    to_do: side(db, about.to_do, signed?.ruling.about.to_do),
    to_avoid: side(db, about.to_avoid, signed?.ruling.about.to_avoid),
    last_ruling: signed.map(it => LastRuling(db, staff, it)),
    circle: (clash.circle(rulings, related) else []).map(it => Source(db, it)),
    other_orders: slots_of(db, about).map(slot => OtherOrder(db, staff, about, slot)),
  }
}

fn LastRuling.new(db: State, staff: Staff, signed: SignedRuling) -> LastRuling {
  LastRuling {
    winner: signed.ruling.winner,
    dentist: account.name_of(db, signed.dentist_id),
    at: signed.at,
    reason: access.reason(staff.role, signed) else "",
  }
}

fn slots_of(db: State, about: Contradiction) -> List<Slot> {
  claim every slot: Slot {
    result.has(slot)
      == (about.order is :one_visit
        and slot.order != :one_visit
        and about.in_order(slot.order).is_possible()
        and slot.ruling_id
          == db.rulings.row((about.to_do.id, about.to_avoid.id, slot.order.name))?.id)
  }

  if about.order != :one_visit { return [] }
  about.orders_between()
    .map(order => Slot { order, ruling_id: db.rulings.get(about.in_order(order).pair())?.id })
}

fn OtherOrder.new(db: State, staff: Staff, about: Contradiction, slot: Slot) -> OtherOrder {
  signed = db.rulings.get(about.in_order(slot.order).pair())
  OtherOrder {
    slot,
    last_ruling: signed.map(it => LastRuling(db, staff, it)),
    is_reopened: signed is some(it)
      and not it.ruling.counts_for(about.to_do, about.to_avoid, slot.order),
  }
}

fn side(db: State, instruction: Instruction, ruled: Instruction?) -> Side {
  treatment = db.treatment_of(instruction)
  Side {
    treatment: treatment.name,
    is_draft: not treatment.is_published,
    instruction,
    as_ruled: if ruled == instruction { none } else { ruled },
  }
}

// Finds the instructions that disagree, and works out which of those disagreements are settled.
import json { Json }
import ../share/advice { ByActivity, Instruction, Placed, Stance, is_group }
import ../share/spans { Minutes, Span, minutes_per_day, minutes_per_hour }
import ../share/visits { Gap, Order }

// Two instructions that disagree, as a dentist rules on them. Each order of visits has its own.
pub data Contradiction { to_do: Instruction, to_avoid: Instruction, order: Order = :one_visit }

pub Contradiction is Json

// The two instructions' ids and the name of their Order, which stay the same through any edit.
pub type Pair = (Text, Text, Text)

pub fn Contradiction.pair(self) -> Pair { (@to_do.id, @to_avoid.id, @order.name) }

pub fn Contradiction.in_order(self, order: Order) -> Contradiction {
  Contradiction { ..self, order }
}

// Only an older library has one of these, under two spellings. It needs an edit, and not a ruling.
pub fn Contradiction.is_in_one_treatment(self) -> Bool {
  @order is :one_visit and @to_do.treatment_id == @to_avoid.treatment_id
}

// A contradiction where it falls on a sheet. With several visits, one may fall there several times.
pub data Clash { to_do: Placed, to_avoid: Placed }

pub fn Clash.about(self) -> Contradiction {
  Contradiction {
    to_do: @to_do.written,
    to_avoid: @to_avoid.written,
    order: Order(@to_do.gap, @to_avoid.gap),
  }
}

pub fn Clash.pair(self) -> Pair { pair_of(@to_do, @to_avoid) }

fn pair_of(to_do: Placed, to_avoid: Placed) -> Pair {
  (to_do.written.id, to_avoid.written.id, Order(to_do.gap, to_avoid.gap).name)
}

// How far apart their visits are.
pub fn Clash.gap(self) -> Gap { (@to_do.gap - @to_avoid.gap).abs() }

// The time in which they disagree.
pub fn Clash.span(self) -> Span {
  @to_do.span.shared_with(@to_avoid.span) else panic("a contradiction's instructions overlap")
}

// A ruling keeps both instructions as the dentist saw them, and counts only while they're the same.
// So nothing has to remember to reopen it.
pub data Ruling { about: Contradiction, winner: Stance }

// Whether it counts for these two as they now read, in this order of visits. It takes them apart,
// since making a Contradiction would copy both, and a sheet asks this of every pair.
pub fn Ruling.counts_for(self, to_do: Instruction, to_avoid: Instruction, order: Order) -> Bool {
  not @about.is_in_one_treatment()
    and @about.order == order
    and @about.to_do == to_do
    and @about.to_avoid == to_avoid
}

pub type Rulings = Map<Pair, Ruling>
pub type Status = open | reopened | circular | settled

pub fn find(instructions: [Placed]) -> List<Clash> {
  // It misses none.
  claim every a in instructions {
    every b in instructions {
      if a.written.stance is :do and a.contradicts(b) {
        result.has(Clash { to_do: a, to_avoid: b })
      }
    }
  }

  // It makes none up.
  claim every found in result {
    instructions.has(found.to_do)
      and instructions.has(found.to_avoid)
      and found.to_do.written.stance is :do
      and found.to_do.contradicts(found.to_avoid)
  }

  groups = ByActivity(instructions)
  var all = List<Clash>()
  for done, to_do in instructions {
    invariant every a in instructions[..done] {
      every b in instructions {
        if a.written.stance is :do and a.contradicts(b) { all.has(Clash { to_do: a, to_avoid: b }) }
      }
    }

    if to_do.written.stance is not :do { continue }
    related = groups.about(to_do.written.activity)
    prove is_group(related, instructions, to_do.written.activity)
    spec earlier = all
    for compared, to_avoid in related {
      invariant every found in earlier { all.has(found) }
      invariant every b in related[..compared] {
        if to_do.contradicts(b) { all.has(Clash { to_do, to_avoid: b }) }
      }

      if to_do.contradicts(to_avoid) { all.push(Clash { to_do, to_avoid }) }
    }
  }

  all
}

// Where the two disagree on a sheet of just their visits, if they do when those are `gap` apart.
pub fn Contradiction.at(self, gap: Gap) -> Clash? {
  claim if result is some(clash) { clash.about() == self }

  (do_gap, avoid_gap) = @order.gaps(gap)
  (to_do, to_avoid) = (try @to_do.after(do_gap), try @to_avoid.after(avoid_gap))
  if Order(do_gap, avoid_gap) != @order or @to_do.stance is not :do { return none }
  if to_do.contradicts(to_avoid) { Clash { to_do, to_avoid } } else { none }
}

// The same, at a gap that's easy to think about.
pub fn Contradiction.example(self) -> Clash? {
  claim (result is not none) == @is_possible()
  claim if result is some(clash) { clash.about() == self }

  if @at(minutes_per_day) is some(clash) { return clash }
  if @at((@to_do.span.from - @to_avoid.span.from).abs()) is some(clash) { return clash }
  if @at(minutes_per_hour) is some(clash) { clash } else { @at(1) }
}

// At some gap, one minute of a sheet would have both the "do" and the "avoid".
pub spec fn Contradiction.is_possible(self) -> Bool {
  @to_do.stance is :do
    and @to_avoid.stance is :avoid
    and @to_do.is_about(@to_avoid.activity)
    and any gap: Gap {
      any minute: Minutes {
        (since_do, since_avoid) = (
          minute + if @order is :do_first { gap } else { 0 },
          minute + if @order is :avoid_first { gap } else { 0 },
        )
        gap > 0
          and @to_do.span.from <= since_do < @to_do.span.until
          and @to_avoid.span.from <= since_avoid < @to_avoid.span.until
      }
    }
}

// The orders of visits in which the same two instructions would disagree at some gap.
pub fn Contradiction.orders_between(self) -> List<Order> {
  claim every order: Order {
    result.has(order) == (order != :one_visit and @in_order(order).is_possible())
  }

  [Order.do_first, :avoid_first].filter(order => @in_order(order).example() is not none)
}

// An example of each ordered pair that would disagree between visits.
pub fn find_between(related: [Placed]) -> List<Clash> {
  claim misses_no_order(result, related)
  claim every found in result {
    found.about().is_between_visits()
      and (any it in related { it.written == found.to_do.written })
      and (any it in related { it.written == found.to_avoid.written })
  }

  related.flat_map(a => related.flat_map(b => examples_between(a.written, b.written)))
}

pub spec fn Contradiction.is_between_visits(self) -> Bool {
  opaque

  @order != :one_visit and @is_possible()
}

pub spec fn misses_no_order(all: [Clash], among: [Placed]) -> Bool {
  every a in among {
    every b in among {
      every order: Order {
        about = Contradiction { to_do: a.written, to_avoid: b.written, order }
        if about.is_between_visits() {
          any found in all { found.about() == about }
        }
      }
    }
  }
}

fn examples_between(to_do: Instruction, to_avoid: Instruction) -> List<Clash> {
  claim every order: Order {
    about = Contradiction { to_do, to_avoid, order }
    if about.is_between_visits() {
      any found in result { found.about() == about }
    }
  }

  claim every found in result {
    found.about().is_between_visits()
      and found.to_do.written == to_do
      and found.to_avoid.written == to_avoid
  }

  if to_do.stance is not :do or to_avoid.stance is not :avoid { return [] }
  [Order.do_first, :avoid_first].filter_map(
    order => Contradiction { to_do, to_avoid, order }.example()
  )
}

// There's a ruling for `winner` on just these two, as they read now, in the order of their visits.
pub spec fn is_ruled(rulings: Rulings, to_do: Placed, to_avoid: Placed, winner: Stance) -> Bool {
  order = Order(to_do.gap, to_avoid.gap)
  about = Contradiction { to_do: to_do.written, to_avoid: to_avoid.written, order }
  rulings.get((to_do.written.id, to_avoid.written.id, order.name)) == Ruling { about, winner }
}

// Whether the two disagree, and a dentist has ruled for the first. Within one visit, an instruction
// never beats one of its own treatment, whatever is saved.
pub fn beats(rulings: Rulings, winner: Placed, loser: Placed) -> Bool {
  claim result
    == (winner.contradicts(loser)
      and (winner.gap != loser.gap or winner.written.treatment_id != loser.written.treatment_id)
      and if winner.written.stance is :do {
        is_ruled(rulings, winner, loser, :do)
      } else {
        is_ruled(rulings, loser, winner, :avoid)
      })

  if not winner.contradicts(loser) { return false }
  ruled = if winner.written.stance is :do {
    ruled_for(rulings, winner, loser)
  } else {
    ruled_for(rulings, loser, winner)
  }

  ruled == winner.written.stance
}

fn ruled_for(rulings: Rulings, to_do: Placed, to_avoid: Placed) -> Stance? {
  ruling = try rulings.get(pair_of(to_do, to_avoid))
  order = Order(to_do.gap, to_avoid.gap)
  if ruling.counts_for(to_do.written, to_avoid.written, order) { ruling.winner } else { none }
}

// Four instructions for the same time, where each beats the next and the last beats the first.
// Every pair has its ruling, and yet there's no winner. Any longer circle has one of these in it.
pub spec fn is_circle(rulings: Rulings, a: Placed, b: Placed, c: Placed, d: Placed) -> Bool {
  beats(rulings, a, b)
    and beats(rulings, b, c)
    and beats(rulings, c, d)
    and beats(rulings, d, a)
    and a.span.overlaps(c.span)
    and b.span.overlaps(d.span)
}

fn circle_from(rulings: Rulings, among: [Placed], a: Placed, b: Placed) -> List<Placed>? {
  claim (result is not none) == (any c in among {
    any d in among { is_circle(rulings, a, b, c, d) }
  })

  if not beats(rulings, a, b) { return none }

  // Four visits have many more instructions than one, so each is only compared with `a` once.
  closing = among.filter(d => b.span.overlaps(d.span) and beats(rulings, d, a))
  if closing.is_empty() { return none }
  for done, c in among {
    invariant every it in among[..done] {
      every d in among { not is_circle(rulings, a, b, it, d) }
    }

    if not (a.span.overlaps(c.span) and beats(rulings, b, c)) { continue }
    for tried, d in closing {
      invariant every it in closing[..tried] { not beats(rulings, c, it) }

      if beats(rulings, c, d) { return [a, b, c, d] }
    }
  }

  none
}

// A circle that this contradiction's ruling is part of, beginning with its winner.
pub fn Clash.circle(self, rulings: Rulings, among: [Placed]) -> List<Placed>? {
  if beats(rulings, @to_do, @to_avoid) {
    circle_from(rulings, among, @to_do, @to_avoid)
  } else {
    circle_from(rulings, among, @to_avoid, @to_do)
  }
}

spec fn Clash.is_settled(self, rulings: Rulings, among: [Placed]) -> Bool {
  opaque

  has_winner = beats(rulings, @to_do, @to_avoid) or beats(rulings, @to_avoid, @to_do)
  has_winner and not any c in among {
    any d in among {
      is_circle(rulings, @to_do, @to_avoid, c, d) or is_circle(rulings, @to_avoid, @to_do, c, d)
    }
  }
}

// `among` is the instructions that it's read with, which are a sheet's or the whole library's.
pub fn Clash.status(self, rulings: Rulings, among: [Placed]) -> Status {
  claim if @to_do.written.stance is :do and @to_do.contradicts(@to_avoid) {
    (result is :settled) == @is_settled(rulings, among)
  }

  if not rulings.has(@pair()) { return :open }
  if ruled_for(rulings, @to_do, @to_avoid) is none { return :reopened }
  if @circle(rulings, among) is none { :settled } else { :circular }
}

pub spec fn all_are_ruled(rulings: Rulings, among: [Placed]) -> Bool {
  every a in among {
    every b in among {
      if a.contradicts(b) { beats(rulings, a, b) or beats(rulings, b, a) }
    }
  }
}

pub spec fn has_circle(rulings: Rulings, among: [Placed]) -> Bool {
  any a in among {
    any b in among {
      any c in among {
        any d in among { is_circle(rulings, a, b, c, d) }
      }
    }
  }
}

// Whether this is a contradiction among those instructions that a dentist still has to settle.
pub spec fn Clash.is_pending(self, rulings: Rulings, among: [Placed]) -> Bool {
  among.has(@to_do)
    and among.has(@to_avoid)
    and @to_do.written.stance is :do
    and @to_do.contradicts(@to_avoid)
    and not @is_settled(rulings, among)
}

// So whatever holds one visit's sheet is also unsettled in the whole library, which the dentists
// see.
pub proof fn stays_pending(rulings: Rulings, chosen: [Placed], all: [Placed], clash: Clash) {
  require every it in chosen { all.has(it) }
  claim if clash.is_pending(rulings, chosen) { clash.is_pending(rulings, all) }
}

pub fn unsettled(rulings: Rulings, among: [Placed]) -> List<Clash> {
  claim result.is_empty() == (all_are_ruled(rulings, among) and not has_circle(rulings, among))
  claim every it: Clash { result.has(it) == it.is_pending(rulings, among) }

  groups = ByActivity(among)
  all = find(among)
  var left = List<Clash>()
  for done, found in all {
    invariant every it: Clash {
      left.has(it) == (all[..done].has(it) and not it.is_settled(rulings, among))
    }

    related = groups.about(found.to_do.written.activity)
    proof circles_keep_to_one_activity(rulings, related, among, found)
    if found.status(rulings, related) != :settled { left.push(found) }
  }

  proof nothing_else_holds(rulings, among, left)
  left
}

proof fn nothing_else_holds(rulings: Rulings, among: [Placed], pending: [Clash]) {
  require every it: Clash { pending.has(it) == it.is_pending(rulings, among) }
  claim pending.is_empty() == (all_are_ruled(rulings, among) and not has_circle(rulings, among))

  if pending.is_empty() {
    prove every a in among {
      every b in among {
        if a.written.stance is :do and a.contradicts(b) {
          Clash { to_do: a, to_avoid: b }.is_settled(rulings, among)
        }
      }
    }

    prove all_are_ruled(rulings, among)
    prove not has_circle(rulings, among)
  } else {
    prove pending[0].is_pending(rulings, among)
  }
}

proof fn circles_keep_to_one_activity(
  rulings: Rulings,
  related: [Placed],
  all: [Placed],
  found: Clash,
) {
  require is_group(related, all, found.to_do.written.activity)
  claim found.is_settled(rulings, related) == found.is_settled(rulings, all)
}

pub proof fn is_pending_in_its_group(
  rulings: Rulings,
  groups: [List<Placed>],
  all: [Placed],
  clash: Clash,
) {
  require every it in all {
    any related in groups { is_group(related, all, it.written.activity) }
  }

  require clash.is_pending(rulings, all)
  claim any related in groups { clash.is_pending(rulings, related) }

  prove every related in groups {
    if is_group(related, all, clash.to_do.written.activity) { clash.is_pending(rulings, related) }
  } by {
    if is_group(related, all, clash.to_do.written.activity) {
      circles_keep_to_one_activity(rulings, related, all, clash)
    }
  }
}

// The proof that settled rulings leave a winner at every minute. None of this file runs.
import ../share/advice { Placed }
import ./contradictions { Rulings, all_are_ruled, beats, has_circle, is_circle }
import ./timeline { stands }

spec fn is_decided(rulings: Rulings, all: [Placed], given: Placed, minute: Int) -> Bool {
  any winner in all {
    winner.is_about(given.written.activity) and stands(rulings, all, winner, minute)
  }
}

pub spec fn is_always_decided(rulings: Rulings, all: [Placed], given: Placed) -> Bool {
  every minute: Int {
    if given.span.has(minute) { is_decided(rulings, all, given, minute) }
  }
}

spec fn is_ally(other: Placed, given: Placed, minute: Int) -> Bool {
  other.is_about(given.written.activity)
    and other.written.stance == given.written.stance
    and other.span.has(minute)
}

// At this minute, `a` beats all that `b` does.
spec fn outdoes(rulings: Rulings, all: [Placed], a: Placed, b: Placed, minute: Int) -> Bool {
  every rival in all {
    if rival.span.has(minute) and beats(rulings, b, rival) { beats(rulings, a, rival) }
  }
}

// If each of two allies beat a rival that the other lost to, the four would be a circle.
proof fn one_outdoes_the_other(rulings: Rulings, all: [Placed], a: Placed, b: Placed, minute: Int) {
  require all_are_ruled(rulings, all) and not has_circle(rulings, all)
  require all.has(a) and all.has(b)
  claim if a.span.has(minute) and is_ally(b, a, minute) {
    outdoes(rulings, all, a, b, minute) or outdoes(rulings, all, b, a, minute)
  }
}

// So one ally outdoes all of the others. This goes by induction on how many have been compared.
proof fn has_strongest_ally(
  rulings: Rulings,
  all: [Placed],
  given: Placed,
  minute: Int,
  count: Size,
) {
  require all_are_ruled(rulings, all) and not has_circle(rulings, all)
  require all.has(given) and given.span.has(minute) and count <= all.size
  claim any best in all {
    is_ally(best, given, minute) and every i in 0..count {
      if is_ally(all[i], given, minute) { outdoes(rulings, all, best, all[i], minute) }
    }
  }

  if count > 0 {
    has_strongest_ally(rulings, all, given, minute, count - 1)
    last = all[count - 1]
    prove every best in all {
      if best.span.has(minute) and is_ally(last, best, minute) {
        outdoes(rulings, all, best, last, minute) or outdoes(rulings, all, last, best, minute)
      }
    } by {
      // This is where the proof needs there to be no circle.
      one_outdoes_the_other(rulings, all, best, last, minute)
    }
  }
}

// Either the strongest ally stands, or the rival that beats it beats them all, and stands itself.
pub proof fn always_a_winner(rulings: Rulings, all: [Placed], given: Placed) {
  require all_are_ruled(rulings, all) and not has_circle(rulings, all) and all.has(given)
  claim is_always_decided(rulings, all, given)

  prove every minute: Int {
    if given.span.has(minute) { is_decided(rulings, all, given, minute) }
  } by {
    if given.span.has(minute) { has_strongest_ally(rulings, all, given, minute, all.size) }
  }
}

// Stretches of time after a treatment, and how to cut and join them.
pub const minutes_per_hour = 60
pub const minutes_per_day = 24 * minutes_per_hour

// A time, counted from the end of the treatment.
pub type Minutes = Int where 0 <= it <= 365 * minutes_per_day

// A span has its first minute but not its last, so hours 0 to 24 and 24 to 48 don't overlap.
pub data Span { from: Minutes, until: Minutes } where from < until

pub fn Span.has(self, minute: Int) -> Bool { @from <= minute < @until }

pub fn Span.overlaps(self, other: Span) -> Bool {
  claim result == (any minute: Int { @has(minute) and other.has(minute) })

  later_start = max(@from, other.from)
  @has(later_start) and other.has(later_start)
}

// The time that both have, if there's any.
pub fn Span.shared_with(self, other: Span) -> Span? {
  claim every minute: Int {
    (result is some(shared) and shared.has(minute)) == (@has(minute) and other.has(minute))
  }

  if not @overlaps(other) { return none }
  Span { from: max(@from, other.from), until: min(@until, other.until) }
}

pub fn Span.has_gap_to(self, other: Span) -> Bool { @until < other.from or other.until < @from }

pub spec fn Span.contains(self, other: Span) -> Bool {
  @from <= other.from and other.until <= @until
}

pub spec fn covers(spans: [Span], minute: Int) -> Bool {
  any span in spans { span.has(minute) }
}

pub spec fn are_separate(spans: [Span]) -> Bool {
  every i in 0..spans.size {
    every j in 0..i { spans[i].has_gap_to(spans[j]) }
  }
}

// A span can't cross a gap between those that cover it.
pub proof fn lies_in_one(spans: [Span], inner: Span) {
  require are_separate(spans)
  require every minute: Int {
    if inner.has(minute) { covers(spans, minute) }
  }

  claim any span in spans { span.contains(inner) }
  claim every span in spans { inner.overlaps(span) == span.contains(inner) }

  prove covers(spans, inner.from)
  prove every span in spans {
    not covers(spans, span.until) and not covers(spans, span.from - 1)
  }
}

// What's left of `spans` once `cut` is taken out.
pub fn without(spans: [Span], cut: Span) -> List<Span> {
  claim every minute: Int {
    covers(result, minute) == (covers(spans, minute) and not cut.has(minute))
  }

  var left = List<Span>()
  for span in spans {
    if span.from < cut.from {
      left.push(Span { from: span.from, until: min(span.until, cut.from) })
    }

    if cut.until < span.until {
      left.push(Span { from: max(span.from, cut.until), until: span.until })
    }
  }

  left
}

// Adds a span, making one of it and all those that it overlaps or touches.
fn joined(spans: [Span], added: Span) -> List<Span> {
  claim every minute: Int {
    covers(result, minute) == (covers(spans, minute) or added.has(minute))
  }

  claim if are_separate(spans) { are_separate(result) }

  var kept = List<Span>(), grown = added
  for span in spans {
    if span.has_gap_to(grown) {
      kept.push(span)
    } else {
      grown = Span { from: min(grown.from, span.from), until: max(grown.until, span.until) }
    }
  }

  kept.push(grown)
  kept
}

// The same minutes, in as few spans as will hold them.
pub fn union(spans: [Span]) -> List<Span> {
  claim every minute: Int { covers(result, minute) == covers(spans, minute) }
  claim are_separate(result)

  var merged = List<Span>()
  for span in spans { merged = joined(merged, span) }

  merged
}

// The end of the treatment, and each time at which a span starts or ends, in order.
pub fn turning_points(spans: [Span]) -> List<Minutes> {
  claim every time: Minutes {
    result.has(time) == (time == 0 or any span in spans { time == span.from or time == span.until })
  }

  claim every i in 0..result.size {
    every j in 0..i { result[j] < result[i] }
  }

  var times: List<Minutes> = [0]
  for span in spans {
    invariant every i in 0..times.size {
      every j in 0..i { times[j] != times[i] }
    }

    if not times.has(span.from) { times.push(span.from) }
    if not times.has(span.until) { times.push(span.until) }
  }

  times.sorted()
}

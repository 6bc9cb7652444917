// Stretches of time, in whole minutes since 1970.

// It includes `from` but not `until`, so one span may begin at the minute that another ends.
pub data Span { from: Int, until: Int }

pub fn just(minute: Int) -> Span { Span { from: minute, until: minute + 1 } }

pub fn Span.has(self, minute: Int) -> Bool { @from <= minute < @until }

// Whether the two have a minute in common.
pub fn Span.overlaps(self, other: Span) -> Bool {
  max(@from, other.from) < min(@until, other.until)
}

// What's left of this span once the blocked ones are taken out, in order.
pub fn Span.without(self, blocked: [Span]) -> List<Span> {
  claim every minute: Int {
    result.any(span => span.has(minute))
      == (@has(minute) and not blocked.any(span => span.has(minute)))
  }

  claim every span in result { span.overlaps(self) }

  in_order = blocked.filter(span => span.overlaps(self)).sorted_by(span => span.from)
  var free = List<Span>(), next = @from
  for done, span in in_order {
    invariant @from <= next <= max(@from, @until)
    invariant every earlier in in_order[..done] { min(earlier.until, @until) <= next }
    invariant every minute: Int {
      free.any(piece => piece.has(minute))
        == (@from <= minute < next and not in_order.any(taken => taken.has(minute)))
    }

    if next < span.from { free.push(Span { from: next, until: span.from }) }
    next = max(next, min(span.until, @until))
  }

  if next < @until { free.push(Span { from: next, until: @until }) }
  free
}

pub spec fn are_in_order(spans: [Span]) -> Bool {
  every i in 0..spans.size {
    every j in i..spans.size { spans[i].from <= spans[j].from }
  }
}

pub spec fn are_indexes_in_order(indexes: [Int], size: Int) -> Bool {
  every i in 0..indexes.size {
    every j in i..indexes.size { 0 <= indexes[i] <= indexes[j] < size }
  }
}

// The indexes in `among` whose spans overlap any of `others`, found in one pass over both.
pub fn find_overlapping(spans: [Span], among: [Int], others: [Span]) -> List<Int> {
  proved require are_in_order(spans) and are_indexes_in_order(among, spans.size)
  claim every at: Int {
    result.has(at) == (among.has(at) and others.any(other => other.overlaps(spans[at])))
  }

  in_order = others.filter(other => other.from < other.until).sorted_by(other => other.from)
  var found = List<Int>(), next = 0
  for done, at in among {
    invariant 0 <= next <= in_order.size
    invariant every ended in in_order[..next] {
      every later in among[done..] { ended.until <= spans[later].from }
    }

    invariant every i: Int {
      found.has(i) == (among[..done].has(i) and in_order.any(other => other.overlaps(spans[i])))
    }

    span = spans[at]
    while next < in_order.size and in_order[next].until <= span.from { next += 1 }
    if next == in_order.size { break }
    if in_order[next].overlaps(span) { found.push(at) }
  }

  found
}

// Stretches of time, and lists of them that are in order and don't overlap.

// A span includes its start and leaves out its end, so back-to-back spans don't overlap.
pub data Span { start: Moment, end: Moment } where start < end

pub fn Span.length(self) -> Duration { @end - @start }

// The claims about periods rest on this test, so it has a claim of its own.
pub fn Span.contains(self, inner: Span) -> Bool {
  claim result == (max(@start, inner.start) == inner.start and min(@end, inner.end) == inner.end)

  @start <= inner.start and inner.end <= @end
}

// The claims about rain and about reuse rest on this test, so it has a claim of its own.
pub fn Span.overlaps(self, other: Span) -> Bool {
  claim result == (max(@start, other.start) < min(@end, other.end))

  @start < other.end and other.start < @end
}

// Returns how much time two overlapping spans share.
pub fn Span.overlap(self, other: Span) -> Duration {
  require @overlaps(other)

  min(@end, other.end) - max(@start, other.start)
}

// Returns the time between two spans, which is 0 if they touch or overlap. The claims about the
// closest partner rest on this, so it has a claim of its own.
pub fn Span.gap(self, other: Span) -> Duration {
  claim result == max(max(@start, other.start) - min(@end, other.end), 0s)

  max(max(other.start - @end, @start - other.end), 0s)
}

// Each span ends before any later one starts, with some time between them.
pub spec fn are_apart(all: [Span]) -> Bool {
  every j in 0..all.size {
    every i in 0..j { all[i].end < all[j].start }
  }
}

// One of the spans contains all of `inner`.
pub spec fn encloses(all: [Span], inner: Span) -> Bool {
  any outer in all { outer.contains(inner) }
}

// Every part of `whole` shares some time with one of the spans.
pub spec fn is_filled(all: [Span], whole: Span) -> Bool {
  every part: Span {
    if whole.overlaps(part) {
      any span in all { span.overlaps(part) }
    }
  }
}

// Returns the time that's in both lists.
pub fn intersection(first: [Span], second: [Span]) -> List<Span> {
  proved require are_apart(first), are_apart(second)
  claim are_apart(result)
  claim every span: Span {
    if encloses(first, span) and encloses(second, span) { encloses(result, span) }
  }

  claim every span in result {
    any outer in first { outer.contains(span) }
  }

  claim every span in result {
    any outer in second { outer.contains(span) }
  }

  var shared = List<Span>(), i = 0, j = 0
  while i < first.size and j < second.size {
    invariant if i < first.size and j < second.size {
      every span in shared { span.end < max(first[i].start, second[j].start) }
    }

    // A span is passed only once it can meet no later one, so nothing that it shares is missed.
    invariant every x in 0..first.size {
      every y in 0..second.size {
        if (x < i or y < j) and first[x].overlaps(second[y]) {
          any span in shared {
            span.start == max(first[x].start, second[y].start)
              and span.end == min(first[x].end, second[y].end)
          }
        }
      }
    }

    (a, b) = (first[i], second[j])
    if a.overlaps(b) {
      shared.push(Span { start: max(a.start, b.start), end: min(a.end, b.end) })
    }

    if a.end <= b.end { i += 1 } else { j += 1 }
  }

  shared
}

// Returns the positions of the items that overlap `span`, as a start and an end. The items have to
// be in order and apart.
pub inline fn find_overlapping<T>(items: [T], span: Span, span_of: fn(T) -> Span) -> (Int, Int) {
  from = items.partition_point(item => span_of(item).end <= span.start)
  (from, from + items[from..].partition_point(item => span_of(item).start < span.end))
}

// Returns those of the spans that overlap `span`.
pub fn overlapping(all: [Span], span: Span) -> [Span] {
  proved require are_apart(all)
  claim every other in result { all.has(other) and other.overlaps(span) }
  claim every other in all {
    if other.overlaps(span) { result.has(other) }
  }

  (from, to) = find_overlapping(all, span, other => other)
  all[from..to]
}

// Returns true if one of the spans is at most `max_gap` from `span`.
pub fn is_any_near(all: [Span], span: Span, max_gap: Duration) -> Bool {
  at = all.partition_point(other => span.start - other.end > max_gap)
  at < all.size and span.gap(all[at]) <= max_gap
}

// Returns, in order, the time that's in any of the spans. These may overlap and be in any order.
pub fn union(all: [Span]) -> List<Span> {
  claim are_apart(result)
  claim every span in all { encloses(result, span) }
  claim every span in result { is_filled(all, span) }

  ordered = all.sorted_by(span => span.start)
  var merged = List<Span>()
  for at, span in ordered {
    invariant every joined in merged { at > 0 and joined.start <= ordered[at - 1].start }

    if edit merged.last() is some(last) and span.start <= last.end {
      last.end = max(last.end, span.end)
    } else {
      merged.push(span)
    }
  }

  merged
}

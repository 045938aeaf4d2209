// Runs of crystals, or of their barbs, by their numbers.

// The numbers from `from` up to `to`.
pub data Span { from: Size, to: Size } where from <= to

pub spec fn covers(spans: [Span], number: Int) -> Bool {
  any span in spans { span.from <= number < span.to }
}

// The numbers below `count` that none of the spans has. They may overlap, and be in any order.
pub fn gaps(spans: [Span], count: Size) -> List<Span> {
  claim every number in 0..count { covers(result, number) != covers(spans, number) }
  claim every gap in result { gap.from < gap.to <= count }

  var found = List<Span>(), from: Size = 0
  sorted = spans.sorted_by(span => span.from)
  for done, span in sorted {
    invariant every earlier in sorted[..done] { earlier.to <= from }
    invariant every gap in found {
      every later in sorted[done..] { gap.to <= later.from }
    }

    invariant every number in 0..min(from, count) {
      covers(found, number) != covers(sorted[..done], number)
    }

    to = min(span.from, count)
    if from < to { found.push(Span { from, to }) }
    from = max(from, span.to)
  }

  if from < count { found.push(Span { from, to: count }) }
  found
}

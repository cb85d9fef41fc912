// Parts of a tunnel. A list of spans is in order of distance, and they may touch but don't overlap.

// This includes both ends.
pub data Span { from_cm: Int, to_cm: Int }

pub fn include(spans: [Span], cm: Int) -> Bool {
  // The claims about what's covered use this too, so it has to be right on its own account.
  claim result == any span in spans { span.from_cm <= cm and cm <= span.to_cm }

  spans.any(span => span.from_cm <= cm <= span.to_cm)
}

// The parts that are in both lists, leaving out single points.
pub fn common(a: [Span], b: [Span]) -> List<Span> {
  claim every cm: Int {
    if include(result, cm) { include(a, cm) and include(b, cm) }
  }

  var shared = List<Span>(), i = 0, j = 0
  while i < a.size and j < b.size {
    (from_cm, to_cm) = (max(a[i].from_cm, b[j].from_cm), min(a[i].to_cm, b[j].to_cm))
    if from_cm < to_cm { shared.push(Span { from_cm, to_cm }) }
    if a[i].to_cm < b[j].to_cm { i += 1 } else { j += 1 }
  }

  shared
}

// The parts of a tunnel that aren't inside any of the gaps, which may overlap and be in any order.
pub fn outside(gaps: [Span], length: Int) -> List<Span> {
  var left = List<Span>(), from_cm = 0
  for gap in gaps.sorted_by(each => each.from_cm) {
    to_cm = min(gap.from_cm, length)
    if from_cm < to_cm { left.push(Span { from_cm, to_cm }) }
    from_cm = max(from_cm, max(to_cm, gap.to_cm))
  }

  if from_cm < length { left.push(Span { from_cm, to_cm: length }) }
  left
}

// The same parts, measured from the other end of a tunnel.
pub fn mirrored(spans: [Span], length: Int) -> List<Span> {
  claim every cm: Int {
    if include(result, cm) {
      any span in spans { span.from_cm <= length - cm <= span.to_cm }
    }
  }

  spans.reversed().map(span => Span { from_cm: length - span.to_cm, to_cm: length - span.from_cm })
}

// A span for each run of true items, where each item stands for 2 cm.
fn spans_of(marks: [Bool]) -> List<Span> {
  var found = List<Span>(), from_cm = 0
  for run in marks.chunks_by(mark => mark) {
    to_cm = from_cm + 2 * run.size
    if run[0] { found.push(Span { from_cm, to_cm }) }
    from_cm = to_cm
  }

  found
}

test "what two lists have in common is all that's in both" (marks: List<(Bool, Bool)>) {
  expect common(spans_of(marks.map(both => both.0)), spans_of(marks.map(both => both.1)))
    == spans_of(marks.map(both => both.0 and both.1))
}

test "what's outside some gaps is all the rest of the tunnel" (ends: List<(i8, i8)>, length: u8) {
  // Every end is even, so an odd distance is never on one.
  gaps = ends.map(((a, b)) => Span { from_cm: 2 * Int(a), to_cm: 2 * Int(b) })
  left = outside(gaps, 2 * Int(length))
  expect left.flat_map(span => [span.from_cm, span.to_cm]).is_sorted()
  for cm in -301..601 by 2 {
    expect include(left, cm) == (0 < cm < 2 * Int(length) and not include(gaps, cm))
  }
}

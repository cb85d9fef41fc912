// A span for each run of true items, where each item stands for 2 cm.
fn spans_of(marks: [Bool]) -> List<Span> {
  var found = List<Span>(), from_cm = 0
  for run in marks.chunks_by(mark => mark) {
    to_cm = from_cm + 2 * run.size
    if run[0] { found.push(Span { from_cm, to_cm }) }
    from_cm = to_cm
  }

  found
}

test "what two lists have in common is all that's in both" (marks: List<(Bool, Bool)>) {
  expect common(spans_of(marks.map(both => both.0)), spans_of(marks.map(both => both.1)))
    == spans_of(marks.map(both => both.0 and both.1))
}

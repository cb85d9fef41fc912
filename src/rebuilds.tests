type Few = Int where 0 <= it < 3
type Step = record(Few, List<Few>) | forget(Few) | recall(Few) | take_recalled

test "the ledger recalls just the uploads that a plain list says are in a survey" (
  steps: List<Step>,
) {
  var ledger = Ledger.new(), pairs = List<(Int, Int)>(), recalled = Set<Text>()
  for step in steps + [:take_recalled] {
    match step {
      :record(upload, surveys) => {
        ledger.record("u{upload}", surveys.map(survey => "s{survey}"))
        for survey in surveys { pairs.push((upload, survey)) }
      }
      :forget(upload) => {
        ledger.forget("u{upload}")
        pairs.retain(pair => pair.0 != upload)
        recalled.swap_remove("u{upload}")
      }
      :recall(survey) => {
        ledger.recall("s{survey}")
        recalled.extend(pairs.filter(pair => pair.1 == survey).map(pair => "u{pair.0}"))
      }
      :take_recalled => expect ledger.take_recalled() == replace(edit recalled, Set())
    }
  }

  // A worker may run for years, so nothing is kept of an upload that has been forgotten.
  for upload in 0..3 { ledger.forget("u{upload}") }
  expect ledger == Ledger.new()
}

const sample = """
  \{"tunnel":"fleet","date":"2025-06-01","length_cm":1000,"joints":[600,300],
   "side_pipes":[\{"cm":450,"clock":2}],"cracks":[\{"id":"c1","cm":100,"grade":2}]}
  """

test "landmarks come in the order that a crawler meets them, from either end" {
  baseline = json.decode<Baseline>(sample)
  expect baseline.landmarks_from(:upstream).map(each => (each.cm, each.kind))
    == [(300, :joint), (450, :side_pipe(2)), (600, :joint), (1000, :manhole)]
  expect baseline.landmarks_from(:downstream).map(each => (each.cm, each.kind))
    == [(400, :joint), (550, :side_pipe(10)), (700, :joint), (1000, :manhole)]
}

test "facing the other way swaps left and right, but not top and bottom" {
  hours: List<Hour> = [12, 3, 6, 9, 11]
  expect hours.map(hour => turn_clock(hour, :downstream)) == [12, 9, 6, 3, 1]
}

test "a survey with something outside its tunnel is refused" {
  (inside, outside) = each(("600", "1001"), ("450", "1001"), (":100,", ":1001,"))
  expect json.decode<Baseline>(sample.replace(inside, outside)) fails e
    and "{e}".contains("beyond the end")
}

test "a survey that leaves out its cracks isn't taken for one that has none" {
  expect json.decode<Baseline>(sample.replace("cracks", "defects")) fails _
}

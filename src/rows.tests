import ./samples { gone, matched, new_crack, report_of, unseen }

fn lines(reports: [Report]) -> List<Text> { of(reports).map(row => row.line) }

const run_a = "t.2027-01-07.a.upstream"

test "a field is quoted just if it has a comma, a quote or a line break" {
  (id, written) = each(
    ("a,b", `"a,b"`),
    (`a"b`, `"a""b"`),
    ("a\nb", "\"a\nb\""),
    ("a\rb", "\"a\rb\""),
    ("", ""),
    (" a\t; ", " a\t; "),
    ("=é#'", "=é#'"),
    ("\u{feff}a", "\u{feff}a"),
    (`\.`, `\.`),
  )

  expect lines([report_of(run_a, [gone(id, 5, none, 1)])]) == ["gone,t,{written},5,upstream,,1,,,"]
}

test "warnings are in alphabetical order" {
  report = report_of(run_a, [unseen("A", 5, 1, 2)], [:incomplete, :disputed, :poorly_aligned])
  expect lines([report]) == ["unseen,t,A,5,upstream,1,2,,,disputed incomplete poorly_aligned"]
}

test "rows go by status, grade, tunnel, distance and text" {
  first = report_of("t-1.2027-01-07.a.upstream", [new_crack(-5, 1, 1, 2), new_crack(50, 1, 2, 3)])
  second = report_of(run_a, [
    matched("A", 1, 1, (5, 1), 1),
    matched("B", 2, 1, (2, 2), 2),
    new_crack(100, 2, 3, 2),
    new_crack(100, 10, 4, 2),
    new_crack(20, 1, 5, 2),
    matched("C", 900, 1, (1, 2), 6),
  ])

  expect lines([first, second]) == [
    "worse,t,C,900,upstream,1,1,2,2027-01-07.a.upstream#6,",
    "new,t-1,,50,upstream,1,,3,2027-01-07.a.upstream#2,",
    "new,t,,20,upstream,1,,2,2027-01-07.a.upstream#5,",
    "new,t,,100,upstream,10,,2,2027-01-07.a.upstream#4,",
    "new,t,,100,upstream,2,,2,2027-01-07.a.upstream#3,",
    "new,t-1,,-5,upstream,1,,2,2027-01-07.a.upstream#1,",
    "no_worse,t,B,2,upstream,1,2,2,2027-01-07.a.upstream#2,",
    "no_worse,t,A,1,upstream,1,5,1,2027-01-07.a.upstream#1,",
  ]
}

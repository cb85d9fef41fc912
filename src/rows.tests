import ./samples { gone, matched, new_crack, report_of, unseen }

fn lines(reports: [Report]) -> List<Text> { of(reports).map(row => row.line) }

fn statuses(reports: [Report]) -> List<Status> { of(reports).map(row => row.status) }

const run_a = "t.2027-01-07.a.upstream"
const run_b = "t.2027-01-07.b.downstream"
const run_c = "t.2027-01-07.c.upstream"

test "a field is quoted just if it has a comma, a quote or a line break" {
  (id, written) = each(
    ("a,b", `"a,b"`),
    (`a"b`, `"a""b"`),
    ("a\nb", "\"a\nb\""),
    ("a\rb", "\"a\rb\""),
    ("", ""),
    (" a\t; ", " a\t; "),
    ("=é#'", "=é#'"),
    ("\u{feff}a", "\u{feff}a"),
    (`\.`, `\.`),
  )

  expect lines([report_of(run_a, [gone(id, 5, none, 1)])]) == ["gone,t,{written},5,upstream,,1,,,"]
}

test "warnings are in alphabetical order" {
  report = report_of(run_a, [unseen("A", 5, 1, 2)], [:incomplete, :disputed, :poorly_aligned])
  expect lines([report]) == ["unseen,t,A,5,upstream,1,2,,,disputed incomplete poorly_aligned"]
}

test "rows go by status, grade, tunnel, distance and text" {
  first = report_of("t-1.2027-01-07.a.upstream", [new_crack(-5, 1, 1, 2), new_crack(50, 1, 2, 3)])
  second = report_of(run_a, [
    matched("A", 1, 1, (5, 1), 1),
    matched("B", 2, 1, (2, 2), 2),
    new_crack(100, 2, 3, 2),
    new_crack(100, 10, 4, 2),
    new_crack(20, 1, 5, 2),
    matched("C", 900, 1, (1, 2), 6),
  ])

  expect lines([first, second]) == [
    "worse,t,C,900,upstream,1,1,2,2027-01-07.a.upstream#6,",
    "new,t-1,,50,upstream,1,,3,2027-01-07.a.upstream#2,",
    "new,t,,20,upstream,1,,2,2027-01-07.a.upstream#5,",
    "new,t,,100,upstream,10,,2,2027-01-07.a.upstream#4,",
    "new,t,,100,upstream,2,,2,2027-01-07.a.upstream#3,",
    "new,t-1,,-5,upstream,1,,2,2027-01-07.a.upstream#1,",
    "no_worse,t,B,2,upstream,1,2,2,2027-01-07.a.upstream#2,",
    "no_worse,t,A,1,upstream,1,5,1,2027-01-07.a.upstream#1,",
  ]
}

// ## Old cracks

test "an old crack gets the first of worse, no_worse, gone and unseen that any run gives it" {
  said = [
    matched("A", 100, 3, (2, 3), 1),
    matched("A", 100, 3, (2, 2), 1),
    gone("A", 100, 3, 2),
    unseen("A", 100, 3, 2),
  ]

  (i, j) = (each(0..4), each(0..4))
  expect statuses([report_of(run_a, [said[i]]), report_of(run_b, [said[j]])])
    == [said[min(i, j)].status]
}

test "its row has the highest grade, each sighting, and each warning once" {
  reports = [
    report_of(run_a, [matched("A", 100, 3, (2, 4), 7)], [:incomplete]),
    report_of(run_b, [unseen("A", 100, 3, 2)], [:incomplete, :disputed]),
    report_of(run_c, [matched("A", 100, 3, (2, 1), 5)]),
  ]

  expect lines(reports) == [
    "worse,t,A,100,upstream,3,2,4,2027-01-07.a.upstream#7 2027-01-07.c.upstream#5,"
      + "disputed incomplete",
  ]
}

test "old cracks that differ in anything don't share a row" {
  crack = unseen("A", 100, 3, 2)
  other = each(
    report_of(run_b, [unseen("a", 100, 3, 2)]),
    report_of(run_b, [unseen("A", 101, 3, 2)]),
    report_of(run_b, [unseen("A", 100, none, 2)]),
    report_of(run_b, [unseen("A", 100, 3, 1)]),
    report_of(run_b, [crack], compared_with: "2025-06-02"),
    report_of("u.2027-01-07.a.upstream", [crack]),
  )

  expect statuses([report_of(run_a, [crack]), other]) == [:unseen, :unseen]
}

test "twins keep a row each, and one isn't gone if a run saw the other" {
  mended = report_of(run_a, [gone("A", 100, 3, 2), gone("A", 100, 3, 2)])
  expect statuses([mended, Report { ..mended, survey: report_of(run_b, []).survey }])
    == [:gone, :gone]

  one_seen = report_of(run_b, [matched("A", 100, 3, (2, 3), 1), unseen("A", 100, 3, 2)])
  expect statuses([mended, one_seen]) == [:worse, :unseen]
}

test "a lookalike is within 5 m, on the same wall, in a report that calls the crack unseen" {
  (lookalike, is_gone) = each(
    (matched("B", 500, 1, (1, 1), 1), false),
    (matched("B", 499, 1, (1, 1), 1), true),
    (new_crack(1500, 11, 1, 1), false),
    (new_crack(1000, 10, 1, 1), true),
    (unseen("B", 1000, 12, 1), true),
    (new_crack(Int.min_value(), 12, 1, 1), true),
  )

  mended = report_of(run_a, [gone("A", 1000, 12, 2)])
  unsure = report_of(run_b, [unseen("A", 1000, 12, 2), lookalike])
  expect statuses([mended, unsure]).has(:gone) == is_gone

  sure = report_of(run_b, [gone("A", 1000, 12, 2), lookalike])
  expect statuses([sure, report_of(run_c, [unseen("A", 1000, 12, 2)])]).has(:gone)
}

test "a crack isn't gone on the word of a report that didn't cover it" {
  expect statuses([report_of(run_a, [gone("A", 3001, 12, 2)])]) == [:unseen]
}

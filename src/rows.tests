import ./observations { Hour }
import ./report { Warning }
import ./samples { gone, matched, new_crack, report_of, unseen }

fn lines(reports: [Report]) -> List<Text> { of(reports, Set()).map(row => row.line) }

fn statuses(reports: [Report]) -> List<Status> { of(reports, Set()).map(row => row.status) }

const run_a = "t.2027-01-07.a.upstream"
const run_b = "t.2027-01-07.b.downstream"
const run_c = "t.2027-01-07.c.upstream"

test "a field is quoted just if it has a comma, a quote or a line break" {
  (id, written) = each(
    ("a,b", `"a,b"`),
    (`a"b`, `"a""b"`),
    ("a\nb", "\"a\nb\""),
    ("a\rb", "\"a\rb\""),
    ("", ""),
    (" a\t; ", " a\t; "),
    ("=é#'", "=é#'"),
    ("\u{feff}a", "\u{feff}a"),
    (`\.`, `\.`),
  )

  expect lines([report_of(run_a, [gone(id, 5, none, 1)])]) == ["gone,t,{written},5,upstream,,1,,,"]
}

test "warnings are in alphabetical order" {
  report = report_of(run_a, [unseen("A", 5, 1, 2)], [:incomplete, :disputed, :poorly_aligned])
  expect lines([report]) == ["unseen,t,A,5,upstream,1,2,,,disputed incomplete poorly_aligned"]
}

test "rows go by status, grade, tunnel, distance and text" {
  first = report_of("t-1.2027-01-07.a.upstream", [new_crack(-5, 1, 1, 2), new_crack(50, 1, 2, 3)])
  second = report_of(run_a, [
    matched("A", 1, 1, (5, 1), 1),
    matched("B", 2, 1, (2, 2), 2),
    new_crack(100, 2, 3, 2),
    new_crack(100, 10, 4, 2),
    new_crack(20, 1, 5, 2),
    matched("C", 900, 1, (1, 2), 6),
  ])

  expect lines([first, second]) == [
    "worse,t,C,900,upstream,1,1,2,2027-01-07.a.upstream#6,",
    "new,t-1,,50,upstream,1,,3,2027-01-07.a.upstream#2,",
    "new,t,,20,upstream,1,,2,2027-01-07.a.upstream#5,",
    "new,t,,100,upstream,10,,2,2027-01-07.a.upstream#4,",
    "new,t,,100,upstream,2,,2,2027-01-07.a.upstream#3,",
    "new,t-1,,-5,upstream,1,,2,2027-01-07.a.upstream#1,",
    "no_worse,t,B,2,upstream,1,2,2,2027-01-07.a.upstream#2,",
    "no_worse,t,A,1,upstream,1,5,1,2027-01-07.a.upstream#1,",
  ]
}

// ## Old cracks

test "an old crack gets the first of worse, no_worse, gone and unseen that any run gives it" {
  said = [
    matched("A", 100, 3, (2, 3), 1),
    matched("A", 100, 3, (2, 2), 1),
    gone("A", 100, 3, 2),
    unseen("A", 100, 3, 2),
  ]

  (i, j) = (each(0..4), each(0..4))
  expect statuses([report_of(run_a, [said[i]]), report_of(run_b, [said[j]])])
    == [said[min(i, j)].status]
}

test "an old crack's row has the highest grade, each sighting, and each warning once" {
  reports = [
    report_of(run_a, [matched("A", 100, 3, (2, 4), 7)], [:incomplete]),
    report_of(run_b, [unseen("A", 100, 3, 2)], [:incomplete, :disputed]),
    report_of(run_c, [matched("A", 100, 3, (2, 1), 5)]),
  ]

  expect lines(reports) == [
    "worse,t,A,100,upstream,3,2,4,2027-01-07.a.upstream#7 2027-01-07.c.upstream#5,"
      + "disputed incomplete",
  ]
}

test "old cracks that differ in anything don't share a row" {
  crack = unseen("A", 100, 3, 2)
  other = each(
    report_of(run_b, [unseen("a", 100, 3, 2)]),
    report_of(run_b, [unseen("A", 101, 3, 2)]),
    report_of(run_b, [unseen("A", 100, none, 2)]),
    report_of(run_b, [unseen("A", 100, 3, 1)]),
    report_of(run_b, [crack], compared_with: "2025-06-02"),
    report_of("u.2027-01-07.a.upstream", [crack]),
  )

  expect statuses([report_of(run_a, [crack]), other]) == [:unseen, :unseen]
}

test "twins keep a row each, and one isn't gone if a run saw the other" {
  mended = report_of(run_a, [gone("A", 100, 3, 2), gone("A", 100, 3, 2)])
  expect statuses([mended, Report { ..mended, survey: report_of(run_b, []).survey }])
    == [:gone, :gone]

  one_seen = report_of(run_b, [matched("A", 100, 3, (2, 3), 1), unseen("A", 100, 3, 2)])
  expect statuses([mended, one_seen]) == [:worse, :unseen]
}

test "a lookalike is within 5 m, on the same wall, in a report that calls the crack unseen" {
  (lookalike, is_gone) = each(
    (matched("B", 500, 1, (1, 1), 1), false),
    (matched("B", 499, 1, (1, 1), 1), true),
    (new_crack(1500, 11, 1, 1), false),
    (new_crack(1000, 10, 1, 1), true),
    (unseen("B", 1000, 12, 1), true),
    (new_crack(Int.min_value(), 12, 1, 1), true),
  )

  mended = report_of(run_a, [gone("A", 1000, 12, 2)])
  unsure = report_of(run_b, [unseen("A", 1000, 12, 2), lookalike])
  expect statuses([mended, unsure]).has(:gone) == is_gone

  sure = report_of(run_b, [gone("A", 1000, 12, 2), lookalike])
  expect statuses([sure, report_of(run_c, [unseen("A", 1000, 12, 2)])]).has(:gone)
}

test "a crack isn't gone on the word of a report that didn't cover it" {
  expect statuses([report_of(run_a, [gone("A", 3001, 12, 2)])]) == [:unseen]
}

// ## New cracks

// Each row's distance, and then its sightings as RUN#SEQ.
fn joined(reports: [Report]) -> List<Text> {
  of(reports, Set()).map(row => {
    seen_in = row.line.split(',').get(8) else ""
    names = seen_in.replace("2027-01-07.", "").replace(".upstream", "").replace(".downstream", "")
    "{row.cm} {names}"
  })
}

// A report with a new crack at each distance, numbered from 1.
fn with_new(label: Str, places: [Int]) -> Report {
  report_of(label, List.filled_by(places.size, i => new_crack(places[i], 12, i + 1, 1)))
}

test "a new crack joins an earlier one within 30 cm, on the same wall" {
  (cm, clock, joins) = each<(Int, Hour?, Bool)>(
    (70, 1, true),
    (130, none, true),
    (69, 12, false),
    (131, 12, false),
    (100, 10, false),
    (Int.max_value(), 12, false),
  )

  rows = joined([with_new(run_a, [100]), report_of(run_b, [new_crack(cm, clock, 1, 1)])])
  expect if joins { rows == ["100 a#1 b#1"] } else { rows.size == 2 }
}

test "the nearest new cracks are joined first, even if that leaves others out" {
  expect joined([with_new(run_a, [100, 130]), with_new(run_b, [155, 120])])
    == ["100 a#1", "130 a#2 b#2", "155 b#1"]
}

test "a tie between new cracks goes to the row made first, and then the crack listed first" {
  expect joined([with_new(run_a, [120, 100]), with_new(run_b, [110])]) == ["100 a#2", "120 a#1 b#1"]
  expect joined([with_new(run_a, [110]), with_new(run_b, [120, 100])]) == ["100 b#2", "110 a#1 b#1"]
  expect joined([with_new(run_a, [100, 100]), with_new(run_b, [100, 100, 100])])
    == ["100 a#1 b#1", "100 a#2 b#2", "100 b#3"]
}

test "a row stays where its first crack was" {
  expect joined([with_new(run_a, [100]), with_new(run_b, [130]), with_new(run_c, [131])])
    == ["100 a#1 b#1", "131 c#1"]
}

test "a new crack in a report that can't place it neither joins a row nor is joined" {
  warning = each(Warning.all)
  doubtful = Report { ..with_new(run_b, [100]), warnings: [warning] }
  is_apart = [Warning.disputed, :poorly_aligned, :no_earlier_survey].has(warning)
  expect joined([with_new(run_a, [100]), doubtful]).size == if is_apart { 2 } else { 1 }
  expect joined([doubtful, with_new(run_c, [100])]).size == if is_apart { 2 } else { 1 }
}

import ./baseline { KnownSidePipe }
import ./samples { crack, date, joint, manhole, side_pipe, survey_of }

fn earlier() -> Baseline {
  Baseline {
    tunnel: "fleet",
    date: date("2025-06-01"),
    length_cm: 4000,
    joints: [1000, 2000, 3000],
    side_pipes: [KnownSidePipe { cm: 2500, clock: 2 }],
    cracks: [
      KnownCrack { id: "steady", cm: 500, grade: 3 },
      KnownCrack { id: "mended", cm: 1500, grade: 2 },
      KnownCrack { id: "growing", cm: 3300, grade: 1, clock: 3 },
    ],
  }
}

// The cable gains 150 cm just after the second joint.
fn downhill() -> List<Observation> {
  [
    crack(1, 500, 2),
    joint(2, 1000),
    joint(3, 2000),
    side_pipe(4, 2650, 2),
    crack(5, 2850, 3, 9),
    joint(6, 3150),
    crack(7, 3450, 2, 3),
    manhole(8, 4150),
  ]
}

// The same from the other end, with a cable that loses 120 cm.
fn uphill() -> List<Observation> {
  [
    crack(1, 700, 2, 9),
    joint(2, 1000),
    crack(3, 1300, 3, 3),
    side_pipe(4, 1500, 10),
    joint(5, 1880),
    joint(6, 2880),
    crack(7, 3380, 2),
    manhole(8, 3880),
  ]
}

fn summary(report: Report) -> Text {
  report.findings.map(each => "{each.status.name} {each.id else "-"} {each.cm}").join(", ")
}

fn renumbered(seen: [Observation]) -> List<Observation> {
  List.filled_by(seen.size, i => Observation { ..seen[i], seq: i + 1 })
}

test "the findings are the same from either end, with the worse one first" {
  survey = each(survey_of(downhill()), survey_of(uphill(), :downstream))
  report = compare(survey, earlier())
  expect summary(report) == "worse growing 3300, new - 2700, gone mended 1500, no_worse steady 500"
  expect report.findings.map(each => each.clock) == [3, 9, none, none]
  expect report.covered == [Span { from_cm: 0, to_cm: 4000 }] and report.warnings.is_empty()
}

test "what's beyond the end of an interrupted run is unseen" {
  report = compare(survey_of(uphill()[..4], :downstream), earlier())
  expect summary(report) == "worse growing 3300, new - 2700, unseen steady 500, unseen mended 1500"
  expect report.covered.is_empty() and report.warnings == [:incomplete, :end_unconfirmed]

  // By here, a crawler from the other end would have passed the side pipe.
  longer = compare(survey_of(uphill()[..6], :downstream), earlier())
  expect summary(longer) == "worse growing 3300, new - 2700, unseen steady 500, gone mended 1500"
  expect longer.covered == [Span { from_cm: 1477, to_cm: 4000 }]
  expect longer.warnings == [:incomplete]
}

test "a crack whose observation went missing is unseen" {
  report = compare(survey_of(downhill().filter(each => each.seq != 7)), earlier())
  expect summary(report) == "new - 2700, unseen growing 3300, gone mended 1500, no_worse steady 500"
}

test "nothing is gone if the crew named the wrong end, and a side pipe shows it" {
  report = compare(survey_of(uphill(), :upstream), earlier())
  expect report.warnings == [:wrong_end] and report.covered.is_empty()
  expect not summary(report).contains("gone")
}

test "nothing is gone if a side pipe that's been put in since happens to fit the wrong end" {
  // The crawler went in upstream, and never got near "growing".
  seen = [crack(1, 500, 3), joint(2, 1000), side_pipe(3, 1520, 10)]
  report = compare(survey_of(seen, :downstream), earlier())
  expect report.warnings == [:incomplete, :end_unconfirmed] and report.covered.is_empty()
  expect not summary(report).contains("gone")
}

fn lopsided_tunnel() -> Baseline {
  Baseline {
    ..earlier(),
    length_cm: 3000,
    joints: [500, 1000, 1500, 2000, 2500],
    side_pipes: [KnownSidePipe { cm: 700, clock: 2 }, KnownSidePipe { cm: 1720, clock: 3 }],
    cracks: [
      KnownCrack { id: "A", cm: 240, grade: 2, clock: 3 },
      KnownCrack { id: "B", cm: 1250, grade: 1, clock: 12 },
    ],
  }
}

// The cable puts the sighting 380 cm from B, which is beyond its error, and the alignment 280 cm.
test "an old crack stays unseen if the alignment puts a similar one within the cable's error" {
  tunnel = Baseline { ..lopsided_tunnel(), cracks: lopsided_tunnel().cracks[1..] }
  seen = [
    joint(1, 600),
    side_pipe(2, 800, 2),
    joint(3, 1100),
    joint(4, 1600),
    crack(5, 1630, 2, 12),
    side_pipe(6, 1820, 3),
    joint(7, 2100),
    joint(8, 2600),
    manhole(9, 3100),
  ]

  report = compare(survey_of(seen), tunnel)
  expect report.warnings.is_empty() and report.covered == [Span { from_cm: 0, to_cm: 3000 }]
  expect summary(report) == "new - 1530, unseen B 1250"
}

// The crawler went in downstream.
fn lopsided_run() -> List<Observation> {
  [
    joint(1, 500),
    joint(2, 1000),
    side_pipe(3, 1280, 9),
    joint(4, 1500),
    joint(5, 2000),
    side_pipe(6, 2300, 10),
    joint(7, 2500),
    crack(8, 2760, 3, 9),
    manhole(9, 3000),
  ]
}

test "if only the other end fits, a worse crack is found from there, and nothing is covered" {
  report = compare(survey_of(lopsided_run(), :upstream), lopsided_tunnel())
  expect summary(report) == "worse A 240, unseen B 1250"
  expect report.findings[0]
    == Finding { status: :worse, cm: 240, clock: 3, id: "A", previous_grade: 2, seq: 8, grade: 3 }
  expect report.warnings == [:wrong_end] and report.covered.is_empty()
  expect report.survey.entry == :upstream and report.measured_from == :upstream
}

test "with the right end named, a run of a lopsided tunnel covers all of it" {
  report = compare(survey_of(lopsided_run(), :downstream), lopsided_tunnel())
  expect summary(report) == "worse A 240, gone B 1250" and report.warnings.is_empty()
  expect report.covered == [Span { from_cm: 0, to_cm: 3000 }]
}

test "the crew's end stands if the run is disputed" {
  report = compare(survey_of(lopsided_run() + [joint(1, 501)]), lopsided_tunnel())
  expect report.warnings == [:disputed, :poorly_aligned]
  expect summary(report) == "new - 2760, unseen A 240, unseen B 1250"
}

test "the crew's end stands if there are no side pipes to tell the ends apart" {
  report = compare(
    survey_of(renumbered(lopsided_run().filter(each => each.sight is not :side_pipe(_)))),
    Baseline { ..lopsided_tunnel(), side_pipes: [] },
  )
  expect report.warnings == [:end_unconfirmed]
  expect summary(report) == "new - 2760, unseen A 240, gone B 1250"
}

// With no side pipe, the tunnel looks the same from both ends.
fn plain_tunnel() -> Baseline { Baseline { ..earlier(), side_pipes: [] } }

test "in a plain tunnel, a crack is gone only if it's gone whichever end the crawler went in at" {
  seen = [
    crack(1, 500, 3),
    joint(2, 1000),
    joint(3, 2000),
    joint(4, 3000),
    crack(5, 3300, 1, 3),
    manhole(6, 4000),
  ]

  right = compare(survey_of(seen, :upstream), plain_tunnel())
  expect summary(right) == "gone mended 1500, no_worse steady 500, no_worse growing 3300"

  wrong = compare(survey_of(seen, :downstream), plain_tunnel())
  expect summary(wrong)
    == "new - 3500, new - 700, unseen steady 500, unseen growing 3300, gone mended 1500"
  expect right.warnings == [:end_unconfirmed] and wrong.warnings == [:end_unconfirmed]
}

test "in a plain tunnel, a run that stops short covers only what it would from both ends" {
  seen = [joint(1, 1000), joint(2, 2000), joint(3, 3000)]
  report = compare(survey_of(seen, each(:upstream, :downstream)), plain_tunnel())
  expect report.covered == [Span { from_cm: 1360, to_cm: 2640 }]
  expect summary(report) == "unseen steady 500, unseen growing 3300, gone mended 1500"
}

test "nothing is gone if the crawler saw no landmarks on its way" {
  tunnel = Baseline {
    ..earlier(),
    length_cm: 6000,
    joints: List.filled_by(23, i => baseline.Distance(250 * (i + 1))),
    side_pipes: [KnownSidePipe { cm: 1400, clock: 2 }, KnownSidePipe { cm: 3900, clock: 9 }],
  }

  end = Observation { seq: 1, cm: 6000, sight: each(:manhole, :abandoned) }
  report = compare(survey_of([end]), tunnel)
  expect report.warnings == [:poorly_aligned] and report.covered.is_empty()
  expect summary(report) == "unseen steady 500, unseen mended 1500, unseen growing 3300"
}

test "nothing is gone where the crawler stopped seeing landmarks for a while" {
  var tunnel = earlier()
  tunnel.side_pipes.push(KnownSidePipe { cm: 3500, clock: 4 })
  seen = [side_pipe(1, 2500, 2), joint(2, 3000), side_pipe(3, 3500, 4), manhole(4, 4000)]
  report = compare(survey_of(seen), tunnel)
  expect report.covered == [Span { from_cm: 2850, to_cm: 4000 }] and report.warnings.is_empty()
  expect summary(report) == "unseen steady 500, unseen mended 1500, gone growing 3300"
}

test "nothing is gone among missing joints, even if a slip would explain them just as well" {
  places = List.filled_by(39, i => baseline.Distance(100 * (i + 1)))
  tunnel = Baseline {
    ..earlier(),
    joints: places,
    side_pipes: [KnownSidePipe { cm: 30, clock: 2 }, KnownSidePipe { cm: 70, clock: 4 }],
  }

  noticed = places.filter(cm => cm <= 1300 or 1700 <= cm <= 3000)
  seen = [side_pipe(1, 30, 2), side_pipe(2, 70, 4)]
    + List.filled_by(noticed.size, i => joint(i + 3, noticed[i]))
  expect summary(compare(survey_of(seen), tunnel))
    == "unseen mended 1500, unseen growing 3300, gone steady 500"
}

// The downhill run, with `sight` reported at `cm` between its first two joints.
fn downhill_with(sight: observations.Sight, cm: observations.Reading) -> List<Observation> {
  var seen = downhill()
  seen.insert(2, Observation { seq: 3, cm, sight })
  renumbered(seen)
}

test "nothing is gone just before the view came back, or just after the crew gave up" {
  seen = each(downhill_with(:view_back, 1900), downhill_with(:abandoned, 1100))
  expect summary(compare(survey_of(seen), earlier())).contains("unseen mended")
}

test "nothing is gone if an observation is disputed" {
  report = compare(survey_of(downhill() + [joint(2, 1001)]), earlier())
  expect report.warnings == [:disputed] and summary(report).contains("unseen mended")
}

test "an old crack isn't gone if a new one may be it" {
  var seen = downhill()
  seen[0] = crack(1, 700, 3)
  expect summary(compare(survey_of(seen), earlier()))
    == "worse growing 3300, new - 700, new - 2700, unseen steady 500, gone mended 1500"
}

test "in a brick tunnel, a cable that only stretches doesn't give a crack to its neighbour" {
  tunnel = Baseline {
    ..plain_tunnel(),
    length_cm: 10_000,
    joints: [],
    cracks: [
      KnownCrack { id: "growing", cm: 4000, grade: 1 },
      KnownCrack { id: "mended", cm: 4080, grade: 3 },
    ],
  }

  seen = [crack(1, 4080, 3), crack(2, 5100, 2), manhole(3, 10_200)]
  expect summary(compare(survey_of(seen), tunnel))
    == "worse growing 4000, new - 5000, unseen mended 4080"
}

test "in a first survey every crack is new, with the highest grade first" {
  report = first(survey_of(uphill(), :downstream))
  expect summary(report) == "new - 1300, new - 700, new - 3380"
  expect report.measured_from == :downstream and report.warnings == [:no_earlier_survey]
}

test "whatever a crawler sends, each crack is in the report once" (
  seen: List<Observation>,
  entry: Entry,
) {
  survey = survey_of(seen, entry)
  findings = compare(survey, earlier()).findings
  expect findings.filter_map(each => each.id).sorted() == ["growing", "mended", "steady"]
  expect findings.filter_map(each => each.seq).sorted()
    == survey.observations.filter(each => each.sight is :crack(_)).map(each => Int(each.seq))
}

// Everything is at one of a few places, so there are many ties, and cracks share their ids.
type Spot = Int where 0 <= it <= 6

test "a crowded tunnel always gets its report, in order of status and then of grade" (
  known: List<(Spot, Grade)>,
  joints: List<Spot>,
  sights: List<(Spot, observations.Sight)>,
  entry: Entry,
) {
  tunnel = Baseline {
    ..plain_tunnel(),
    length_cm: 1200,
    joints: joints.map(spot => baseline.Distance(200 * spot)),
    cracks: known.map(((spot, grade)) => KnownCrack { id: "c", cm: 200 * spot, grade }),
  }

  seen = List.filled_by(sights.size, i => Observation {
    seq: i + 1,
    cm: 200 * sights[i].0,
    sight: sights[i].1,
  })

  findings = compare(survey_of(seen, entry), tunnel).findings
  order = [Status.worse, :new, :unseen, :gone, :no_worse]
  expect findings
    .map(
      each => (
        order.find(each.status) else 9,
        -(each.grade else each.previous_grade else 9),
        each.cm,
      )
    )
    .is_sorted()
}

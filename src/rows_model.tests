// Compares the worklist's rows with a slow model that follows the rules word for word.
import random
import ./observations { Grade, Hour }
import ./report { Finding, Report, Status, Warning }
import ./rows
import ./samples { gone, matched, new_crack, report_of, unseen }

// ## Reports

// Everything is drawn from a few values on either side of the rules' limits, so there are many ties
// and twins.
fn random_finding(edit rng: random.Rng, seq: Int) -> Finding {
  clock = pick<Hour?>(edit rng, [none, 12, 12, 1, 2])
  id = pick<Text>(edit rng, ["A", "A", "B"])
  old_cm = pick(edit rng, [100, 100, 600, 601])
  grade = pick<Grade>(edit rng, [1, 2, 3, 1, 2, 3, 4, 5])
  match rng.below(8) {
    0 => matched(id, old_cm, clock, (2, grade), seq)
    1 | 2 => gone(id, old_cm, clock, 2)
    3 | 4 => unseen(id, old_cm, clock, 2)
    else => new_crack(pick(edit rng, [100, 100, 101, 115, 130, 131, 145, 600]), clock, seq, grade)
  }
}

fn pick<T: Copy>(edit rng: random.Rng, choices: [T]) -> T { choices[rng.below(choices.size)] }

fn random_reports(edit rng: random.Rng) -> List<Report> {
  List
    .filled_by(rng.below(7), run => {
      tunnel = pick<Text>(edit rng, ["t", "t", "t", "t", "u"])
      report_of(
        "{tunnel}.2027-01-07.r{run}.upstream",
        List.filled_by(rng.below(9), i => random_finding(edit rng, i + 1)),
        Warning.all.filter(_ => rng.below(12) == 0),
        compared_with: if rng.below(8) == 0 { "2026-03-01" } else { "2025-06-01" },
      )
    })
    .sorted_by(report => report.survey.label())
}

// ## The model

data Entry { report: Report, finding: Finding }

fn same_wall(a: Finding, b: Finding) -> Bool {
  ((a.clock else return true) - (b.clock else return true)).floor_mod(12) is 0 | 1 | 11
}

fn shares_new_cracks(report: Report) -> Bool {
  [Warning.disputed, :poorly_aligned, :no_earlier_survey].all(each => not report.warnings.has(each))
}

fn can_join(row: [Entry], report: Report, finding: Finding) -> Bool {
  first = row[0].finding
  if row[0].report.survey.tunnel != report.survey.tunnel { return false }
  if row[0].report.compared_with != report.compared_with { return false }
  if finding.status is not :new {
    return (first.id, first.cm, first.clock, first.previous_grade)
      == (finding.id, finding.cm, finding.clock, finding.previous_grade)
  }

  first.status is :new
    and shares_new_cracks(row[0].report)
    and shares_new_cracks(report)
    and (first.cm - finding.cm).abs() <= 30
    and same_wall(first, finding)
}

fn model_rows(reports: [Report]) -> List<List<Entry>> {
  var made = List<List<Entry>>()
  for report in reports {
    var pairs = List<(Int, Int, Int)>()
    for r, row in made {
      for f, finding in report.findings {
        if can_join(row, report, finding) {
          pairs.push(((row[0].finding.cm - finding.cm).abs(), r, f))
        }
      }
    }

    var placed = Set<Int>()
    for (_, r, f) in pairs.sorted() {
      if placed.has(f) or made[r].any(entry => entry.report.survey == report.survey) { continue }
      made[r].push(Entry { report, finding: report.findings[f] })
      placed.add(f)
    }

    for f, finding in report.findings {
      if not placed.has(f) { made.push([Entry { report, finding }]) }
    }
  }

  made
}

fn model_status(row: [Entry], waiting: [Text]) -> Status {
  status = [Status.worse, :no_worse, :gone, :unseen].first_where(
    each => row.any(entry => entry.finding.status == each)
  ) else Status.new
  is_in_doubt = waiting.has(row[0].report.survey.tunnel) or row.any(entry => {
    entry.finding.status is :unseen and entry.report.findings.any(other => {
      other.seq is not none
        and (other.cm - entry.finding.cm).abs() <= 500
        and same_wall(other, entry.finding)
    })
  })

  if status is :gone and is_in_doubt { :unseen } else { status }
}

fn shown(number: Int?) -> Text { number.map(n => "{n}") else "" }

fn model(reports: [Report], waiting: [Text], is_by_grade: Bool) -> List<Text> {
  keyed = model_rows(reports).map(row => {
    Entry { report, finding } = row[0]
    status = model_status(row, waiting)
    grade = row.filter_map(entry => entry.finding.grade).max()
    seen_in = row
      .filter(entry => entry.finding.seq is not none)
      .map(entry => "2027-01-07.{entry.report.survey.run}.upstream#{shown(entry.finding.seq)}")
    warnings = Warning.all
      .filter(warning => row.any(entry => entry.report.warnings.has(warning)))
      .map(warning => "{warning.name}")
      .sorted()

    by_status = [Status.worse, :new, :unseen, :gone, :no_worse].find(status) else 9
    by_grade = -(grade else finding.previous_grade else 9)
    (
      is_by_grade and status is :gone,
      status is not :worse,
      if is_by_grade { (by_grade, by_status) } else { (by_status, by_grade) },
      report.survey.tunnel,
      finding.cm,
      "{status.name},{report.survey.tunnel},{finding.id else ""},{finding.cm},upstream,"
        + "{shown(finding.clock)},{shown(finding.previous_grade)},{shown(grade)},"
        + "{seen_in.join(" ")},{warnings.join(" ")}",
    )
  })

  keyed.sorted().map(key => key.5)
}

test "the rows are the model's" (seed: u64) {
  var rng = random.new(seed)
  for _ in 0..10 {
    reports = random_reports(edit rng)
    waiting = pick<List<Text>>(edit rng, [[], [], ["t"], ["u"]])
    unsettled = Set.of(waiting.filter_map(tunnel => observations.Name.of(tunnel)))
    var listed = rows.of(reports, unsettled)
    expect listed.map(row => row.line) == model(reports, waiting, is_by_grade: false)
    rows.sort_by_grade(edit listed)
    expect listed.map(row => row.line) == model(reports, waiting, is_by_grade: true)
  }
}

// The worklist's rows: what each one says of its crack, and their order.
import ./joining { Origin }
import ./observations { Grade, Name }
import ./report { Finding, Report, Status }
import ./verdicts { Sightings }

pub const header = "status,tunnel,id,cm,measured_from,clock,previous_grade,grade,seen_in,warnings"

// `rank` is the crack's grade, or else its previous one. `line` is the row as it's printed.
pub data Row {
  status: Status,
  rank: Grade?,
  tunnel: Name,
  cm: Int,
  line: Text,
  origins: List<Origin>,
}

// The reports are in order of their runs' labels. `unsettled` has the tunnels with a waiting run.
pub fn of(reports: [Report], unsettled: Set<Name>) -> List<Row> {
  // Every finding is in exactly one row, and no row has two from one report.
  claim every origin: Origin {
    result.count(row => row.origins.has(origin)) == if origin.is_in(reports) { 1 } else { 0 }
  }

  claim every row in result {
    row.origins.size > 0 and joining.has_one_per_report(row.origins)
  }

  // A row is worse just when one of its findings is, and those rows come first.
  claim every row in result {
    (row.status is :worse) == verdicts.any_says(:worse, row.origins, reports)
  }

  claim every i in 1..result.size {
    if result[i].status is :worse { result[i - 1].status is :worse }
  }

  // A crack is gone only if its row's findings allow it.
  claim every row in result {
    if row.status is :gone { verdicts.may_be_gone(row.origins, reports, unsettled) }
  }

  // No run that matched it can have been left out of that row.
  claim every row in result {
    every first in row.origins {
      every other: Origin {
        if row.status is :gone and joining.are_surely_one(first, other, reports) {
          other.finding_in(reports).status is not (:worse | :no_worse)
        }
      }
    }
  }

  seen = reports.map(report => Sightings.of(report))
  cracks = joining.join(reports)
  rows = cracks.map(origins => {
    row_for(origins, verdicts.status_of(origins, reports, seen, unsettled), reports)
  })

  prove every origin: Origin {
    rows.count(row => row.origins.has(origin)) == cracks.count(crack => crack.has(origin))
  }

  by_priority(rows)
}

fn by_priority(rows: [Row]) -> List<Row> {
  claim every row in result { rows.has(row) }
  claim every origin: Origin {
    result.count(row => row.origins.has(origin)) == rows.count(row => row.origins.has(origin))
  }

  claim every i in 1..result.size {
    if result[i].status is :worse { result[i - 1].status is :worse }
  }

  rows
    .sorted_by(row => (-(row.rank else 0), row.tunnel[..], row.cm, row.line[..]))
    .sorted_by(row => row.status.priority)
}

// Rows that tie stay in the order that `of` gave them: by status, tunnel, distance and text.
pub fn sort_by_grade(edit rows: List<Row>) {
  // Only the order changes.
  claim is_permutation(rows, old rows)

  // Worse cracks come first, and none that may still be there comes after one that's gone.
  claim every i in 1..rows.size {
    if rows[i].status is :worse { rows[i - 1].status is :worse }
  }

  claim every i in 1..rows.size {
    if rows[i - 1].status is :gone { rows[i].status is :gone }
  }

  // Otherwise no row comes after one of a lower grade.
  claim every i in 1..rows.size {
    if (rows[i - 1].status is :worse) == (rows[i].status is :worse)
        and (rows[i - 1].status is :gone) == (rows[i].status is :gone) {
      (rows[i - 1].rank else 0) >= (rows[i].rank else 0)
    }
  }

  rows.sort_by(row => (tier(row.status), -(row.rank else 0)))
}

// Whatever their grades, worse cracks come first, as in every worklist, and gone ones last.
table tier(status: Status) -> Int {
  :worse                       => 1
  :new or :unseen or :no_worse => 2
  :gone                        => 3
}

// The first of the findings says where the crack is.
fn row_for(origins: [Origin], status: Status, reports: [Report]) -> Row {
  claim result.origins == origins and result.status == status

  Report { survey, measured_from, .. } = reports[origins[0].report]
  Finding { id, cm, clock, previous_grade, .. } = origins[0].finding_in(reports)
  grade = origins.filter_map(origin => origin.finding_in(reports).grade).max()
  seen_in = origins.filter_map(origin => {
    seq = try origin.finding_in(reports).seq
    "{reports[origin.report].survey.name_in_tunnel()}#{seq}"
  })

  warnings = Set.of(origins.flat_map(origin => reports[origin.report].warnings))

  cells: List<Text> = [
    status.name,
    survey.tunnel,
    text_cell(id else ""),
    "{cm}",
    measured_from.name,
    number_cell(clock),
    number_cell(previous_grade),
    number_cell(grade),
    seen_in.join(" "),
    warnings.map(warning => warning.name).sorted().join(" "),
  ]

  Row {
    status,
    rank: grade else previous_grade,
    tunnel: survey.tunnel,
    cm,
    line: cells.join(","),
    origins,
  }
}

const needs_quotes = ascii_set(",\"\r\n")

// csv.Writer would also quote a cell that begins with a byte-order mark.
fn text_cell(text: Str) -> Text {
  if text.find_in(needs_quotes) is none { return text }
  `"` + text.replace(`"`, `""`) + `"`
}

fn number_cell(number: Int?) -> Text {
  if number is some(n) { "{n}" } else { "" }
}

// The worklist's rows: what each one says of its crack, and their order.
import ./joining { Origin }
import ./observations { Grade, Name }
import ./report { Finding, Report, Status }
import ./verdicts { Sightings }

pub const header = "status,tunnel,id,cm,measured_from,clock,previous_grade,grade,seen_in,warnings"

// `rank` is the crack's grade, or else its previous one. `line` is the row as it's printed.
pub data Row { status: Status, rank: Grade?, tunnel: Name, cm: Int, line: Text }

// The reports are in order of their runs' labels. `unsettled` has the tunnels with a waiting run.
pub fn of(reports: [Report], unsettled: Set<Name>) -> List<Row> {
  seen = reports.map(report => Sightings.of(report))
  joining.join(reports)
    .map(
      origins => row_for(origins, verdicts.status_of(origins, reports, seen, unsettled), reports)
    )
    .sorted_by(row => (-(row.rank else 0), row.tunnel[..], row.cm, row.line[..]))
    .sorted_by(row => row.status.priority)
}

// The first of the findings says where the crack is.
fn row_for(origins: [Origin], status: Status, reports: [Report]) -> Row {
  Report { survey, measured_from, .. } = reports[origins[0].report]
  Finding { id, cm, clock, previous_grade, .. } = origins[0].finding_in(reports)
  grade = origins.filter_map(origin => origin.finding_in(reports).grade).max()
  seen_in = origins.filter_map(origin => {
    seq = try origin.finding_in(reports).seq
    "{reports[origin.report].survey.name_in_tunnel()}#{seq}"
  })

  warnings = Set.of(origins.flat_map(origin => reports[origin.report].warnings))

  cells: List<Text> = [
    status.name,
    survey.tunnel,
    text_cell(id else ""),
    "{cm}",
    measured_from.name,
    number_cell(clock),
    number_cell(previous_grade),
    number_cell(grade),
    seen_in.join(" "),
    warnings.map(warning => warning.name).sorted().join(" "),
  ]

  Row { status, rank: grade else previous_grade, tunnel: survey.tunnel, cm, line: cells.join(",") }
}

const needs_quotes = ascii_set(",\"\r\n")

// csv.Writer would also quote a cell that begins with a byte-order mark.
fn text_cell(text: Str) -> Text {
  if text.find_in(needs_quotes) is none { return text }
  `"` + text.replace(`"`, `""`) + `"`
}

fn number_cell(number: Int?) -> Text {
  if number is some(n) { "{n}" } else { "" }
}

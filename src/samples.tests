// Short ways to write surveys and reports in tests.
import time
import ./observations { Crack, Entry, Grade, Hour, Observation, Reading, RunId, Seq, SidePipe }
import ./report { Finding, Report, Status, Warning }
import ./spans { Span }
import ./surveys { Survey }

pub fn date(text: Str) -> time.Date { time.Date.read(text) else panic("that isn't a date") }

pub fn run_id(run: Str = "a1", entry: Entry = :upstream) -> RunId {
  RunId { tunnel: "fleet", date: date("2027-01-07"), run, entry }
}

pub fn survey_of(seen: [Observation], entry: Entry = :upstream) -> Survey {
  var survey = Survey.new(run_id(entry: entry))
  survey.add(seen)
  survey
}

pub fn joint(seq: Seq, cm: Reading) -> Observation { Observation { seq, cm, sight: :joint } }
pub fn manhole(seq: Seq, cm: Reading) -> Observation { Observation { seq, cm, sight: :manhole } }

pub fn side_pipe(seq: Seq, cm: Reading, clock: Hour) -> Observation {
  Observation { seq, cm, sight: :side_pipe(SidePipe { clock }) }
}

pub fn crack(seq: Seq, cm: Reading, grade: Grade, clock: Hour? = none) -> Observation {
  Observation { seq, cm, sight: :crack(Crack { grade, clock }) }
}

pub fn report_of(
  label: Str,
  findings: [Finding],
  warnings: [Warning] = [],
  covered: (Int, Int)? = (0, 3000),
  compared_with: Str? = "2025-06-01",
) -> Report {
  Report {
    survey: RunId.from_label(label) else panic("that isn't a label"),
    observations: 20,
    compared_with: compared_with.map(text => date(text)),
    measured_from: :upstream,
    warnings,
    covered: if covered is some((from_cm, to_cm)) { [Span { from_cm, to_cm }] } else { [] },
    findings,
  }
}

pub fn new_crack(cm: Int, clock: Hour?, seq: Int, grade: Grade) -> Finding {
  Finding { status: :new, cm, clock, seq, grade }
}

pub fn unseen(id: Str, cm: Int, clock: Hour?, previous_grade: Grade) -> Finding {
  Finding { status: :unseen, cm, clock, id, previous_grade }
}

pub fn gone(id: Str, cm: Int, clock: Hour?, previous_grade: Grade) -> Finding {
  Finding { status: :gone, cm, clock, id, previous_grade }
}

// `grades` are the previous one and the crawler's.
pub fn matched(id: Str, cm: Int, clock: Hour?, grades: (Grade, Grade), seq: Int) -> Finding {
  (previous_grade, grade) = grades
  status: Status = if grade > previous_grade { :worse } else { :no_worse }
  Finding { status, cm, clock, id, previous_grade, seq, grade }
}

// Short ways to write surveys in tests.
import time
import ./observations { Crack, Entry, Grade, Hour, Observation, Reading, RunId, Seq, SidePipe }
import ./surveys { Survey }

pub fn date(text: Str) -> time.Date { time.Date.read(text) else panic("that isn't a date") }

pub fn run_id(run: Str = "a1", entry: Entry = :upstream) -> RunId {
  RunId { tunnel: "fleet", date: date("2027-01-07"), run, entry }
}

pub fn survey_of(seen: [Observation], entry: Entry = :upstream) -> Survey {
  var survey = Survey.new(run_id(entry: entry))
  survey.add(seen)
  survey
}

pub fn joint(seq: Seq, cm: Reading) -> Observation { Observation { seq, cm, sight: :joint } }
pub fn manhole(seq: Seq, cm: Reading) -> Observation { Observation { seq, cm, sight: :manhole } }

pub fn side_pipe(seq: Seq, cm: Reading, clock: Hour) -> Observation {
  Observation { seq, cm, sight: :side_pipe(SidePipe { clock }) }
}

pub fn crack(seq: Seq, cm: Reading, grade: Grade, clock: Hour? = none) -> Observation {
  Observation { seq, cm, sight: :crack(Crack { grade, clock }) }
}

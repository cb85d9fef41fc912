// Prints one CSV of the cracks in the saved reports. It only reads, so the worker may be running.
import io
import time
import ./observations { RunId }
import ./outbox { Outbox, Shelf }
import ./report { Report }
import ./rows

pub fn print(out: Outbox, since: time.Date?) {
  reports = runs_on(:reports, out, since).filter_map(run => out.load<Report>(:reports, run.label()))
  lines = rows.of(reports).map(row => "{row.line}\n")
  io.write_stdout("{rows.header}\n{lines.join("")}")
}

fn runs_on(shelf: Shelf, out: Outbox, since: time.Date?) -> List<RunId> {
  out.runs(shelf).filter(run => run.date >= (since else run.date))
}

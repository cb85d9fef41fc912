// Prints one CSV of the cracks in the saved reports. It only reads, so the worker may be running.
import io
import ./outbox { Outbox }
import ./report { Report }
import ./rows

pub fn print(out: Outbox) {
  reports = out.runs(:reports).filter_map(run => out.load<Report>(:reports, run.label()))
  lines = rows.of(reports).map(row => "{row.line}\n")
  io.write_stdout("{rows.header}\n{lines.join("")}")
}

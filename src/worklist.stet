// Prints one CSV of the cracks in the saved reports. It only reads, so the worker may be running.
import error
import io
import time
import ./observations { RunId }
import ./outbox { Outbox, Shelf }
import ./report { Report }
import ./report_files { ReportFile, Source }
import ./rows
import ./surveys { Survey }

// Returns false if any run is waiting. Fails, with nothing printed, if a folder can't be read.
pub fn print(out: Outbox, since: time.Date?, is_by_grade: Bool) -> Bool {
  claim never uses files except [files.read]
  claim never uses network

  Saved { reports, waiting } = read_runs(out, since)
  for run, reason in waiting { Log.line("WAITING {run.label()}: {reason}") }

  unsettled = Set.of(waiting.map((run, _) => run.tunnel))
  var listed = rows.of(reports, unsettled)
  if is_by_grade { rows.sort_by_grade(edit listed) }

  lines = listed.map(row => "{row.line}\n")
  io.write_stdout("{rows.header}\n{lines.join("")}")
  waiting.is_empty()
}

// `waiting` has the runs whose latest version may not be in `reports`, and why.
data Saved { reports: List<Report>, waiting: Map<RunId, LogLine> }

fn read_runs(out: Outbox, since: time.Date?) -> Saved {
  // The surveys are listed and read last, so that none which the worker saved before one of the
  // reports can be missed.
  claim before load_report(_, _) { runs_on(shelf: :surveys) never called }

  var reports = List<Report>(), sources = Map<RunId, Source>(), waiting = Map<RunId, LogLine>()
  for run in runs_on(:reports, out, since) {
    loaded = load_report(run, out) catch e {
      waiting[run] = "its report is damaged: {e}"
      continue
    }

    file = loaded else continue  // Someone has just deleted it.
    sources[run] = file.source()
    reports.push(file.report.value)
  }

  for run in runs_on(:surveys, out, since) {
    if waiting.has(run) { continue }
    is_behind = lacks_report(run, sources.get(run), out) catch e {
      waiting[run] = "its survey is damaged: {e}"
      continue
    }

    if is_behind { waiting[run] = "its survey's latest version has no report" }
  }

  Saved { reports, waiting }
}

fn runs_on(shelf: Shelf, out: Outbox, since: time.Date?) -> List<RunId> {
  out.runs(shelf).filter(run => run.date >= (since else run.date))
}

fn load_report(run: RunId, out: Outbox) -> ReportFile? {
  file = try out.load<ReportFile>(:reports, run.label())
  if file.report.value.survey != run { fail error.other("it's of another run") }
  file
}

// `source` is what the run's report was made from, if it has one.
fn lacks_report(run: RunId, source: Source?, out: Outbox) -> Bool {
  survey = out.load<Survey>(:surveys, run.label()) else return false  // It's just been deleted.
  if survey.id != run { fail error.other("it's of another run") }
  not (source is some(reported) and reported.is_of(survey))
}

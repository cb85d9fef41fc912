// sewer-intake --inbox FOLDER --out FOLDER --archive URL [--once]
// sewer-intake --worklist --out FOLDER [--since DATE] [--by-grade]
//
// In the worker, three jobs run side by side: alerts, assembly and reporting. Only reporting calls
// the archive, and neither of the others ever waits for it. None of them waits for the log.
import cli
import error
import io
import settings
import tasks
import time
import ./alerts
import ./archive { Archive }
import ./assembly
import ./backlog { Backlog, Schedule }
import ./logbook { Logbook, Pending }
import ./outbox { Outbox }
import ./rebuilds { Ledger, Rebuilds }
import ./reporting { Reporter }
import ./worklist

// Turns crawlers' uploads into alerts, surveys and reports.
data Options {
  inbox: cli.File?,               // where crews put their .jsonl files (required for a worker)
  out: cli.File,                  // where to write alerts/, surveys/ and reports/
  archive: cli.Setting?,          // the archive of earlier surveys (required for a worker)
  archive_timeout: Timeout = 5m,  // how long the archive may take to answer
  patience: Duration = 30m,       // how long to wait for more of an incomplete run
  once: Bool,                     // deal with what's there, and then exit
  worklist: Bool,                 // only print a CSV of the cracks in --out's reports
  since: time.Date?,              // leave runs before this day out of the worklist
  by_grade: Bool,                 // order the worklist by grade, but worse first and gone last
}
  where worklist or not by_grade, "--by-grade is only for --worklist",
    worklist or inbox is not none, "--inbox is needed",
    worklist or archive is not none, "--archive is needed",
    worklist or since is none, "--since is only for --worklist"

type Timeout = Duration where it > 0s, "must be more than 0s"

Options is cli.Cli {
  inbox as "--inbox FOLDER"
  out as "--out FOLDER"
  archive as "--archive URL"
  archive_timeout as "--archive-timeout DURATION"
  patience as "--patience DURATION"
  since as "--since DATE"
}

// Fails only if it can't start. Returns false if any work was left undone.
fn run(options: Options) -> Bool {
  url = settings.parse_url(options.archive?.setting() else panic("a worker has an archive"))
    else fail error.other("--archive must be an http or https address")
  uploads = options.inbox?.path() else panic("a worker has an inbox")
  _ = io.list_names(uploads)

  reporter = Reporter {
    out: Outbox.at(options.out.path()),
    archive: Archive.at(url, options.archive_timeout),
    patience: options.patience,
    mode: if options.once { :once } else { :watch },
  }

  _lock = reporter.out.open() catch io.Error { reason: :busy, .. } {
    fail error.other("another worker is using --out")
  }

  with Backlog = Schedule.new(), Rebuilds = Ledger.new() {
    // The last worker may have stopped between saving a survey and saving its report.
    for label in reporter.out.labels(:surveys) { Backlog.add(label) }

    (are_alerts_done, are_reports_done) = tasks.all(
      () => alerts.run(uploads, reporter.out, reporter.mode),
      () => assemble_and_report(uploads, reporter),
    )
    are_alerts_done and are_reports_done
  }
}

fn assemble_and_report(uploads: Path, reporter: Reporter) -> Bool {
  (is_assembled, is_reported) = match reporter.mode {
    :watch => tasks.all(() => assembly.run(uploads, reporter.out, :watch), () => reporter.run())
    // No more is coming, so each run is reported just once, with all of its uploads.
    :once => (assembly.run(uploads, reporter.out, :once), reporter.run())
  }

  is_assembled and is_reported
}

fn run_with_logbook(options: Options) -> u8 {
  code: u8 = with Log = logbook.Queued {} {
    (if run(options) { 0 } else { 1 }) catch e { io.report(2, "sewer-intake: {e}") }
  }

  Logbook.close()
  code
}

fn main() -> u8 {
  options = cli.read<Options>("sewer-intake") catch e { return cli.report(e) }
  if options.worklist {
    out = Outbox.at(options.out.path())
    is_up_to_date = worklist.print(out, options.since, options.by_grade) catch e {
      return io.report(2, "sewer-intake: {e}")
    }

    return if is_up_to_date { 0 } else { 1 }
  }

  with Logbook = Pending.new() {
    (code, _) = tasks.all(() => run_with_logbook(options), () => logbook.write_out())
    code
  }
}

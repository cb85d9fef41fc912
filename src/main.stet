// sewer-intake --inbox FOLDER --out FOLDER [--once]
import cli
import io
import tasks
import ./alerts
import ./assembly
import ./inbox { Mode }
import ./outbox { Outbox }

// Turns crawlers' uploads into alerts, surveys and reports.
data Options {
  inbox: cli.File,  // where crews put their .jsonl files
  out: cli.File,    // where to write alerts/, surveys/ and reports/
  once: Bool,       // deal with what's there, and then exit
}

Options is cli.Cli { inbox as "--inbox FOLDER", out as "--out FOLDER" }

fn main() -> u8 {
  options = cli.read<Options>("sewer-intake") catch e { return cli.report(e) }
  uploads = options.inbox.path()
  _ = io.list_names(uploads) catch e { return io.report(2, "sewer-intake: {e}") }

  out = Outbox.at(options.out.path())
  _lock = out.open() catch e {
    if e.reason is :busy {
      return io.report(2, "sewer-intake: another worker is using --out")
    }

    return io.report(2, "sewer-intake: {e}")
  }

  mode: Mode = if options.once { :once } else { :watch }
  (are_alerts_done, is_assembly_done) =
    tasks.all(() => alerts.run(uploads, out, mode), () => assembly.run(uploads, out, mode))
  if are_alerts_done and is_assembly_done { 0 } else { 1 }
}

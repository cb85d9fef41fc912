// Works through the backlog: fetches each survey's predecessor, compares them and saves the report.
import cores
import json
import system
import tasks
import ./archive { Archive }
import ./backlog { Backlog }
import ./baseline { Baseline }
import ./inbox { Mode }
import ./outbox { Outbox }
import ./rebuilds { Rebuilds }
import ./report { Status }
import ./report_files { ReportFile, Source }
import ./surveys { Survey }

const max_at_once = 4
const retry_delay = 30s
const poll_interval = 100ms

// `patience` is how long an incomplete run may be quiet before it's reported as it stands.
pub data Reporter { out: Outbox, archive: Archive, patience: Duration, mode: Mode }

type Outcome = done | not_yet(Duration) | failed

// Returns false if any report was left undone.
pub fn Reporter.run(self) -> Bool {
  tasks.map_index(max_at_once, _ => @work()).all(is_done => is_done)
}

fn Reporter.work(self) -> Bool {
  var is_done = true
  loop {
    label = Backlog.start_next(Clock.monotonic()) else {
      if @mode is :once and Backlog.is_idle() { return is_done }
      if tasks.sleep(poll_interval) is not :woke { return false }
      continue
    }

    match @attempt(label) {
      :done => Backlog.finish(label, none)
      :not_yet(delay) => Backlog.finish(label, Clock.monotonic() + delay)
      :failed if @mode is :watch => Backlog.finish(label, Clock.monotonic() + retry_delay)
      :failed => {
        Backlog.finish(label, none)
        is_done = false
      }
    }
  }
}

// This is isolated so that a bug which one survey sets off can't stop the alerts.
fn Reporter.attempt(self, label: Str) -> Outcome {
  tasks.isolated(() => @bring_up_to_date(label)) catch e {
    Log.line("can't report on {label} yet: {e}")
    :failed
  }
}

fn Reporter.bring_up_to_date(self, label: Str) -> Outcome {
  saved = @out.load<Survey>(:surveys, label) catch e {
    Rebuilds.recall(label)  // Its uploads then wait for it to be deleted.
    fail e
  }

  survey = saved else return :done  // Someone has deleted it.
  if @is_reported(label, survey) { return :done }
  if @mode is :watch and not survey.is_complete() {
    quiet_for = Clock.now() - @out.saved_at(:surveys, label)

    // If the clock has gone back, an early report is better than a long wait.
    if 0s <= quiet_for < @patience { return :not_yet(@patience - quiet_for) }
  }

  earlier = @archive.survey_before(survey.id)
  (text, summary) = cores.compute(() => write_up(survey, earlier)) else fail NoAnswer {}
  @out.save(:reports, label, text)
  Log.line("REPORT {label}: {system.unquoted_line(summary)}")
  :done
}

fn Reporter.is_reported(self, label: Str, survey: Survey) -> Bool {
  saved = @out.load<Source>(:reports, label) catch json.Error(_) { return false }
  saved is some(source) and source.is_of(survey)
}

// Returns the report's file, and a summary for the log.
fn write_up(survey: Survey, earlier: Baseline?) -> (Text, Text) {
  result = if earlier is some(found) { report.compare(survey, found) } else { report.first(survey) }
  counts = Status.all.map(status => "{result.count(status)} {status.name}")
  summary = (counts + result.warnings.map(each => "{each.name}")).join(", ")
  (json.pretty(json.encode(ReportFile.of(result, survey))), summary)
}

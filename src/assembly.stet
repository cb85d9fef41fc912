// Adds what's in each upload to the saved survey of its run.
import cores
import json
import ./alerts
import ./backlog { Backlog }
import ./inbox { Mode, Skipped, Upload }
import ./observations { Observation, RunId }
import ./outbox { Outbox }
import ./rebuilds { Rebuilds }
import ./surveys { Survey }
import ./suspects { Suspect }

pub fn run(uploads: Path, out: Outbox, mode: Mode) -> Bool {
  rebuilds.follow(uploads, mode, upload => take_in(upload, out))
}

// Returns the labels of the surveys that the upload is now in, or none if it failed.
fn take_in(upload: Upload, out: Outbox) -> List<Text>? {
  var runs = Map<RunId, List<Observation>>(), unreadable = List<Suspect>()
  skipped = upload.each_arrival(arrival => match arrival {
    :observation(id, seen) => runs.get_or_insert(id, []).push(seen)
    :suspect(suspect) => unreadable.push(suspect)
  }) catch e {
    Log.line("can't read {upload.name}: {e}")
    return none
  }

  // While a file is growing, its last line is often only half there.
  if upload.is_settled and skipped is some(lines) {
    Skipped { count, first_line, reason } = lines
    Log.line("{upload.name}: can't read {count} of its lines, such as line {first_line}: {reason}")
  }

  if not extend_surveys(runs, unreadable, upload, out) { return none }
  runs.map((id, _) => id.label())
}

fn extend_surveys(
  runs: Map<RunId, List<Observation>>,
  unreadable: [Suspect],
  upload: Upload,
  out: Outbox,
) -> Bool {
  // A line that can't be read may be of any run, so they all wait for its alert.
  claim before extend_survey(_, _, _) {
    every each in unreadable { alerts.raise(suspect: each) returned _ }
  }

  for suspect in unreadable {
    alerts.raise(suspect, upload, out) catch e {
      Log.line("can't add {upload.name} to the surveys until its alerts are saved: {e}")
      return false
    }
  }

  var is_done = true
  for id, arrived in runs {
    extend_survey(id, arrived, out) catch e {
      Log.line("can't add to the survey {id.label()}: {e}")
      is_done = false
    }
  }

  is_done
}

fn extend_survey(id: RunId, arrived: [Observation], out: Outbox) {
  // An upload may be deleted once it's been reported on, so nothing gets into a survey while it's
  // still owed an alert.
  claim before Outbox.save(_, shelf, _, _) {
    if shelf is :surveys {
      every each in arrived { alerts.consider(id: id, observation: each) returned _ }
    }
  }

  saved = out.load<Survey>(:surveys, id.label()) else {
    Rebuilds.recall(id.label())  // Unless the run is new, its survey has been deleted.
    Survey.new(id)
  }

  survey = cores.compute(() => merged(saved, arrived)) else fail NoAnswer {}
  if survey.observations.size > saved.observations.size {
    for observation in arrived { alerts.consider(id, observation, out) }
    out.sync(:alerts)  // The other job's alerts may not be on the disk yet.
    text = cores.compute(() => json.encode(survey)) else fail NoAnswer {}
    out.save(:surveys, id.label(), text)
  }

  // Even if nothing is new, since an earlier try may have saved the survey and then failed.
  Backlog.add(id.label())
}

fn merged(take survey: Survey, arrived: [Observation]) -> Survey {
  survey.add(arrived)
  survey
}

// Sends out severe findings. This reads the uploads for itself, so that it can't be held up by the
// archive, an unfinished run or a damaged survey.
import codec
import json { Json }
import sha256
import ./inbox { Mode, Upload }
import ./observations { Crack, Grade, Hour, Observation, RunId }
import ./outbox { Outbox }
import ./suspects { Suspect }

// The distance and clock position are the crawler's own, from where it went in.
data Alert is Json { survey: RunId, seq: Int, cable_cm: Int, grade: Grade, clock: Hour? }

data SuspectAlert is Json { upload: Text, line: Text, reason: Text }

pub fn run(uploads: Path, out: Outbox, mode: Mode) -> Bool {
  // A severe finding never waits for the archive.
  claim never uses network

  inbox.follow(uploads, mode, upload => scan(upload, out))
}

// Returns false if it failed.
fn scan(upload: Upload, out: Outbox) -> Bool {
  _ = upload.each_arrival(arrival => match arrival {
    :observation(id, observation) => consider(id, observation, out)
    :suspect(suspect) => raise(suspect, upload, out)
  }) catch e {
    Log.line("can't raise the alerts in {upload.name}: {e}")
    return false
  }

  true
}

// Assembly calls this too, and whichever job gets there first raises the alert.
pub fn consider(id: RunId, observation: Observation, out: Outbox) {
  // Every crack of grade 4 or 5 gets an alert, unless it has one already, and nothing else does.
  claim if succeeds {
    (observation.sight is :crack(crack) and crack.grade >= 4)
      == Outbox.save_once(shelf: :alerts) returned _
  }

  :crack(crack) = observation.sight else return
  if not crack.is_severe() { return }

  Observation { seq, cm, .. } = observation
  alert = Alert { survey: id, seq, cable_cm: cm, grade: crack.grade, clock: crack.clock }
  if not out.save_once(:alerts, alert.label(), json.encode(alert)) { return }
  Log.line("SEVERE {id.label()}: a grade {crack.grade} crack at {cm} cm on the cable")
}

// Assembly calls this too. The alert is named by the text alone, whichever upload that came in.
pub fn raise(suspect: Suspect, upload: Upload, out: Outbox) {
  claim if succeeds { Outbox.save_once(shelf: :alerts) returned _ }

  Suspect { text, reason } = suspect
  label = "unreadable.{codec.hex(sha256.sha256(text))}"
  alert = SuspectAlert { upload: upload.name, line: text.utf8_lossy(), reason }
  if not out.save_once(:alerts, label, json.encode(alert)) { return }
  Log.line("SEVERE {upload.name}: can't read a crack that may be severe: {reason} ({label})")
}

// This says all that the alert does, so two versions of one observation each get a file.
fn Alert.label(self) -> Text {
  wall = if @clock is some(hour) { ".clock{hour}" } else { "" }
  "{@survey.label()}.seq{@seq}.cm{@cable_cm}.grade{@grade}{wall}"
}

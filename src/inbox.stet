// The folder that crews upload to. It's only ever read, so an upload may grow, stall, resume or be
// replaced at any time. A file is read from its start whenever it changes, and so whatever is done
// with an observation has to be safe to repeat.
import io
import system
import tasks
import ./observations { Observation, RunId }
import ./salvage
import ./suspects { Suspect }

const poll_interval = 200ms

// A file is read again after this long if that failed. It's also read once more after its last
// change, since two writes within a tick of the disk's clock can look like one.
const second_look = 5s

// Whether to deal with what's there and stop, or to keep watching.
pub type Mode = once | watch

// An upload is settled if it hasn't just been seen to change.
pub type Upload { pub readonly name: Text, path: Path, pub readonly is_settled: Bool }

pub data Skipped { count: Int, first_line: Int, reason: Text }

pub type Arrival = observation(RunId, Observation) | suspect(Suspect)

// Passes on each whole observation or suspect, and says which lines couldn't be read as they stand.
pub fn Upload.each_arrival(self, handle: fn(Arrival) fails io.Error) -> Skipped? {
  var skipped: Skipped? = none, line_number = 0
  io.open(@path).each_line(line => {
    line_number += 1
    @let_others_run()
    if line.trim().is_empty() { return }
    (id, observation) = observations.parse_line(line) catch e {
      if edit skipped is some(earlier) {
        earlier.count += 1
      } else {
        skipped = Skipped { count: 1, first_line: line_number, reason: "{e}" }
      }

      return @each_salvaged(line, handle)
    }

    handle(:observation(id, observation))
  })

  skipped
}

fn Upload.each_salvaged(self, line: [u8], handle: fn(Arrival) fails io.Error) {
  salvage.each_object(
    line,
    () => @let_others_run(),
    object => {
      text = line[object.start..object.end]
      (id, observation) = observations.parse_line(text) catch e {
        if object.may_be_severe {
          handle(:suspect(Suspect { text, reason: e.public_message() }))
        }

        return
      }

      handle(:observation(id, observation))
    },
  )
}

fn Upload.let_others_run(self) {
  if not tasks.yield_now() { fail io.error(@path, :canceled) }
}

// An upload that's done names the surveys that it was added to. One that failed is tried again.
pub type Outcome = done(Set<Text>) | failed

// Passes each upload to `handle`, and again if `lost` names a survey that it was added to. Returns
// false if anything is left undone.
pub fn follow(
  folder: Path,
  mode: Mode,
  handle: fn(Upload) -> Outcome,
  lost: fn() -> Set<Text>,
) -> Bool {
  present = list(folder) else return false
  if mode is :once {
    return present.map(entry => handle(upload(folder, entry.name, true))).all(it => it is :done(_))
  }

  now = Clock.monotonic()
  var visits = Map.of(present, entry => (entry.name, Visit { stat: entry.stat, next: :at(now) }))
  loop {
    if tasks.sleep(poll(folder, edit visits, handle, lost)) is not :woke { return false }
  }
}

// How a file looked when it was last listed, and when to read it even if it hasn't changed.
data Visit { stat: io.Stat, next: NextRead }

type NextRead = at(MonotonicTime) | if_lost(Set<Text>)

// Returns how long to wait before the next poll.
fn poll(
  folder: Path,
  edit visits: Map<Text, Visit>,
  handle: fn(Upload) -> Outcome,
  lost: fn() -> Set<Text>,
) -> Duration {
  present = list(folder) else return second_look
  names = Set.of(present.map(entry => entry.name))
  visits.retain((name, _) => names.has(name))

  for entry in present {
    if visits.get(entry.name)?.stat == entry.stat { continue }
    _ = handle(upload(folder, entry.name, false))  // The second look makes up for a failure.
    visits[entry.name] = Visit { stat: entry.stat, next: :at(Clock.monotonic() + second_look) }
  }

  // After a restart there may be many files to read again, and they mustn't hold up a new one.
  started = Clock.monotonic()
  make_due(edit visits, lost(), started)
  for entry in present {
    if visits[entry.name].next is not :at(due) or due > started { continue }
    outcome = handle(upload(folder, entry.name, true))
    make_due(edit visits, lost(), started)  // This comes first, so as to leave this upload out.
    visits[entry.name].next = match outcome {
      :done(surveys) => :if_lost(surveys)
      :failed => :at(Clock.monotonic() + second_look)
    }

    if Clock.monotonic() - started > poll_interval { return 0s }
  }

  poll_interval
}

fn make_due(edit visits: Map<Text, Visit>, lost: Set<Text>, now: MonotonicTime) {
  if lost.is_empty() { return }
  for _, edit visit in visits {
    if visit.next is :if_lost(surveys) and surveys.has_any(lost) { visit.next = :at(now) }
  }
}

fn upload(folder: Path, name: Str, is_settled: Bool) -> Upload {
  Upload { name, path: "{folder}/{name}", is_settled }
}

// The uploads, newest first. Crews may keep other files here too, such as video.
fn list(folder: Path) -> List<io.Entry>? {
  entries = io.list(folder) catch e {
    Log.line("can't list the uploads: {e}")
    return none
  }

  entries
    .filter(entry => entry.stat.kind is :file and entry.name.ends_with(".jsonl"))
    .sorted_by(entry => entry.stat.modified)
    .reversed()
}

// The folder that crews upload to. It's only ever read, so an upload may grow, stall, resume or be
// replaced at any time. A file is read from its start whenever it changes, and so whatever is done
// with an observation has to be safe to repeat.
import io
import system
import tasks
import ./observations { Observation, RunId }
import ./salvage
import ./suspects { Suspect }

const poll_interval = 200ms

// A file is read again after this long if that failed. It's also read once more after its last
// change, since two writes within a tick of the disk's clock can look like one.
const second_look = 5s

// Whether to deal with what's there and stop, or to keep watching.
pub type Mode = once | watch

// An upload is settled if it hasn't just been seen to change.
pub type Upload { pub readonly name: Text, path: Path, pub readonly is_settled: Bool }

pub data Skipped { count: Int, first_line: Int, reason: Text }

pub type Arrival = observation(RunId, Observation) | suspect(Suspect)

// Passes on each whole observation or suspect, and says which lines couldn't be read as they stand.
pub fn Upload.each_arrival(self, handle: fn(Arrival) fails io.Error) -> Skipped? {
  var skipped: Skipped? = none, line_number = 0
  io.open(@path).each_line(line => {
    line_number += 1
    @let_others_run()
    if line.trim().is_empty() { return }
    (id, observation) = observations.parse_line(line) catch e {
      if edit skipped is some(earlier) {
        earlier.count += 1
      } else {
        skipped = Skipped { count: 1, first_line: line_number, reason: "{e}" }
      }

      return @each_salvaged(line, handle)
    }

    handle(:observation(id, observation))
  })

  skipped
}

fn Upload.each_salvaged(self, line: [u8], handle: fn(Arrival) fails io.Error) {
  salvage.each_object(
    line,
    () => @let_others_run(),
    object => {
      text = line[object.start..object.end]
      (id, observation) = observations.parse_line(text) catch e {
        if object.may_be_severe {
          handle(:suspect(Suspect { text, reason: e.public_message() }))
        }

        return
      }

      handle(:observation(id, observation))
    },
  )
}

fn Upload.let_others_run(self) {
  if not tasks.yield_now() { fail io.error(@path, :canceled) }
}

// Passes each upload to `handle`, which returns false if it failed. Returns false if anything is
// left undone.
pub fn follow(folder: Path, mode: Mode, handle: fn(Upload) -> Bool) -> Bool {
  if mode is :once {
    present = list(folder) else return false
    return present.map(entry => handle(upload(folder, entry.name, true))).all(is_done => is_done)
  }

  var watcher = Watcher.start(folder) else return false
  loop {
    if tasks.sleep(watcher.poll(handle).pause) is not :woke { return false }
  }
}

pub type Watcher { folder: Path, visits: Map<Text, Visit> }

// How a file looked when it was last listed, and when to read it even if it hasn't changed.
data Visit { stat: io.Stat, due: MonotonicTime? }

// `deleted` has the uploads that have gone since the last poll, and `pause` is how long to wait
// before the next.
pub data Poll { deleted: List<Text>, pause: Duration }

// Returns none if the folder can't be listed.
pub fn Watcher.start(folder: Path) -> Watcher? {
  present = try list(folder)
  now = Clock.monotonic()
  visits = Map.of(present, entry => (entry.name, Visit { stat: entry.stat, due: now }))
  Watcher { folder, visits }
}

// Passes on the uploads that have changed, and then those that are due. One that fails is tried
// again later.
pub fn Watcher.poll(edit self, handle: fn(Upload) -> Bool) -> Poll {
  present = list(@folder) else return Poll { deleted: [], pause: second_look }
  names = Set.of(present.map(entry => entry.name))
  deleted = @visits.filter_map((name, _) => if names.has(name) { none } else { copy name })
  for name in deleted { @visits.swap_remove(name) }

  for entry in present {
    if @visits.get(entry.name)?.stat == entry.stat { continue }
    _ = handle(upload(@folder, entry.name, false))  // The second look makes up for a failure.
    @visits[entry.name] = Visit { stat: entry.stat, due: Clock.monotonic() + second_look }
  }

  // After a restart there may be many files to read again, and they mustn't hold up a new one.
  started = Clock.monotonic()
  for entry in present {
    if @visits[entry.name].due is not some(due) or due > started { continue }
    is_done = handle(upload(@folder, entry.name, true))
    @visits[entry.name].due = if is_done { none } else { Clock.monotonic() + second_look }
    if Clock.monotonic() - started > poll_interval { return Poll { deleted, pause: 0s } }
  }

  Poll { deleted, pause: poll_interval }
}

// Makes an upload due at once, if it's still there.
pub fn Watcher.read_again(edit self, name: Str) {
  if edit @visits.get(name) is some(visit) { visit.due = Clock.monotonic() }
}

fn upload(folder: Path, name: Str, is_settled: Bool) -> Upload {
  Upload { name, path: "{folder}/{name}", is_settled }
}

// The uploads, newest first. Crews may keep other files here too, such as video.
fn list(folder: Path) -> List<io.Entry>? {
  entries = io.list(folder) catch e {
    Log.line("can't list the uploads: {e}")
    return none
  }

  entries
    .filter(entry => entry.stat.kind is :file and entry.name.ends_with(".jsonl"))
    .sorted_by(entry => entry.stat.modified)
    .reversed()
}

// The folders that the worker writes. Each file is saved whole or not at all, so the worker can be
// killed at any moment.
import cores
import io
import json { Json }
import ./observations { RunId }

pub type Shelf = alerts | surveys | reports

pub type Outbox { top: Path }

pub fn Outbox.at(top: Path) -> Outbox { Outbox { top } }

// Makes the folders, and keeps other workers out until the result is dropped.
pub fn Outbox.open(self) -> io.Lock {
  for shelf in Shelf.all { io.make_folders(@folder(shelf)) }
  lock = io.lock("{@top}/", 0s)

  // The last worker may have stopped before its changes were on the disk, and this one is about to
  // take them as done.
  io.sync_parent(@top)
  io.sync(@top)
  for shelf in Shelf.all { @sync(shelf) }
  lock
}

// Makes sure that the files on a shelf would outlast a power cut.
pub fn Outbox.sync(self, shelf: Shelf) {
  io.sync(@folder(shelf)) catch io.Error { reason: :missing, .. } {}  // It's been cleared away.
}

fn Outbox.folder(self, shelf: Shelf) -> Path { "{@top}/{shelf.name}" }
fn Outbox.file(self, shelf: Shelf, label: Str) -> Path { "{@folder(shelf)}/{label}.json" }

pub fn Outbox.labels(self, shelf: Shelf) -> List<Text> {
  io.list_names(@folder(shelf))
    .filter_map(name => name.strip_suffix(".json").map(stem => copy stem))
}

// The runs that have a file on a shelf, in order of their labels. The shelf may be missing, but the
// folder that it belongs in may not.
pub fn Outbox.runs(self, shelf: Shelf) -> List<RunId> {
  labels = @labels(shelf) catch io.Error { reason: :missing, .. } {
    _ = io.list_names(@top)
    return []
  }

  labels.sorted().filter_map(label => RunId.from_label(label))
}

pub fn Outbox.saved_at(self, shelf: Shelf, label: Str) -> Moment {
  io.open(@file(shelf, label)).stat().modified.moment()
}

pub fn Outbox.save(self, shelf: Shelf, label: Str, text: Str) {
  io.make_folders(@folder(shelf))  // Someone may have cleared the whole folder away.
  io.save(@file(shelf, label), "{text}\n")
}

// Returns false if the file is there already. Of several calls at once, only one returns true.
pub fn Outbox.save_once(self, shelf: Shelf, label: Str, text: Str) -> Bool {
  file = @file(shelf, label)
  if io.exists(file) { return false }  // This is the usual case, and needs no write.
  io.make_folders(@folder(shelf))
  io.save_new(file, "{text}\n") catch io.Error { reason: :exists, .. } { return false }
  true
}

// Returns none if there's no such file, and fails if it's damaged. A file can be large, so it's
// decoded on another thread, where no alert has to wait for it.
pub fn Outbox.load<T: Json + Copy + Owned>(self, shelf: Shelf, label: Str) -> T? {
  text = io.read(@file(shelf, label)) catch io.Error { reason: :missing, .. } { return none }
  cores.compute(() => json.decode<T>(text)) else fail NoAnswer {}
}

// Makes a deleted survey whole again. The inbox stops passing on an upload once it has settled, so
// the survey would otherwise come back with only what arrived later. A job that finds a survey
// missing or damaged therefore recalls the uploads that went into it, and they're read again. If
// it's damaged, they keep failing, and so being tried, until someone deletes it.
//
// None of this is saved, since each start reads every upload anyway.
import tasks
import ./inbox { Mode, Upload, Watcher }

pub shared port Rebuilds = Ledger { record, forget, recall, take_recalled }

// Which settled uploads went into which surveys, by their names and labels. It's kept both ways
// round, so that nothing here takes longer in a larger inbox.
pub type Ledger {
  surveys_of: Map<Text, List<Text>> = Map(),
  uploads_of: Map<Text, Set<Text>> = Map(),
  recalled: Set<Text> = Set(),
}

pub fn Ledger.new() -> Ledger { Ledger {} }

pub fn Ledger.record(edit self, upload: Str, surveys: [Text]) {
  for label in surveys { @uploads_of.get_or_insert(label, Set()).add(upload) }
  @surveys_of.get_or_insert(upload, []).extend(surveys)
}

pub fn Ledger.forget(edit self, upload: Str) {
  @recalled.swap_remove(upload)
  for label in @surveys_of.swap_remove(upload) else [] {
    edit uploads = @uploads_of.get(label) else continue
    uploads.swap_remove(upload)
    if uploads.is_empty() { @uploads_of.swap_remove(label) }
  }
}

// Has the survey's uploads read again. A new run has none, so nothing happens.
pub fn Ledger.recall(edit self, label: Str) {
  if @uploads_of.get(label) is some(uploads) { @recalled.add_all(uploads) }
}

pub fn Ledger.take_recalled(edit self) -> Set<Text> { replace(edit @recalled, Set()) }

// Like `inbox.follow`, but passes an upload on again when it's recalled. `take_in` returns the
// labels of the surveys that the upload is now in, or none if it failed.
pub fn follow(folder: Path, mode: Mode, take_in: fn(Upload) -> List<Text>?) -> Bool {
  if mode is :once {
    return inbox.follow(folder, :once, upload => take_in(upload) is not none)
  }

  var watcher = Watcher.start(folder) else return false
  loop {
    poll = watcher.poll(upload => take_in_and_record(upload, take_in))
    for name in poll.deleted { Rebuilds.forget(name) }

    recalled = Rebuilds.take_recalled()
    for name in recalled { watcher.read_again(name) }
    if tasks.sleep(if recalled.is_empty() { poll.pause } else { 0s }) is not :woke { return false }
  }
}

// An upload is in the ledger only once the inbox has finished with it. So one that's being read, or
// that will be read again anyway, is never recalled.
fn take_in_and_record(upload: Upload, take_in: fn(Upload) -> List<Text>?) -> Bool {
  Rebuilds.forget(upload.name)
  surveys = take_in(upload) else return false
  if upload.is_settled { Rebuilds.record(upload.name, surveys) }
  true
}

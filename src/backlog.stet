// The surveys whose reports may be out of date, by label. This isn't saved, since each start looks
// at every survey anyway.

pub shared port Backlog = Schedule { add, start_next, finish, is_idle }

// `queued` has the same labels as `ready`, so that one is found quickly.
pub type Schedule {
  ready: Deque<Text> = Deque(),
  queued: Set<Text> = Set(),
  later: Map<Text, MonotonicTime> = Map(),
  running: Set<Text> = Set(),
}

pub fn Schedule.new() -> Schedule { Schedule {} }

pub fn Schedule.add(edit self, label: Str) {
  claim identical(@running, old @running)

  @later.swap_remove(label)
  if @queued.add(label) { @ready.push_back(copy label) }
}

// Returns the survey that has waited longest.
pub fn Schedule.start_next(edit self, now: MonotonicTime) -> Text? {
  // A survey is never worked on twice at once, or an older report could replace a newer one.
  claim if result is some(started) { not (old @running).has(started) and @running.has(started) }

  for label in @later.filter_map((label, due) => if due <= now { copy label } else { none }) {
    @add(label)
  }

  for _ in 0..@ready.size {
    label = try @ready.pop_front()
    if @running.add(label) {
      @queued.swap_remove(label)
      return label
    }

    @ready.push_back(label)
  }

  none
}

pub fn Schedule.finish(edit self, label: Str, again_at: MonotonicTime?) {
  @running.swap_remove(label)
  if again_at is some(due) and not @queued.has(label) { @later[label] = due }
}

pub fn Schedule.is_idle(self) -> Bool {
  @ready.is_empty() and @later.is_empty() and @running.is_empty()
}

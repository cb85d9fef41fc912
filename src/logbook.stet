// The log. A plain `Log.line` stops every job for as long as standard error is full, so the jobs
// leave their lines here, and only the task that writes them ever waits for the reader.
import exec
import net
import system { LogRecord }
import tasks

// A line is dropped only if this much is waiting, and none has been written for this long.
const max_waiting_bytes = 1 << 20
const stuck_after = 10s

pub shared port Logbook = Pending { add, start_next, close, changes }

// `writing_since` is when the line that's being written was handed out.
pub type Pending {
  notify: tasks.Notify,
  lines: Deque<LogLine> = Deque(),
  bytes: Int = 0,
  dropped: Int = 0,
  writing_since: MonotonicTime? = none,
  is_closed: Bool = false,
}

pub type Next = line(LogLine) | end

pub fn Pending.new() -> Pending { Pending { notify: tasks.Notify.new() } }

pub fn Pending.add(edit self, line: LogLine, now: MonotonicTime) {
  is_stuck = @writing_since is some(since) and now - since >= stuck_after
  if is_stuck and @bytes >= max_waiting_bytes {
    @dropped += 1
    return
  }

  @lines.push_back(line)
  @bytes += line.size
  @notify.wake_all()
}

// Call this when the last line has been written. Returns none if there's nothing to do yet.
pub fn Pending.start_next(edit self, now: MonotonicTime) -> Next? {
  @writing_since = none
  dropped = replace(edit @dropped, 0)
  if dropped > 0 {
    @add("dropped {dropped} lines while nobody was reading this log", now)
  }

  line = @lines.pop_front() else return if @is_closed { :end } else { none }
  @bytes -= line.size
  @writing_since = now
  :line(line)
}

pub fn Pending.close(edit self) {
  @is_closed = true
  @notify.wake_all()
}

pub fn Pending.changes(self) -> tasks.Notify { @notify }

// This takes libraries' lines too, such as the HTTP client's.
pub data Queued {}

pub Queued is Log {
  forward is_enabled
  fn line(self, line: LogLine) { Logbook.add(line, Clock.monotonic()) }
  fn record(self, record: LogRecord) { @line(record.text()) }
}

// Returns once the logbook is closed, and all of its lines are written.
pub fn write_out() {
  stream = Exec.standard_stream(:error)
  while next() is :ok(:line(line)) {
    match stream {
      :ok(conn) => _ = Net.write(conn, "{line}\n")  // A failure has nowhere to be reported.
      :failed(_) => Log.line(line)
    }
  }
}

fn next() -> tasks.Next<Next> {
  Logbook.changes().wait_for_item(() => Logbook.start_next(Clock.monotonic()))
}

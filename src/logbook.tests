import system

// Each line is 100 KB, so that a few fill the logbook.
fn numbered(number: Int) -> LogLine {
  var line: LogLine = "{number} "
  for _ in 0..100 { line.add(system.unquoted_line("x".repeat(1000))) }
  line
}

type Seconds = Int where 0 <= it <= 30
type Lines = Int where 0 <= it <= 15

// The jobs log some lines, and then more, while the reader pauses. It then takes a few.
data Round { early: Lines, pause: Seconds, late: Lines, taken: Lines }

// The line that's to be written next, without its padding.
fn take_line(edit pending: Pending, now: MonotonicTime) -> Text? {
  :line(line) = try pending.start_next(now) else return none
  line.unquoted().trim_chars("x").trim()
}

fn lines_read(rounds: [Round]) -> (Int, List<Text>) {
  var pending = Pending.new(), now = Clock.monotonic(), logged = 0, written = List<Text>()
  for Round { early, pause, late, taken } in rounds {
    for i in 0..early { pending.add(numbered(logged + i), now) }
    now += Duration.from_seconds(pause)
    for i in early..early + late { pending.add(numbered(logged + i), now) }
    logged += early + late
    for _ in 0..taken { written.push(take_line(edit pending, now) else break) }
  }

  pending.close()
  while take_line(edit pending, now) is some(line) { written.push(line) }
  expect pending.start_next(now) is some(:end) and pending.bytes == 0
  (logged, written)
}

test "each line is written in order, or counted at the place where it was dropped" (
  rounds: [Round; 4],
) {
  (logged, written) = lines_read(rounds)
  var due = 0
  for line in written {
    if line.strip_prefix("dropped ") is some(rest) {
      due += rest.cut(' ').0.to_int() else panic("it doesn't say how many")
    } else {
      expect line == "{due}"
      due += 1
    }
  }

  expect due == logged
}

test "a reader that keeps taking lines loses none, however far behind it is" {
  (logged, written) = lines_read(List.filled(5, Round { early: 15, pause: 9, late: 15, taken: 1 }))
  expect written == List.filled_by(logged, i => "{i}")
}

test "a reader that stops has about a megabyte of lines kept for it" {
  (_, written) = lines_read([
    Round { early: 1, pause: 0, late: 0, taken: 1 },
    Round { early: 0, pause: 10, late: 15, taken: 0 },
  ])
  expect written
    == List.filled_by(12, i => "{i}") + ["dropped 4 lines while nobody was reading this log"]
}

test "surveys start in the order that they were added, once each" {
  var schedule = Schedule.new()
  now = Clock.monotonic()
  for label in ["a", "b", "a"] { schedule.add(label) }
  expect schedule.start_next(now) == "a"
  expect schedule.start_next(now) == "b"
  expect schedule.start_next(now) is none and not schedule.is_idle()

  for label in ["a", "b"] { schedule.finish(label, none) }
  expect schedule.is_idle()
}

test "a survey that changes while it's worked on gets another turn straight afterward" {
  var schedule = Schedule.new()
  now = Clock.monotonic()
  schedule.add("a")
  expect schedule.start_next(now) == "a"

  for label in ["a", "b"] { schedule.add(label) }
  expect schedule.start_next(now) == "b"
  expect schedule.start_next(now) is none

  schedule.finish("a", each(none, now + 1h))
  expect schedule.start_next(now) == "a"
}

test "a survey that's put off waits until it's due, or until it changes" {
  var schedule = Schedule.new()
  now = Clock.monotonic()
  for label in ["a", "b"] {
    schedule.add(label)
    expect schedule.start_next(now) == label
    schedule.finish(label, now + 1m)
  }

  expect schedule.start_next(now + 59s) is none
  schedule.add("b")
  expect schedule.start_next(now + 59s) == "b"
  expect schedule.start_next(now + 1m) == "a"
}

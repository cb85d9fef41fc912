import ./samples { joint, manhole, side_pipe }

// The cable gained 80 cm between the joints at 1 m and 4 m.
const slipped: List<Anchor> = [
  Anchor { observation: entry, landmark: entry, reading: 0, cm: 0 },
  Anchor { observation: 1, landmark: 0, reading: 100, cm: 100 },
  Anchor { observation: 4, landmark: 1, reading: 480, cm: 400 },
]

test "a place is exact where the cable held, and a range where it slipped" {
  expect place(slipped, 0, 30) == Place { cm: 30, low: 30, high: 30 }
  expect place(slipped, 2, 200) == Place { cm: 200, low: 120, high: 200 }
  expect place(slipped, 3, 450) == Place { cm: 370, low: 370, high: 450 }
}

test "past the last anchor, a place is less sure the further it is" {
  expect place(slipped, 5, 500) == Place { cm: 420, low: 410, high: 430 }
  expect place(slipped, 6, 5480) == Place { cm: 5400, low: 5290, high: 5510 }
}

fn matching(observations: [Int]) -> List<Anchor> {
  observations.map(observation => Anchor { observation, landmark: observation, reading: 0, cm: 0 })
}

test "matching joints don't make up for the wrong side pipes or the wrong length" {
  seen = [joint(1, 100), joint(2, 200), side_pipe(3, 250, 3), manhole(4, 300)]
  expect are_convincing(matching([entry, 0, 2, 3]), seen, 3)
  expect not are_convincing(matching([entry, 2, 3]), seen, 3)
  expect not are_convincing(matching([entry, 0, 1, 3]), seen, 3)
  expect not are_convincing(matching([entry, 0, 1, 2]), seen, 3)
}

test "half of the landmarks that the crawler passed have to be matched, and a manhole isn't one" {
  seen = [joint(1, 100), side_pipe(2, 250, 3), manhole(3, 900)]
  expect are_convincing(matching([entry, 0, 1, 2]), seen, 4)
  expect not are_convincing(matching([entry, 0, 1, 2]), seen, 5)
  expect not are_convincing(matching([entry, 0]), [manhole(1, 900)], 1)
}

test "the other end is ruled out by far more joints" {
  seen = List.filled_by(6, i => joint(i + 1, 100 * i))
  expect rule_out(matching([0, 1, 2, 3, 4, 5]), matching([0]), seen, each(false, true))
  expect not rule_out(matching([0, 1, 2, 3, 4]), matching([0]), seen, each(false, true))
}

test "the other end is ruled out by two more side pipes, or by one if it has missed a known one" {
  seen = [joint(1, 100), joint(2, 200), side_pipe(3, 650, 3), side_pipe(4, 750, 3)]
  expect rule_out(matching([2, 3]), matching([0, 1]), seen, false)
  expect rule_out(matching([2]), matching([0, 1]), seen, true)
  expect not rule_out(matching([2]), matching([0, 1]), seen, false)
  expect not rule_out(matching([0, 1, 2]), matching([2]), seen, each(false, true))
}

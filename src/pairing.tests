import ./baseline { Distance }
import ./observations { Grade }

fn known_at(cm: Distance, grade: Grade = 2, clock: Hour? = none) -> KnownCrack {
  KnownCrack { id: "c{cm}", cm, grade, clock }
}

fn seen_at(cm: Int, grade: Grade = 2, clock: Hour? = none) -> Sighting {
  Sighting {
    seq: 1,
    reading: cm,
    place: Place { cm, low: cm, high: cm },
    crack: Crack { grade, clock },
  }
}

test "a crack matches within 30 cm" {
  expect pair([known_at(100)], [seen_at(each(70, 130))]) == [0]
  expect pair([known_at(100)], [seen_at(each(69, 131))]) == [none]
}

test "of two cracks that could match, only the nearer does" {
  expect pair([known_at(100)], [seen_at(80), seen_at(105)]) == [1]
  expect pair([known_at(80), known_at(105)], [seen_at(100)]) == [none, 0]
}

test "a tie between matches leaves neither crack out" {
  expect pair([known_at(100), known_at(100)], [seen_at(100), seen_at(100)]) == [0, 1]
}

test "cracks at one distance are told apart by clock position, and then by grade" {
  known = [known_at(100, clock: 12), known_at(100, clock: 6)]
  expect pair(known, [seen_at(100, clock: 7), seen_at(100, clock: 1)]) == [1, 0]
  expect pair(known, [seen_at(100, clock: 3)]) == [none, none]
  expect pair([known_at(100, 1), known_at(108, 3)], [seen_at(105, 1), seen_at(112, 3)]) == [0, 1]
}

test "where the cable slipped, a crack may be anywhere in its range" {
  sighting = Sighting { ..seen_at(200), place: Place { cm: 200, low: 120, high: 200 } }
  expect pair([known_at(120)], [sighting]) == [0]
}

test "a lookalike is on the same part of the wall, and within the cable's error" {
  expect has_lookalike(100, none, [seen_at(each(120, 402, 408))])
  expect not has_lookalike(100, none, [seen_at(409)])
  expect not has_lookalike(100, 3, [seen_at(100, clock: 9)])
}

test "either the cable or the alignment may put a lookalike near" {
  sighting = Sighting { ..seen_at(1000), reading: 2000 }
  expect has_lookalike(each(687, 1326, 1660, 2340), none, [sighting])
  expect not has_lookalike(each(686, 1327, 1659, 2341), none, [sighting])
}

test "the alignment is allowed the cable's whole error, even where the two agree" {
  sighting = Sighting { ..seen_at(1000), reading: 1200 }
  expect has_lookalike(each(687, 1524), none, [sighting])
  expect not has_lookalike(each(686, 1525), none, [sighting])
}

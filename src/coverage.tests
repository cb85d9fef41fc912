import ./baseline { Landmark }
import ./observations { Sight }
import ./samples { joint, manhole }

// A tunnel of 50 m, with a joint every 5 m.
const length = 5000

fn whole_run() -> List<Observation> {
  List.filled_by(9, i => joint(i + 1, 500 * (i + 1))) + [manhole(10, length)]
}

fn covered(seen: [Observation]) -> List<(Int, Int)> {
  landmarks = List.filled_by(9, i => Landmark { cm: 500 * (i + 1), kind: :joint })
    + [Landmark { cm: length, kind: :manhole }]
  tied = anchors.of(alignment.align(landmarks, seen), landmarks, seen)
  stretches(seen, tied, length).map(stretch => (stretch.from, stretch.to))
}

fn with_fifth(sight: Sight) -> List<Observation> {
  var seen = whole_run()
  seen[4].sight = sight
  seen
}

test "a whole run covers the whole tunnel" { expect covered(whole_run()) == [(0, length)] }

test "a run that stops short is trusted only as far as its cable" {
  expect covered(whole_run()[..6]) == [(0, 3000 - 360)]
}

test "and no further than its last landmark" {
  expect covered(with_fifth(:abandoned)[..5]) == [(0, 2000)]
}

test "a missing observation leaves a gap, with a margin on both sides" {
  expect covered(whole_run().filter(each => each.seq != 5)) == [(0, 1660), (3360, length)]
  expect covered(whole_run()[1..]) == [(1320, length)]
}

test "so does a lost view" {
  expect covered(with_fifth(:view_lost)) == [(0, 2000), (3360, length)]
}

test "reaching the far manhole doesn't cover the way there" {
  expect covered([manhole(10, length)]).is_empty() and covered([]).is_empty()
}

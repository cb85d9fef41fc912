import ./observations { Sight }
import ./samples { joint, manhole }

// A tunnel of 50 m, with a joint every 5 m.
const length = 5000

fn whole_run() -> List<Observation> {
  List.filled_by(9, i => joint(i + 1, 500 * (i + 1))) + [manhole(10, length)]
}

const landmarks: List<Landmark> = List.filled_by(9, i => Landmark {
  cm: 500 * (i + 1),
  kind: :joint,
}) + [Landmark { cm: length, kind: :manhole }]

fn covered_by(seen: [Observation]) -> List<(Int, Int)> {
  tied = anchors.of(alignment.align(landmarks, seen), landmarks, seen)
  covered(seen, tied, landmarks, length).map(span => (span.from_cm, span.to_cm))
}

fn with_fifth(sight: Sight) -> List<Observation> {
  var seen = whole_run()
  seen[4].sight = sight
  seen
}

test "a whole run covers the whole tunnel" { expect covered_by(whole_run()) == [(0, length)] }

test "a run that stops short is trusted only as far as its cable" {
  expect covered_by(whole_run()[..6]) == [(0, 3000 - 360)]
}

test "a run that stops short covers nothing past its last landmark" {
  expect covered_by(with_fifth(:abandoned)[..5]) == [(0, 2000)]
}

test "a missing observation leaves a gap, with a margin on both sides" {
  expect covered_by(whole_run().filter(each => each.seq != 5)) == [(0, 1660), (3360, length)]
  expect covered_by(whole_run()[1..]) == [(1320, length)]
}

test "a lost view leaves a gap in what's covered" {
  expect covered_by(with_fifth(:view_lost)) == [(0, 2000), (3360, length)]
}

test "a manhole that's too soon to be the far one is trusted only as far as the cable" {
  seen = whole_run()[..4] + [manhole(5, 2010)]
  expect covered_by(seen) == [(0, 2010 - 340)]
}

test "reaching the far manhole doesn't cover the way there" {
  expect covered_by([manhole(10, length)]).is_empty() and covered_by([]).is_empty()
}

// A whole run whose camera missed some joints without saying so, and so left no gap in its count.
fn overlooking(places: [Int]) -> List<Observation> {
  left = whole_run().filter(each => not places.has(each.cm))
  List.filled_by(left.size, i => Observation { ..left[i], seq: i + 1 })
}

test "one overlooked landmark leaves no gap, but two in a row do" {
  expect covered_by(overlooking([500, 1500, 4500])) == [(0, length)]
  expect covered_by(overlooking([2000, 2500])) == [(0, 1500 - 330), (3000 + 360, length)]
  expect covered_by(overlooking([500, 1000, 4000, 4500])) == [(1500 + 330, 3500 - 370)]
  expect covered_by([manhole(1, length)]).is_empty()
}

test "a landmark counts as passed only where the crawler could surely see" {
  expect count_passed(landmarks, each(whole_run(), [manhole(1, length)]), length) == 9
  expect count_passed(landmarks, with_fifth(:view_lost), length) == 7
  expect count_passed(landmarks, whole_run()[..6], length) == 5
  expect count_passed(landmarks, [manhole(10, length)], length) == 0
}

import ./samples { crack, joint, manhole, side_pipe }

// A tunnel of 10 m, with a joint every metre and a side pipe at 7.5 m.
fn tunnel() -> List<Landmark> {
  var landmarks = List.filled_by(9, i => Landmark { cm: 100 * (i + 1), kind: :joint })
  landmarks.insert(7, Landmark { cm: 750, kind: :side_pipe(3) })
  landmarks + [Landmark { cm: 1000, kind: :manhole }]
}

// A run that sees every landmark, with the reading that `reading_at` gives for its distance.
fn run_with(reading_at: fn(Int) -> Int) -> List<Observation> {
  landmarks = tunnel()
  List.filled_by(landmarks.size, i => match landmarks[i].kind {
    :joint => joint(i + 1, reading_at(landmarks[i].cm))
    :side_pipe(clock) => side_pipe(i + 1, reading_at(landmarks[i].cm), clock)
    :manhole => manhole(i + 1, reading_at(landmarks[i].cm))
  })
}

// The distance of the landmark that each observation is matched to.
fn places(seen: [Observation]) -> List<Int> {
  landmarks = tunnel()
  align(landmarks, seen).map(pair => landmarks[pair.landmark].cm)
}

const every_place: List<Int> = [100, 200, 300, 400, 500, 600, 700, 750, 800, 900, 1000]

test "every landmark is matched on a cable that stretches" {
  percent = each(98, 100, 102)
  expect places(run_with(cm => cm * percent / 100)) == every_place
}

test "every landmark is matched after a slip either way, even by a whole number of pipes" {
  slip = each(-250, -200, -100, -60, -30, 30, 60, 100, 200, 250)
  slip_at = each(50, 350, 720)
  expect places(run_with(cm => if cm > slip_at { cm + slip } else { cm })) == every_place
}

test "a side pipe settles which joints came after a slip that nobody saw" {
  seen = run_with(cm => if cm > 350 { cm + 90 } else { cm }).filter(each => each.seq is not 3 | 4)
  expect places(seen) == [100, 200, 500, 600, 700, 750, 800, 900, 1000]
}

test "a missed joint, a false one and a crack are passed over" {
  seen = [joint(1, 100), joint(2, 148), joint(3, 200), crack(4, 300, 2), joint(5, 400)]
  expect align(tunnel(), seen).map(pair => (pair.observation, pair.landmark))
    == [(0, 0), (2, 1), (4, 3)]
}

test "a side pipe on the other wall is another side pipe" {
  expect places([side_pipe(8, 750, each(2, 3, 4))]) == [750]
  expect places([side_pipe(8, 750, 9)]).is_empty()
}

test "nothing is matched that's further off than a cable can be" {
  expect places([manhole(1, 600)]).is_empty()
}

test "nothing is matched if there are no landmarks, or no observations" {
  expect align([], run_with(cm => cm)).is_empty() and places([]).is_empty()
}

test "a search from any guess finds what a plain one does" (places: List<u8>, cm: u8, guess: u8) {
  landmarks = places.sorted().map(place => Landmark { cm: place, kind: :joint })
  expect first_at_or_past(cm, landmarks, Int(guess) % (landmarks.size + 1))
    == places.count(place => place < cm)
}

// An earlier survey, as the archive gives it, and as a crawler would meet it from either end.
import json { Json }
import time
import ./observations { Entry, Grade, Hour, Name }

// A true distance along a tunnel, in centimetres.
pub type Distance = Int where 0 <= it <= 1_000_000_000

pub data KnownSidePipe { cm: Distance, clock: Hour }
pub data KnownCrack { id: Text, cm: Distance, grade: Grade, clock: Hour? = none }

// Distances are from the upstream manhole, and clock positions are as seen looking downstream. The
// lists may be in any order.
pub data Baseline is Json {
  tunnel: Name,
  date: time.Date,
  length_cm: Distance,
  joints: List<Distance>,
  side_pipes: List<KnownSidePipe>,
  cracks: List<KnownCrack>,
}
  where joints.all(cm => cm <= length_cm)
      and side_pipes.all(pipe => pipe.cm <= length_cm)
      and cracks.all(crack => crack.cm <= length_cm), "has something beyond the end of the tunnel"

pub type LandmarkKind = joint | side_pipe(Hour) | manhole
pub data Landmark { cm: Int, kind: LandmarkKind }

// Converts a distance from the upstream manhole to one from the crawler's entry, or back again.
pub fn Baseline.turn(self, cm: Int, entry: Entry) -> Int {
  match entry {
    :upstream => cm
    :downstream => @length_cm - cm
  }
}

// The same for a clock position. Facing the other way swaps left and right.
pub fn turn_clock(clock: Hour, entry: Entry) -> Hour {
  if entry is :upstream or clock == 12 { clock } else { 12 - clock }
}

// The landmarks in the order that a crawler would pass them, ending with the far manhole.
pub fn Baseline.landmarks_from(self, entry: Entry) -> List<Landmark> {
  claim every i in 1..result.size { result[i - 1].cm <= result[i].cm }

  // They're all there, and nothing else is.
  claim result.size == @joints.size + @side_pipes.size + 1
  claim every landmark in result { @has_landmark(landmark, entry) }
  claim every i, landmark in result { (landmark.kind is :manhole) == (i == result.size - 1) }

  var landmarks = @joints.map(cm => Landmark { cm: @turn(cm, entry), kind: :joint })
  for pipe in @side_pipes {
    kind = LandmarkKind.side_pipe(turn_clock(pipe.clock, entry))
    landmarks.push(Landmark { cm: @turn(pipe.cm, entry), kind })
  }

  landmarks.sorted_by(landmark => landmark.cm) + [Landmark { cm: @length_cm, kind: :manhole }]
}

// The cracks as a crawler would see them, in the order that it would pass them.
pub fn Baseline.cracks_from(self, entry: Entry) -> List<KnownCrack> {
  claim every crack: KnownCrack {
    result.count(each => @is_turned(crack, each, entry)) == @cracks.count(each => each == crack)
  }

  @cracks
    .map(crack => KnownCrack {
      ..crack,
      cm: @turn(crack.cm, entry),
      clock: crack.clock.map(clock => turn_clock(clock, entry)),
    })
    .sorted_by(crack => crack.cm)
}

pub spec fn Baseline.is_turned(self, crack: KnownCrack, turned: KnownCrack, entry: Entry) -> Bool {
  crack.id == turned.id
    and crack.grade == turned.grade
    and crack.cm == @turn(turned.cm, entry)
    and crack.clock == turned.clock.map(clock => turn_clock(clock, entry))
}

spec fn Baseline.has_landmark(self, landmark: Landmark, entry: Entry) -> Bool {
  cm = if entry is :upstream { landmark.cm } else { @length_cm - landmark.cm }
  match landmark.kind {
    :joint => any joint in @joints { joint == cm }
    :side_pipe(_) => any pipe in @side_pipes { pipe.cm == cm }
    :manhole => landmark.cm == @length_cm
  }
}

// A run laid over the earlier survey, supposing that the crawler went in at a given end. Crews can
// name the wrong one, and a plain tunnel looks the same from both.
import ./alignment
import ./anchors { Anchor }
import ./baseline { Baseline, turn_clock }
import ./coverage
import ./observations { Entry, Hour, Observation }
import ./pairing { Sighting }
import ./spans { Span }

// The anchors and the sightings are measured from `entry`.
pub data Route { entry: Entry, tied: List<Anchor>, sightings: List<Sighting> }

pub fn Route.from(entry: Entry, seen: [Observation], earlier: Baseline) -> Route {
  claim result.entry == entry
  claim anchors.are_sound(result.tied, earlier.landmarks_from(entry), seen)

  landmarks = earlier.landmarks_from(entry)
  tied = anchors.of(alignment.align(landmarks, seen), landmarks, seen)
  Route { entry, tied, sightings: pairing.sightings_in(seen, tied) }
}

pub fn Route.is_convincing(self, seen: [Observation], earlier: Baseline) -> Bool {
  passed = coverage.count_passed(earlier.landmarks_from(@entry), seen, earlier.length_cm)
  anchors.are_convincing(@tied, seen, passed)
}

// The same run from the other end, unless the landmarks rule that out.
pub fn Route.rival(self, seen: [Observation], earlier: Baseline) -> Route? {
  other = Route.from(@entry.opposite(), seen, earlier)
  if anchors.rule_out(@tied, other.tied, seen) { none } else { other }
}

// The result is measured from the upstream manhole.
pub fn Route.covered(self, seen: [Observation], earlier: Baseline) -> List<Span> {
  claim every cm: Int {
    if spans.include(result, cm) { @did_cover(cm, seen, earlier) }
  }

  from_entry = coverage.covered(seen, @tied, earlier.length_cm)
  match @entry {
    :upstream => from_entry
    :downstream => spans.mirrored(from_entry, earlier.length_cm)
  }
}

// Whether the crawler saw anything like a crack whose place is given as the archive gives it.
pub fn Route.may_have_seen(self, cm: Int, clock: Hour?, earlier: Baseline) -> Bool {
  turned_clock = clock.map(hour => turn_clock(hour, @entry))
  pairing.has_lookalike(earlier.turn(cm, @entry), turned_clock, @sightings)
}

pub spec fn Route.did_cover(self, cm: Int, seen: [Observation], earlier: Baseline) -> Bool {
  coverage.was_covered(from_entry(cm, @entry, earlier), seen, @tied, earlier.length_cm)
}

spec fn from_entry(cm: Int, entry: Entry, earlier: Baseline) -> Int {
  if entry is :upstream { cm } else { earlier.length_cm - cm }
}

// A run laid over the earlier survey, supposing that the crawler went in at a given end. Crews can
// name the wrong one, and a plain tunnel looks the same from both.
import ./alignment
import ./anchors { Anchor }
import ./baseline { Baseline, turn_clock }
import ./coverage
import ./observations { Entry, Hour, Observation }
import ./pairing { Sighting }
import ./spans { Span }

// The anchors and the sightings are measured from `entry`.
pub data Route { entry: Entry, tied: List<Anchor>, sightings: List<Sighting> }

pub fn Route.from(entry: Entry, seen: [Observation], earlier: Baseline) -> Route {
  claim result.entry == entry
  claim anchors.are_sound(result.tied, earlier.landmarks_from(entry), seen)
  claim every cm: Int, clock: Hour? {
    result.may_have_seen(cm, clock, earlier) or saw_nothing_like(cm, clock, entry, seen, earlier)
  }

  landmarks = earlier.landmarks_from(entry)
  tied = anchors.of(alignment.align(landmarks, seen), landmarks, seen)
  Route { entry, tied, sightings: pairing.sightings_in(seen, tied) }
}

// With `either_end`, the landmarks fit but don't rule out the same run from the other end.
pub type Fit = poor | either_end | sure

// `other` is the same run from the other end.
pub fn Route.fit(self, other: Route, seen: [Observation], earlier: Baseline) -> Fit {
  if not @is_convincing(seen, earlier) { return :poor }
  has_missed = other.has_missed_side_pipe(seen, earlier)
  if anchors.rule_out(@tied, other.tied, seen, has_missed) { :sure } else { :either_end }
}

fn Route.is_convincing(self, seen: [Observation], earlier: Baseline) -> Bool {
  passed = coverage.count_passed(earlier.landmarks_from(@entry), seen, earlier.length_cm)
  anchors.are_convincing(@tied, seen, passed)
}

// Whether a known side pipe has no match, in a stretch that the crawler would have covered. From
// the wrong end, whole sections are often in doubt, and that mustn't excuse their side pipes.
fn Route.has_missed_side_pipe(self, seen: [Observation], earlier: Baseline) -> Bool {
  matched = Set.of(@tied.map(anchor => anchor.landmark))
  landmarks = earlier.landmarks_from(@entry)
  covered = coverage.seemingly_covered(seen, @tied, landmarks, earlier.length_cm)
  for at, landmark in landmarks {
    if landmark.kind is not :side_pipe(_) or matched.has(at) { continue }
    if spans.include(covered, landmark.cm) { return true }
  }

  false
}

// The result is measured from the upstream manhole.
pub fn Route.covered(self, seen: [Observation], earlier: Baseline) -> List<Span> {
  claim every cm: Int {
    if spans.include(result, cm) { @did_cover(cm, seen, earlier) }
  }

  from_entry = coverage.covered(seen, @tied, earlier.landmarks_from(@entry), earlier.length_cm)
  match @entry {
    :upstream => from_entry
    :downstream => spans.mirrored(from_entry, earlier.length_cm)
  }
}

// Whether the crawler saw anything like a crack whose place is given as the archive gives it.
pub fn Route.may_have_seen(self, cm: Int, clock: Hour?, earlier: Baseline) -> Bool {
  turned_clock = clock.map(hour => turn_clock(hour, @entry))
  pairing.has_lookalike(earlier.turn(cm, @entry), turned_clock, @sightings)
}

// A run that reports no joints or side pipes covers nothing, if the tunnel has two or more.
pub proof fn a_blind_run_covers_nothing(
  entry: Entry,
  seen: [Observation],
  earlier: Baseline,
  cm: Int,
) {
  require earlier.joints.size + earlier.side_pipes.size >= 2
  require every each in seen { each.sight is not :joint | :side_pipe(_) }

  claim if Route.from(entry, seen, earlier) returns route { not route.did_cover(cm, seen, earlier) }
}

// If a tunnel looks the same from both ends, the crew's word is never taken, or overruled.
pub proof fn a_symmetric_tunnel_rules_out_no_end(
  entry: Entry,
  seen: [Observation],
  earlier: Baseline,
) {
  require earlier.landmarks_from(:upstream) == earlier.landmarks_from(:downstream)

  claim if fit_from(entry, seen, earlier) returns fit { fit is not :sure }
}

// This is for claims, since it aligns the run twice each time.
pub fn fit_from(entry: Entry, seen: [Observation], earlier: Baseline) -> Fit {
  Route.from(entry, seen, earlier).fit(Route.from(entry.opposite(), seen, earlier), seen, earlier)
}

pub spec fn Route.did_cover(self, cm: Int, seen: [Observation], earlier: Baseline) -> Bool {
  coverage.was_covered(from_entry(cm, @entry, earlier), seen, @tied, earlier.length_cm)
}

// No observation could be of a crack at this place, which is given as the archive gives it. The
// cable may be out by 3 m plus 2%, and a clock position by an hour.
pub spec fn saw_nothing_like(
  cm: Int,
  clock: Hour?,
  entry: Entry,
  seen: [Observation],
  earlier: Baseline,
) -> Bool {
  every each in seen {
    not (each.sight is :crack(crack)
      and 50 * ((from_entry(cm, entry, earlier) - each.cm).abs() - 300) <= each.cm.abs()
      and if clock is some(known) and crack.clock is some(hour) {
        is_within_an_hour(hour, known, entry)
      })
  }
}

// From the downstream end, left and right are swapped.
spec fn is_within_an_hour(seen: Int, known: Int, entry: Entry) -> Bool {
  apart = if entry is :upstream { seen - known } else { seen + known }
  apart.floor_mod(12) is 0 | 1 | 11
}

spec fn from_entry(cm: Int, entry: Entry, earlier: Baseline) -> Int {
  if entry is :upstream { cm } else { earlier.length_cm - cm }
}

// Decides which of a run's cracks are ones that the earlier survey knew of.
import ./anchors { Anchor, Place }
import ./baseline { KnownCrack }
import ./cable
import ./observations { Crack, Grade, Hour, Observation }

// How far apart two surveys may put the same crack, once they're aligned.
const tolerance_cm = 30

// This keeps time and memory in proportion to the number of cracks, however crowded they are.
const max_candidates_each_side = 64

// A crack that the crawler saw. `reading` is the cable's, and `place` is the alignment's.
pub data Sighting { seq: Int, reading: Int, place: Place, crack: Crack }

pub fn sightings_in(seen: [Observation], tied: [Anchor]) -> List<Sighting> {
  claim every key: SightingKey {
    result.count(each => has_key(each, key)) == seen.count(each => is_crack_with(each, key))
  }

  claim every observation in seen {
    if observation.sight is :crack(crack) { has_sighting(result, observation.cm, crack) }
  }

  var sightings = List<Sighting>()
  for at, observation in seen {
    invariant every key: SightingKey {
      sightings.count(each => has_key(each, key))
        == seen[..at].count(each => is_crack_with(each, key))
    }

    if observation.sight is :crack(crack) {
      place = anchors.place(tied, at, observation.cm)
      sightings.push(Sighting { seq: observation.seq, reading: observation.cm, place, crack })
    }
  }

  sightings
}

// Positions in the lists of known cracks and of sightings.
data Candidate { known: Size, sighting: Size, difference: Int }

// Returns the position of the sighting that each known crack matches, if any. The most alike are
// matched first. Both lists are measured from the crawler's entry, and `known` is in that order.
pub fn pair(known: [KnownCrack], sightings: [Sighting]) -> List<Size?> {
  // Each old crack has at most one match, and no two have the same one.
  claim result.size == known.size
  claim every i, first in result {
    every j, second in result {
      if first is not none and first == second { i == j }
    }
  }

  // A match is in the same place.
  claim every i, partner in result {
    if partner is some(at) { at < sightings.size and is_near(known[i], sightings[at], 30) }
  }

  var partners = List<Size?>.filled(known.size, none)
  var is_taken = List.filled(sightings.size, false)
  for candidate in candidates(known, sightings).sorted_by(each => each.difference) {
    invariant every i, partner in partners {
      if partner is some(at) {
        at < sightings.size and is_taken[at] and is_near(known[i], sightings[at], 30)
      }
    }

    if partners[candidate.known] is not none or is_taken[candidate.sighting] { continue }
    partners[candidate.known] = candidate.sighting
    is_taken[candidate.sighting] = true
  }

  partners
}

// The sightings that `pair` left without a match.
pub fn unmatched(sightings: [Sighting], partners: [Size?]) -> List<Sighting> {
  proved require every partner in partners {
    if partner is some(at) { at < sightings.size }
  }

  proved require every i, first in partners {
    every j, second in partners {
      if first is not none and first == second { i == j }
    }
  }

  claim every key: SightingKey {
    result.count(each => has_key(each, key))
        + partners.count(each => points_to(each, sightings, key))
      == sightings.count(each => has_key(each, key))
  }

  var left: List<Sighting?> = sightings.map(sighting => some(sighting))
  for i, partner in partners {
    invariant every j in i..partners.size {
      if partners[j] is some(at) { left[at] == sightings[at] }
    }

    invariant every key: SightingKey {
      left.count(each => each is some(sighting) and has_key(sighting, key))
          + partners[..i].count(each => points_to(each, sightings, key))
        == sightings.count(each => has_key(each, key))
    }

    if partner is some(at) { left[at] = none }
  }

  rest = left.filter_map(sighting => sighting)
  prove every key: SightingKey {
    rest.count(each => has_key(each, key))
      == left.count(each => each is some(sighting) and has_key(sighting, key))
  } by {
    count_present(left, key)
  }

  rest
}

fn candidates(known: [KnownCrack], sightings: [Sighting]) -> List<Candidate> {
  claim every each in result {
    each.known < known.size
      and each.sighting < sightings.size
      and is_near(known[each.known], sightings[each.sighting], 30)
  }

  var found = List<Candidate>()
  for at, sighting in sightings {
    nearest = known.partition_point(crack => crack.cm < sighting.place.cm)
    first = max(0, nearest - max_candidates_each_side)
    for i in first..min(known.size, nearest + max_candidates_each_side) {
      if could_be(known[i].cm, known[i].clock, sighting, tolerance_cm) {
        found.push(Candidate { known: i, sighting: at, difference: difference(known[i], sighting) })
      }
    }
  }

  found
}

fn could_be(cm: Int, clock: Hour?, sighting: Sighting, margin: Int) -> Bool {
  sighting.place.low - margin <= cm <= sighting.place.high + margin
    and could_be_same_wall(clock, sighting.crack.clock)
}

pub fn could_be_same_wall(a: Hour?, b: Hour?) -> Bool {
  if a is some(first) and b is some(second) { observations.are_close(first, second) } else { true }
}

// Distance counts most. The rest tells apart cracks that are within a few centimetres.
fn difference(known: KnownCrack, sighting: Sighting) -> Int {
  (known.cm - sighting.place.cm).abs()
    + 5 * (known.grade - sighting.crack.grade).abs()
    + if known.clock == sighting.crack.clock { 0 } else { 10 }
}

// Whether a known crack that has no match may have been seen all the same. Sightings that have a
// match count too, since an alignment that's out by a pipe can give a crack to its neighbour. An
// alignment can also be further out than the cable, so either of them may put the sighting near.
//
// Allowing the alignment only 2.5 m would call about 2% more of the mended cracks gone. But in
// 15,000 runs on badly slipping cables, it also called four gone that were still there, against
// none with the whole margin.
pub fn has_lookalike(cm: Int, clock: Hour?, sightings: [Sighting]) -> Bool {
  sightings.any(sighting => {
    is_near_by_cable = (sighting.reading - cm).abs() <= cable.max_error(sighting.reading)
    could_be(cm, clock, sighting, cable.max_error(cm))
      or (is_near_by_cable and could_be_same_wall(clock, sighting.crack.clock))
  })
}

pub spec fn is_near(known: KnownCrack, sighting: Sighting, margin: Int) -> Bool {
  sighting.place.low - known.cm <= margin and known.cm - sighting.place.high <= margin
}

// What a report shows of the observation behind a finding. Two share a key only in a disputed run.
pub data SightingKey { seq: Int, grade: Grade }

pub spec fn is_crack_with(observation: Observation, key: SightingKey) -> Bool {
  observation.seq == key.seq and observation.sight is :crack(crack) and crack.grade == key.grade
}

pub spec fn has_sighting(sightings: [Sighting], reading: Int, crack: Crack) -> Bool {
  any sighting in sightings { sighting.reading == reading and sighting.crack == crack }
}

pub spec fn has_key(sighting: Sighting, key: SightingKey) -> Bool {
  sighting.seq == key.seq and sighting.crack.grade == key.grade
}

pub spec fn points_to(partner: Size?, sightings: [Sighting], key: SightingKey) -> Bool {
  partner is some(at) and at < sightings.size and has_key(sightings[at], key)
}

proof fn count_present(sightings: [Sighting?], key: SightingKey) {
  claim sightings.filter_map(sighting => sighting).count(each => has_key(each, key))
    == sightings.count(each => each is some(sighting) and has_key(sighting, key))
}

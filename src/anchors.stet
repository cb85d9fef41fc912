// An alignment as a way to place things: the points where a run is tied to the earlier survey.
import ./alignment { Match }
import ./baseline { Landmark }
import ./cable
import ./observations { Observation, Sight }

// Stands for the entry manhole where a position in a list of observations or landmarks is expected.
pub const entry = -1

// The cable read `reading` at a landmark that's really `cm` from the entry.
pub data Anchor { observation: Int, landmark: Int, reading: Int, cm: Int }

pub fn of(matches: [Match], landmarks: [Landmark], seen: [Observation]) -> List<Anchor> {
  claim result.size == matches.size + 1 and is_at_entry(result[0])
  claim every i, pair in matches { is_for(result[i + 1], pair, landmarks, seen) }

  var anchors: List<Anchor> = [Anchor { observation: entry, landmark: entry, reading: 0, cm: 0 }]
  for pair in matches {
    Match { landmark, observation } = pair
    anchors.push(Anchor {
      observation,
      landmark,
      reading: seen[observation].cm,
      cm: landmarks[landmark].cm,
    })
  }

  anchors
}

// Whether the anchors account for what the crawler saw, and for what it should have seen. `passed`
// is the number of known joints and side pipes that it went by with a clear view.
pub fn are_convincing(anchors: [Anchor], seen: [Observation], passed: Int) -> Bool {
  fit_what_was_seen(anchors, seen)
    and 2 * count_matched(anchors, seen, sight => sight is :joint | :side_pipe(_)) >= passed
}

// Whether one alignment shows that another, from the tunnel's other end, is wrong. One side pipe
// that the other can't match may be a new one, so that's enough only if the other has also passed a
// known one without a match. A slip or two will fit evenly spaced joints to either end, so they
// count only if far more of them match, and not just the first few.
pub fn rule_out(
  anchors: [Anchor],
  others: [Anchor],
  seen: [Observation],
  has_other_missed_side_pipe: Bool,
) -> Bool {
  lead = count_matched(anchors, seen, is_side_pipe) - count_matched(others, seen, is_side_pipe)
  lead >= (if has_other_missed_side_pipe { 1 } else { 2 })
    or count_matched(anchors, seen, is_joint) >= 2 * count_matched(others, seen, is_joint) + 4
}

fn is_joint(sight: Sight) -> Bool { sight is :joint }
fn is_side_pipe(sight: Sight) -> Bool { sight is :side_pipe(_) }

// Whether at least half of each kind of landmark that the crawler saw was matched. Joints alone
// would match in almost any tunnel, and from either end.
fn fit_what_was_seen(anchors: [Anchor], seen: [Observation]) -> Bool {
  is_half_matched(anchors, seen, is_joint)
    and is_half_matched(anchors, seen, is_side_pipe)
    and is_half_matched(anchors, seen, sight => sight is :manhole)
}

fn is_half_matched(anchors: [Anchor], seen: [Observation], is_of_kind: fn(Sight) -> Bool) -> Bool {
  2 * count_matched(anchors, seen, is_of_kind) >= seen.count(each => is_of_kind(each.sight))
}

fn count_matched(anchors: [Anchor], seen: [Observation], is_of_kind: fn(Sight) -> Bool) -> Int {
  anchors.count(each => each.observation != entry and is_of_kind(seen[each.observation].sight))
}

// Where something is, in centimetres from the entry. It's between `low` and `high`, which are far
// apart if the cable slipped nearby, and `cm` is the best guess.
pub data Place { cm: Int, low: Int, high: Int }

// Measures an observation from the anchors on both sides of it.
pub fn place(anchors: [Anchor], observation: Size, reading: Int) -> Place {
  next = anchors.partition_point(anchor => anchor.observation < observation)
  before = anchors[next - 1]
  forward = before.cm + (reading - before.reading)
  after = anchors.get(next) else {
    // Nothing shows how much the cable has stretched since the last anchor.
    spread = cable.usual_step_error(reading - before.reading)
    return Place { cm: forward, low: forward - spread, high: forward + spread }
  }

  backward = after.cm - (after.reading - reading)
  (low, high) = (min(forward, backward), max(forward, backward))

  // If the two differ by no more than the cable can stretch, that's spread evenly along the way.
  run_out = after.reading - before.reading
  if before.reading < reading < after.reading and high - low <= cable.usual_step_error(run_out) {
    cm = forward + (backward - forward) * (reading - before.reading) / run_out
    return Place { cm, low, high }
  }

  // Otherwise it slipped, and the shorter measurement has had less chance to.
  is_before_nearer = (reading - before.reading).abs() <= (after.reading - reading).abs()
  Place { cm: if is_before_nearer { forward } else { backward }, low, high }
}

// The anchors start at the entry, and go on in the order of both the run and the tunnel. Each of
// the others ties an observation to a known landmark of its own kind.
pub spec fn are_sound(anchors: [Anchor], landmarks: [Landmark], seen: [Observation]) -> Bool {
  anchors.size > 0 and is_at_entry(anchors[0]) and every i in 1..anchors.size {
    anchors[i - 1].observation < anchors[i].observation
      and anchors[i - 1].landmark < anchors[i].landmark
      and anchors[i - 1].cm <= anchors[i].cm
      and is_genuine(anchors[i], landmarks, seen)
  }
}

spec fn is_at_entry(anchor: Anchor) -> Bool {
  anchor.observation == -1 and anchor.landmark == -1 and anchor.reading == 0 and anchor.cm == 0
}

spec fn is_genuine(anchor: Anchor, landmarks: [Landmark], seen: [Observation]) -> Bool {
  0 <= anchor.landmark < landmarks.size
    and 0 <= anchor.observation < seen.size
    and anchor.cm == landmarks[anchor.landmark].cm
    and anchor.reading == seen[anchor.observation].cm
    and alignment.is_same_kind(seen[anchor.observation].sight, landmarks[anchor.landmark].kind)
}

spec fn is_for(anchor: Anchor, pair: Match, landmarks: [Landmark], seen: [Observation]) -> Bool {
  anchor.landmark == pair.landmark
    and anchor.observation == pair.observation
    and pair.landmark < landmarks.size
    and pair.observation < seen.size
    and anchor.cm == landmarks[pair.landmark].cm
    and anchor.reading == seen[pair.observation].cm
}

// Where a camera may have failed without saying so. That shows only in the landmarks that it
// missed, and `is_failure` says how many it takes. They're counted in three ways:
// - by the alignment, which leaves them without a match
// - by the cable, since the alignment may take missed joints for a slip, or be out by a pipe
// - over a whole section, since a cable that falls behind can hide them from both
import ./anchors { Anchor, entry }
import ./baseline { Landmark }
import ./cable
import ./observations { Observation }
import ./spans { Span }

// A crawler that's working overlooks a landmark now and then, but seldom two in a row.
fn is_failure(missed: Int) -> Bool { missed >= 2 }

// Where neither the alignment nor the cable shows a failure between one match and the next.
//
// Either of them may be wrong about where a failure was, and the alignment can be further out than
// the cable's whole error. So a run of unmatched landmarks is left out twice: where the alignment
// puts it, which is what's proved, and wherever the cable allows it to have been.
pub fn seemingly_working(
  seen: [Observation],
  tied: [Anchor],
  landmarks: [Landmark],
  length: Int,
) -> List<Span> {
  claim every cm: Int {
    if spans.include(result, cm) { is_among_noticed_landmarks(cm, tied) }
  }

  failed = failed_by_cable(seen, tied, landmarks, length)
  spans.common(working_by_alignment(tied), spans.outside(failed, length))
}

// ## By the alignment

// These spans go by the archive's distances.
fn working_by_alignment(tied: [Anchor]) -> List<Span> {
  claim every cm: Int {
    if spans.include(result, cm) { is_among_noticed_landmarks(cm, tied) }
  }

  var found = List<Span>()
  for i in 1..tied.size {
    (before, after) = (tied[i - 1], tied[i])
    if is_failure(unmatched_between(before, after)) { continue }
    if edit found.last() is some(last) and last.to_cm == before.cm {
      last.to_cm = after.cm
    } else {
      found.push(Span { from_cm: before.cm, to_cm: after.cm })
    }
  }

  found
}

fn unmatched_between(before: Anchor, after: Anchor) -> Int { after.landmark - before.landmark - 1 }

// ## By the cable

// These spans go by the cable's readings, and allow for its whole error.
fn failed_by_cable(
  seen: [Observation],
  tied: [Anchor],
  landmarks: [Landmark],
  length: Int,
) -> List<Span> {
  end = seen.last() else return []
  joints = landmarks.filter(landmark => landmark.kind is :joint)
  var found = List<Span>()
  for i in 1..tied.size {
    // Either match may be to the wrong joint, so the way between them is measured from each.
    (before, after) = (tied[i - 1], tied[i])
    has_failed = is_failure(unmatched_between(before, after))
      or is_failure(missed_counting_on(before, after, landmarks, joints))
      or is_failure(missed_counting_back(before, after, landmarks, joints))
    if has_failed { found.push(around(before.reading, after.reading)) }
  }

  last = tied[tied.size - 1]
  has_failed_at_end = is_failure(missed_after(last, end, joints))
    or may_have_run_out_of_joints(last, end, landmarks, length)
  if has_failed_at_end { found.push(around(last.reading, end.cm)) }
  found
}

// The joints that the cable ran past unreported, if `before` is the right match.
fn missed_counting_on(
  before: Anchor,
  after: Anchor,
  landmarks: [Landmark],
  joints: [Landmark],
) -> Int {
  passed = count_in(joints, before.cm + 1, before.cm + longest_way(before.reading, after.reading))
  if is_tied_to_joint(after, landmarks) { return passed - 1 }  // The crawler reported that one.

  // A side pipe or manhole that's reached with no slip shows that the alignment's count is right.
  if has_slipped(before, after) { passed } else { 0 }
}

// The same if `after` is the right match, and `before` is a joint that may not be.
fn missed_counting_back(
  before: Anchor,
  after: Anchor,
  landmarks: [Landmark],
  joints: [Landmark],
) -> Int {
  if not is_tied_to_joint(before, landmarks) { return 0 }
  passed = count_in(joints, after.cm - longest_way(before.reading, after.reading), after.cm - 1)
  passed - 1  // The crawler reported the one at `before`.
}

// The joints that the cable ran past unreported, from the last match to the run's end.
fn missed_after(last: Anchor, end: Observation, joints: [Landmark]) -> Int {
  passed = count_in(joints, last.cm + 1, last.cm + longest_way(last.reading, end.cm))
  if end.sight is :joint { passed - 1 } else { passed }
}

// A run that seems to reach the far end, with no manhole to confirm it, may have had its last joint
// matched too far on. There are then no joints left to count, however many it missed.
fn may_have_run_out_of_joints(
  last: Anchor,
  end: Observation,
  landmarks: [Landmark],
  length: Int,
) -> Bool {
  is_tied_to_joint(last, landmarks) and last.cm + longest_way(last.reading, end.cm) >= length
}

// ## Over a section

// Joints look alike, so a cable that falls behind can close the gap that a failure left. The next
// side pipe or manhole then shows that joints were missed, but not where, and the alignment puts
// them at a slip of its own choosing. This returns each section between two such landmarks, or
// after the last, that may hide a failure in that way. The spans go by the cable's readings.
pub fn doubtful_sections(seen: [Observation], tied: [Anchor], landmarks: [Landmark]) -> List<Span> {
  var found = List<Span>(), first = 0
  for last in 1..tied.size {
    if is_tied_to_joint(tied[last], landmarks) and last + 1 < tied.size { continue }
    if may_hide_failure(tied[first..=last], seen, landmarks) {
      found.push(around(tied[first].reading, tied[last].reading))
    }

    first = last
  }

  found
}

// Whether the section lacks enough joints for a failure, and some of them could have been anywhere.
fn may_hide_failure(section: [Anchor], seen: [Observation], landmarks: [Landmark]) -> Bool {
  var lacking = 0, is_unplaced = false
  for i in 1..section.size {
    (before, after) = (section[i - 1], section[i])
    skipped = landmarks[before.landmark + 1..after.landmark].count(each => each.kind is :joint)
    if skipped > 0 and has_slipped(before, after) { is_unplaced = true }

    // A joint that was reported isn't lacking, even if its reading was too poor to match.
    unmatched = seen[before.observation + 1..after.observation].count(each => each.sight is :joint)
    lacking += skipped - unmatched
  }

  is_unplaced and is_failure(lacking)
}

// ## Distances and landmarks

// The furthest that a crawler can have gone between two readings, if its cable didn't slip.
fn longest_way(from: Int, to: Int) -> Int { to - from + cable.max_step_error(to - from) }

fn has_slipped(before: Anchor, after: Anchor) -> Bool {
  run_out = after.reading - before.reading
  (after.cm - before.cm - run_out).abs() > cable.max_step_error(run_out)
}

// All that the crawler may really have passed between two readings.
fn around(from: Int, to: Int) -> Span {
  Span { from_cm: from - cable.max_error(from), to_cm: to + cable.max_error(to) }
}

// This includes both ends.
fn count_in(joints: [Landmark], from_cm: Int, to_cm: Int) -> Int {
  joints.partition_point(joint => joint.cm <= to_cm)
    - joints.partition_point(joint => joint.cm < from_cm)
}

fn is_tied_to_joint(anchor: Anchor, landmarks: [Landmark]) -> Bool {
  anchor.landmark != entry and landmarks[anchor.landmark].kind is :joint
}

// It's between two matched landmarks that have no more than one other between them.
pub spec fn is_among_noticed_landmarks(cm: Int, tied: [Anchor]) -> Bool {
  any i in 1..tied.size {
    tied[i - 1].cm <= cm <= tied[i].cm and tied[i].landmark <= tied[i - 1].landmark + 2
  }
}

// Where a camera may have failed without saying so, which shows only in the joints that it missed.
//
// The alignment can't be left to say, since it may take missed joints for a slip, or be out by a
// pipe. So these spans go by the cable's readings, and allow for its whole error.
import ./anchors { Anchor, entry }
import ./baseline { Landmark }
import ./cable
import ./observations { Observation }
import ./spans { Span }

// A crawler that's working overlooks a landmark now and then, but seldom two in a row.
pub const max_missed_in_a_row = 1

// Where the cable ran on for long enough to pass too many landmarks, and none was matched.
pub fn blind_spots(
  seen: [Observation],
  tied: [Anchor],
  landmarks: [Landmark],
  length: Int,
) -> List<Span> {
  end = seen.last() else return []
  joints = landmarks.filter(landmark => landmark.kind is :joint)
  var found = List<Span>()
  for i in 1..tied.size {
    (before, after) = (tied[i - 1], tied[i])
    if most_missed(before, after, landmarks, joints) > max_missed_in_a_row {
      found.push(around(before.reading, after.reading))
    }
  }

  // If the run seems to go on past the far manhole, there are no joints there to count.
  last = tied[tied.size - 1]
  reach = last.cm + longest_way(last.reading, end.cm)
  missed = count_in(joints, last.cm + 1, reach) - if end.sight is :joint { 1 } else { 0 }
  if missed > max_missed_in_a_row or (is_joint(last, landmarks) and reach >= length) {
    found.push(around(last.reading, end.cm))
  }

  found
}

// A joint may have been matched to the wrong one, so the way to it is measured from the other
// anchor. The joint that the crawler did see isn't counted.
fn most_missed(before: Anchor, after: Anchor, landmarks: [Landmark], joints: [Landmark]) -> Int {
  way = longest_way(before.reading, after.reading)
  ahead = count_in(joints, before.cm + 1, before.cm + way)
  behind = count_in(joints, after.cm - way, after.cm - 1)

  var most = after.landmark - before.landmark - 1
  if is_joint(before, landmarks) { most = max(most, behind - 1) }
  if is_joint(after, landmarks) { return max(most, ahead - 1) }
  if has_slipped(before, after) { max(most, ahead) } else { most }
}

// Joints look alike, so a cable that falls behind can close the gap that a failure left. The next
// side pipe or manhole then shows that joints were missed, but not where, and the alignment puts
// them at a slip of its own choosing. This returns each section between two such landmarks, or
// after the last, that may hide a failure in that way.
pub fn doubtful_sections(seen: [Observation], tied: [Anchor], landmarks: [Landmark]) -> List<Span> {
  var found = List<Span>(), first = 0
  for last in 1..tied.size {
    if is_joint(tied[last], landmarks) and last + 1 < tied.size { continue }
    if may_hide_failure(tied[first..=last], seen, landmarks) {
      found.push(around(tied[first].reading, tied[last].reading))
    }

    first = last
  }

  found
}

// Whether the section lacks enough joints for a failure, and some of them could have been anywhere.
fn may_hide_failure(section: [Anchor], seen: [Observation], landmarks: [Landmark]) -> Bool {
  var lacking = 0, is_unplaced = false
  for i in 1..section.size {
    (before, after) = (section[i - 1], section[i])
    skipped = landmarks[before.landmark + 1..after.landmark].count(each => each.kind is :joint)
    if skipped > 0 and has_slipped(before, after) { is_unplaced = true }

    // A joint that was reported isn't lacking, even if its reading was too poor to match.
    unmatched = seen[before.observation + 1..after.observation].count(each => each.sight is :joint)
    lacking += skipped - unmatched
  }

  is_unplaced and lacking > max_missed_in_a_row
}

// The furthest that a crawler can have gone between two readings, if its cable didn't slip.
fn longest_way(from: Int, to: Int) -> Int { to - from + cable.max_step_error(to - from) }

fn has_slipped(before: Anchor, after: Anchor) -> Bool {
  run_out = after.reading - before.reading
  (after.cm - before.cm - run_out).abs() > cable.max_step_error(run_out)
}

// All that the crawler may really have passed between two readings.
fn around(from: Int, to: Int) -> Span {
  Span { from_cm: from - cable.max_error(from), to_cm: to + cable.max_error(to) }
}

// This includes both ends.
fn count_in(joints: [Landmark], from_cm: Int, to_cm: Int) -> Int {
  joints.partition_point(joint => joint.cm <= to_cm)
    - joints.partition_point(joint => joint.cm < from_cm)
}

fn is_joint(anchor: Anchor, landmarks: [Landmark]) -> Bool {
  anchor.landmark != entry and landmarks[anchor.landmark].kind is :joint
}

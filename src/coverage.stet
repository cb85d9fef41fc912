// Which parts of a tunnel a crawler is known to have covered.
//
// Either the cable or the alignment could be wrong, so a stretch counts only if both vouch for it.
// It lies between two matched landmarks, and the readings reach past it even at their worst. A
// camera can also fail without saying so, and camera.stet decides where it may have.
import ./alignment
import ./anchors { Anchor, entry }
import ./baseline { Landmark }
import ./cable
import ./camera
import ./observations { Observation }
import ./spans { Span }

// From observation `first` to observation `last`, the crawler's view and its upload were unbroken.
data View { first: Int, last: Int }

// In centimetres from the entry, including both ends.
data Stretch { from: Int, to: Int, view: View }

pub fn covered(
  seen: [Observation],
  tied: [Anchor],
  landmarks: [Landmark],
  length: Int,
) -> List<Span> {
  claim every cm: Int {
    if spans.include(result, cm) { was_covered(cm, seen, tied, length) }
  }

  doubtful = camera.doubtful_sections(seen, tied, landmarks)
  spans.common(seemingly_covered(seen, tied, landmarks, length), spans.outside(doubtful, length))
}

// What's covered unless a slip has hidden a failure of the camera.
pub fn seemingly_covered(
  seen: [Observation],
  tied: [Anchor],
  landmarks: [Landmark],
  length: Int,
) -> List<Span> {
  claim every cm: Int {
    if spans.include(result, cm) { was_covered(cm, seen, tied, length) }
  }

  in_view = stretches(seen, tied, length).map(each => Span { from_cm: each.from, to_cm: each.to })
  spans.common(in_view, camera.seemingly_working(seen, tied, landmarks, length))
}

// How many of the known landmarks the crawler went by with a clear view, going by its cable alone.
pub fn count_passed(landmarks: [Landmark], seen: [Observation], length: Int) -> Int {
  views(seen).sum(view => {
    Span { from_cm, to_cm } = by_cable(view, seen, length)
    first = landmarks.partition_point(landmark => landmark.cm <= from_cm)
    landmarks[first..].partition_point(landmark => landmark.cm < to_cm)
  })
}

fn stretches(seen: [Observation], tied: [Anchor], length: Int) -> List<Stretch> {
  claim every stretch in result { was_in_view(stretch, seen, tied, length) }

  views(seen).filter_map(view => stretch_in(view, seen, tied, length))
}

fn views(seen: [Observation]) -> List<View> {
  claim every view in result { is_unbroken(view, seen) }

  var found = List<View>(), first = entry
  for at in 0..seen.size {
    invariant every i in first + 1..at { saw_way_to(seen, i) }

    if not alignment.follows_on(seen, at) { first = at }
    is_last = at + 1 == seen.size or not alignment.follows_on(seen, at + 1)
    if is_last { found.push(View { first, last: at }) }
  }

  found
}

fn stretch_in(view: View, seen: [Observation], tied: [Anchor], length: Int) -> Stretch? {
  proved require is_unbroken(view, seen)
  claim if result is some(stretch) { was_in_view(stretch, seen, tied, length) }

  first_anchor = try tied.get(tied.partition_point(anchor => anchor.observation < view.first))
  last_anchor = try tied.get(tied.partition_point(anchor => anchor.observation <= view.last) - 1)
  if first_anchor.observation > view.last or last_anchor.observation < view.first { return none }

  sure = by_cable(view, seen, length)
  from = max(first_anchor.cm, sure.from_cm)
  to = min(last_anchor.cm, sure.to_cm)
  if from < to { Stretch { from, to, view } } else { none }
}

// What a view takes in even if the cable is at its worst. A short view's ends are out of order.
fn by_cable(view: View, seen: [Observation], length: Int) -> Span {
  latest_start = if view.first == entry {
    0
  } else {
    seen[view.first].cm + cable.max_error(seen[view.first].cm)
  }

  end = seen[view.last]
  error = cable.max_error(end.cm)
  is_at_far_end = end.sight is :manhole and (length - end.cm).abs() <= error
  Span { from_cm: latest_start, to_cm: if is_at_far_end { length } else { end.cm - error } }
}

pub spec fn was_covered(cm: Int, seen: [Observation], tied: [Anchor], length: Int) -> Bool {
  camera.is_among_noticed_landmarks(cm, tied) and any stretch: Stretch {
    stretch.from <= cm <= stretch.to and was_in_view(stretch, seen, tied, length)
  }
}

spec fn was_in_view(stretch: Stretch, seen: [Observation], tied: [Anchor], length: Int) -> Bool {
  Stretch { from, to, view } = stretch
  is_unbroken(view, seen)
    // The landmarks say so.
    and (any anchor in tied {
      view.first <= anchor.observation <= view.last and anchor.cm <= from
    })
    and (any anchor in tied {
      view.first <= anchor.observation <= view.last and to <= anchor.cm
    })
    // So does the cable, wherever the crawler could really have been at the view's two ends.
    and (every cm: Int {
      if could_be_at(cm, view.first, seen, length) { cm <= from }
    })
    and (every cm: Int {
      if could_be_at(cm, view.last, seen, length) { to <= cm }
    })
}

spec fn could_be_at(cm: Int, observation: Int, seen: [Observation], length: Int) -> Bool {
  if observation < 0 or observation >= seen.size { return cm == 0 }
  reading = seen[observation].cm
  is_at_far_end = seen[observation].sight is :manhole and cable_allows(length, reading)
  if is_at_far_end { cm == length } else { cable_allows(cm, reading) }
}

spec fn cable_allows(cm: Int, reading: Int) -> Bool {
  50 * ((cm - reading).abs() - 300) <= reading.abs()
}

// Otherwise, what's claimed of every place where the crawler could be would say nothing.
pub proof fn the_crawler_is_always_somewhere(observation: Int, seen: [Observation], length: Int) {
  claim if 0 <= observation < seen.size {
    could_be_at(seen[observation].cm, observation, seen, length)
      or could_be_at(length, observation, seen, length)
  } else {
    could_be_at(0, observation, seen, length)
  }
}

spec fn is_unbroken(view: View, seen: [Observation]) -> Bool {
  entry <= view.first <= view.last
    and 0 <= view.last < seen.size
    and every i in view.first + 1..=view.last { saw_way_to(seen, i) }
}

// No observation is missing just before this one, and the camera could see on the way to it: it was
// looking at the pipe when it left the last one, and it isn't only now able to see again.
spec fn saw_way_to(seen: [Observation], at: Int) -> Bool {
  0 <= at < seen.size
    and seen[at].seq == (if at == 0 { 1 } else { seen[at - 1].seq + 1 })
    and seen[at].sight is not :view_back
    and if at > 0 {
      seen[at - 1].sight is :joint | :side_pipe(_) | :crack(_) | :view_back
    }
}

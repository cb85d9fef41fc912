// Matches the landmarks that a crawler saw to those of an earlier survey.
//
// Joints all look alike and are evenly spaced, so after a slip the nearest one is often the wrong
// one. The search therefore keeps many chains of matches going, until a side pipe or the far
// manhole shows which was right. A chain is judged by the distances between its matches, and not
// by those from the entry, so a slip costs it only once.
import ./baseline { Landmark, LandmarkKind }
import ./cable
import ./observations { Observation, Sight }

// These two keep the search's time in proportion to the length of the run.
const max_chains = 64
const max_candidates_each_side = 32

// Positions in the list of landmarks and in the list of observations.
pub data Match { landmark: Size, observation: Size }

// The last match of a chain. `previous` is the position of the link before it.
data Link { pair: Match, previous: Size?, score: Int }

// `landmarks` are in order of distance from the crawler's entry.
pub fn align(landmarks: [Landmark], seen: [Observation]) -> List<Match> {
  // Landmarks are matched in order, so none is matched twice.
  claim every i in 1..result.size { comes_before(result[i - 1], result[i]) }
  claim every pair in result { is_like_for_like(pair, landmarks, seen) }

  var links = List<Link>()
  var chains: List<Size?> = [none]  // The last link of each. The empty chain is at the entry.
  var clear_since = -1  // The observation since which the crawler's view has been unbroken.
  for at, observation in seen {
    // Every link comes after the one before it, so whichever chain wins is in order.
    invariant are_sound(links, landmarks, seen)

    if not follows_on(seen, at) { clear_since = at }
    if observation.sight is not :joint | :side_pipe(_) | :manhole { continue }

    for link in best_extensions(chains, links, landmarks, seen, at, clear_since) {
      chains.push(links.size)
      links.push(link)
    }

    chains.sort_by(chain => -score_of(chain, links))
    chains.truncate(max_chains)
  }

  matches_of(chains[0], links, landmarks, seen)
}

// Whether the crawler had a clear view of all that's between an observation and the one before.
pub fn follows_on(seen: [Observation], at: Size) -> Bool {
  if seen[at].sight is :view_back { return false }
  if at == 0 { return seen[0].seq == 1 }
  before = seen[at - 1]
  seen[at].seq == before.seq + 1 and before.sight is not :view_lost and not before.sight.ends_run()
}

fn score_of(chain: Size?, links: [Link]) -> Int {
  if chain is some(end) { links[end].score } else { 0 }
}

// For each landmark that observation `at` could be, the best chain that ends by matching them.
fn best_extensions(
  chains: [Size?],
  links: [Link],
  landmarks: [Landmark],
  seen: [Observation],
  at: Size,
  clear_since: Int,
) -> List<Link> {
  proved require every link in links { link.pair.observation < at }
  claim every link in result {
    link.pair.observation == at and is_sound(link, links, landmarks, seen)
  }

  var best = List<Link>()
  for chain in chains {
    start = start_of(chain, links, landmarks, seen)
    run_out = seen[at].cm - start.reading
    expected = start.cm + run_out
    reach = cable.max_error(run_out)
    nearest = first_at_or_past(expected, landmarks, start.next_landmark)
    earliest = max(start.next_landmark, nearest - max_candidates_each_side)
    var first = max(earliest, nearest)
    while first > earliest and landmarks[first - 1].cm >= expected - reach { first -= 1 }

    for candidate in first..min(landmarks.size, nearest + max_candidates_each_side) {
      landmark = landmarks[candidate]
      error = (landmark.cm - expected).abs()
      if error > reach { break }
      if not looks_like(seen[at].sight, landmark.kind) { continue }

      missed = if start.observation >= clear_since { candidate - start.next_landmark } else { 0 }
      score = score_of(chain, links) + worth(landmark.kind) - cost(error, run_out, missed)
      link = Link { pair: Match { landmark: candidate, observation: at }, previous: chain, score }
      match best.find_where(rival => rival.pair.landmark == candidate) {
        some(rival) => if score > best[rival].score { best[rival] = link }
        none => best.push(link)
      }
    }
  }

  best
}

// The answer is usually within a step or two of `guess`, so the search spreads out from there.
fn first_at_or_past(cm: Int, landmarks: [Landmark], guess: Int) -> Int {
  var low = guess, high = guess, step = 1
  while low > 0 and landmarks[low - 1].cm >= cm {
    (low, high) = (max(low - step, 0), low)
    step *= 2
  }

  while high < landmarks.size and landmarks[high].cm < cm {
    (low, high) = (high, min(high + step, landmarks.size))
    step *= 2
  }

  low + landmarks[low..high].partition_point(landmark => landmark.cm < cm)
}

// Where a chain has got to.
data Start { cm: Int, reading: Int, next_landmark: Int, observation: Int }

fn start_of(chain: Size?, links: [Link], landmarks: [Landmark], seen: [Observation]) -> Start {
  end = chain else return Start { cm: 0, reading: 0, next_landmark: 0, observation: -1 }
  Match { landmark, observation } = links[end].pair
  Start {
    cm: landmarks[landmark].cm,
    reading: seen[observation].cm,
    next_landmark: landmark + 1,
    observation,
  }
}

fn looks_like(sight: Sight, kind: LandmarkKind) -> Bool {
  match kind {
    :joint => sight is :joint
    :side_pipe(clock) => sight is :side_pipe(pipe) and observations.are_close(pipe.clock, clock)
    :manhole => sight is :manhole
  }
}

// The rarer a landmark is, the less likely it is to match by chance.
table worth(kind: LandmarkKind) -> Int {
  :joint        => 100
  :side_pipe(_) => 400
  :manhole      => 400
}

// How unlikely a step is that's out by `error`, and that passes `missed` landmarks in clear view.
fn cost(error: Int, run_out: Int, missed: Int) -> Int {
  usual = cable.usual_step_error(run_out)
  cable_cost = if error <= usual { 20 * error / usual } else { 60 + (error - usual) / 5 }

  // Many misses in a row have one cause, such as a new lining that hides the joints.
  cable_cost + 40 * min(missed, 3)
}

fn matches_of(
  chain: Size?,
  links: [Link],
  landmarks: [Landmark],
  seen: [Observation],
) -> List<Match> {
  proved require are_sound(links, landmarks, seen)
  claim every i in 1..result.size { comes_before(result[i - 1], result[i]) }
  claim every pair in result { is_like_for_like(pair, landmarks, seen) }

  var matches = List<Match>(), next = chain
  while next is some(at) {
    invariant every i in 1..matches.size { comes_before(matches[i], matches[i - 1]) }
    invariant if next is some(before) and matches.last() is some(after) {
      before < links.size and comes_before(links[before].pair, after)
    }

    matches.push(links[at].pair)
    next = links[at].previous
  }

  matches.reversed()
}

pub spec fn comes_before(a: Match, b: Match) -> Bool {
  a.landmark < b.landmark and a.observation < b.observation
}

pub spec fn is_like_for_like(pair: Match, landmarks: [Landmark], seen: [Observation]) -> Bool {
  pair.landmark < landmarks.size
    and pair.observation < seen.size
    and is_same_kind(seen[pair.observation].sight, landmarks[pair.landmark].kind)
}

pub spec fn is_same_kind(sight: Sight, kind: LandmarkKind) -> Bool {
  match kind {
    :joint => sight is :joint
    :side_pipe(_) => sight is :side_pipe(_)
    :manhole => sight is :manhole
  }
}

spec fn is_sound(link: Link, links: [Link], landmarks: [Landmark], seen: [Observation]) -> Bool {
  is_like_for_like(link.pair, landmarks, seen)
    and if link.previous is some(at) { at < links.size and comes_before(links[at].pair, link.pair) }
}

spec fn are_sound(links: [Link], landmarks: [Landmark], seen: [Observation]) -> Bool {
  every link in links { is_sound(link, links, landmarks, seen) }
}

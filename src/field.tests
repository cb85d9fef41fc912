// Sends a simulated crawler through a random tunnel, and judges the report by what's really there.
// The simulation uses none of the program's logic.
import random
import ./baseline { Baseline, KnownCrack, KnownSidePipe }
import ./observations { Crack, Entry, Observation, SidePipe, Sight }
import ./report { Finding, Report, Status }
import ./samples { survey_of }
import ./tunnels { Thing, archived, even_joints, landmarks_in, passed_until, turned }

// `things` are what's there today, as seen from the upstream manhole. `truths` says what has really
// become of each old crack.
data Tunnel { earlier: Baseline, things: List<Thing>, truths: Map<Text, Status> }

fn random_tunnel(cm_per_side_pipe: Int, edit rng: random.Rng) -> Tunnel {
  length = rng.between(3000, 12_000)
  joints = even_joints(length, [100, 150, 250][rng.below(3)])
  side_pipes = List.filled_by(length / cm_per_side_pipe, _ => KnownSidePipe {
    cm: rng.between(1, length - 1),
    clock: rng.between(1, 12),
  })

  var earlier = archived(length, joints, side_pipes)
  var things = landmarks_in(earlier), truths = Map<Text, Status>()
  for i in 0..length / 500 {
    (cm, grade, clock) = (rng.between(1, length - 1), rng.between(1, 4), rng.between(1, 12))
    truth = [Status.worse, :no_worse, :gone, :new][rng.below(4)]
    if truth is not :new {
      earlier.cracks.push(KnownCrack { id: "c{i}", cm, grade, clock })
      truths["c{i}"] = truth
    }

    today = Crack { grade: if truth is :worse { grade + 1 } else { grade }, clock }
    if truth is not :gone { things.push(Thing { cm, sight: :crack(today) }) }
  }

  Tunnel { earlier, things, truths }
}

// `watched` has the true stretches, from upstream, for which the crawler's whole story arrived.
data Trip { entry: Entry, arrived: List<Observation>, watched: List<(Int, Int)> }

// What a crawler sends when it loses its view, and when it has it back.
table Outage | at_start: Sight? | at_end: Sight? {
  announced  | :view_lost       | none
  found_late | none             | :view_back
  given_up   | :abandoned       | none
  silent     | none             | none
}

// A silent outage that's this long always shows in the cable's readings. camera.stet often notices
// a shorter one too, from a later side pipe or manhole, and camera.tests draws those.
fn outage_that_always_shows(tunnel: Tunnel, slips: [(Int, Int)]) -> Int {
  pipe = tunnel.earlier.joints[0]
  behind = slips.sum(((_, by)) => max(-by, 0))
  if behind == 0 { 2 * pipe + 1 } else { 3 * pipe + behind }
}

// The cable stretches by up to 2% and slips twice by up to 1.4 m, and one joint in twenty is
// overlooked. On a bad day the run may stop short, the view is lost, and observations never arrive.
fn crawl(tunnel: Tunnel, is_bad_day: Bool, outage: Outage, edit rng: random.Rng) -> Trip {
  length = Int(tunnel.earlier.length_cm)
  is_uphill = rng.below(2) == 0
  stretch = rng.between(-19, 19)
  slips = List.filled_by(2, _ => (rng.below(length), rng.between(-140, 140)))
  stop = if is_bad_day { rng.below(length * 2) } else { length }

  things = if is_uphill { turned(tunnel.things, length) } else { tunnel.things }
  var arrived = List<Observation>(), watched = List<(Int, Int)>()
  var seq = 0, blind_until = 0, clear_from: Int? = 0, instead: Sight? = none
  for thing in passed_until(stop, things, length) {
    if thing.cm < blind_until or (thing.sight is :joint and rng.below(20) == 0) { continue }
    seq += 1
    if is_bad_day and rng.below(25) == 0 {
      clear_from = none
      seq += rng.below(3)
      blind_until = thing.cm + rng.below(1500)
      continue
    }

    loses_view = is_bad_day and rng.below(40) == 0
    slipped = slips.sum(((at, by)) => if at < thing.cm { by } else { 0 })
    cm = thing.cm + thing.cm * stretch / 1000 + slipped + rng.between(-3, 3)
    if loses_view { instead = outage.at_start else instead }
    arrived.push(Observation { seq, cm, sight: instead else thing.sight })
    instead = if loses_view { outage.at_end } else { none }
    if clear_from is some(from) {
      watched.push(if is_uphill { (length - thing.cm, length - from) } else { (from, thing.cm) })
    }

    clear_from = if loses_view { none } else { thing.cm }
    if loses_view { blind_until = thing.cm + rng.below(800) }
    if loses_view and outage is :silent { blind_until += outage_that_always_shows(tunnel, slips) }
  }

  Trip { entry: if is_uphill { :downstream } else { :upstream }, arrived, watched }
}

// No tunnel is over 120 m long, so the last of these has no side pipes.
table Street | cm_per_side_pipe: Int {
  busy       | 1200
  quiet      | 5000
  empty      | 20_000
}

data Job {
  street: Street = :busy,
  names_wrong_end: Bool = false,
  outage: Outage = :announced,
  has_new_side_pipe: Bool = false,
}

fn survey_with(seed: u64, is_bad_day: Bool, job: Job) -> (Tunnel, Trip, Report) {
  var rng = random.new(seed)
  var tunnel = random_tunnel(job.street.cm_per_side_pipe, edit rng)
  if job.has_new_side_pipe {
    (cm, clock) = (rng.between(1, tunnel.earlier.length_cm - 1), rng.between(1, 12))
    tunnel.things.push(Thing { cm, sight: :side_pipe(SidePipe { clock }) })
  }

  trip = crawl(tunnel, is_bad_day, job.outage, edit rng)
  named: Entry = if (trip.entry is :upstream) != job.names_wrong_end {
    :upstream
  } else {
    :downstream
  }

  (tunnel, trip, report.compare(survey_of(trip.arrived, named), tunnel.earlier))
}

fn claims_only_what_was_watched(seed: u64, is_bad_day: Bool, job: Job) -> Bool {
  (_, trip, result) = survey_with(seed, is_bad_day, job)
  places = result.findings.filter(each => each.status is :gone).map(each => each.cm)
    + result.covered.flat_map(span => [span.from_cm, span.to_cm])
  places.all(cm => trip.watched.any(((from, to)) => from <= cm <= to))
}

test "what's called covered or gone was really watched" (seed: u64, is_bad_day: Bool, job: Job) {
  expect claims_only_what_was_watched(seed, is_bad_day, job)
}

test "only what was watched is covered, however the crawler tells of a lost view, or doesn't" {
  job = Job { outage: each(Outage.all) }
  for seed in 0..300 { expect claims_only_what_was_watched(u64(seed), true, job) }
}

test "only what was watched is covered, though a run's only joint matches just from the wrong end" {
  expect claims_only_what_was_watched(4458, true, Job { street: :empty, names_wrong_end: true })
}

fn warns_of_wrong_end(seed: u64, is_bad_day: Bool, job: Job) -> Bool {
  (_, _, result) = survey_with(seed, is_bad_day, Job { ..job, names_wrong_end: true })
  doubts_its_end(result) or result.warnings.has(:wrong_end)
}

test "a report warns if the crew named the wrong end" (seed: u64, is_bad_day: Bool, job: Job) {
  expect warns_of_wrong_end(seed, is_bad_day, job)
}

test "a wrong end is warned of on a bad day, with a side pipe that the archive doesn't know" {
  job = Job { street: each(Street.all), has_new_side_pipe: true }
  for seed in 0..500 { expect warns_of_wrong_end(u64(seed), true, job) }
}

test "a wrong end is warned of if one side pipe is new, and the camera silently missed another" {
  job = Job { outage: :silent, has_new_side_pipe: true }
  expect warns_of_wrong_end(each(101_236, 101_547), true, job)
}

fn doubts_its_end(result: Report) -> Bool {
  result.warnings.has(:poorly_aligned) or result.warnings.has(:end_unconfirmed)
}

// What a report says of each crack, if it can't say that any is gone.
fn at_most_unseen(result: Report) -> Set<Finding> {
  Set.of(result.findings.map(each => {
    if each.status is :gone { Finding { ..each, status: :unseen } } else { each }
  }))
}

test "if one end is sure, naming the other changes no crack's match or place" (
  seed: u64,
  is_bad_day: Bool,
  job: Job,
) {
  (_, _, one) = survey_with(seed, is_bad_day, job)
  (_, _, other) =
    survey_with(seed, is_bad_day, Job { ..job, names_wrong_end: not job.names_wrong_end })
  is_sure = one.warnings.all(warning => warning is :incomplete)
  expect other.warnings.has(:wrong_end) == is_sure
  if not is_sure { return }

  expect Set.of(other.findings) == at_most_unseen(one)
  expect other.covered.is_empty() and not doubts_its_end(other)
  expect other.warnings.has(:incomplete) == one.warnings.has(:incomplete)
}

// What has really become of each old crack, beside what the report says.
fn verdicts(seed: u64, is_bad_day: Bool, job: Job = Job {}) -> List<(Status, Status)> {
  (tunnel, _, result) = survey_with(seed, is_bad_day, job)
  result.findings.filter_map(each => each.id.map(id => (tunnel.truths[id], each.status)))
}

test "no crack that's still there is called gone" (seed: u64, is_bad_day: Bool, job: Job) {
  expect verdicts(seed, is_bad_day, job).all(((truth, said)) => said != :gone or truth == :gone)
}

test "a crack isn't gone if an alignment that's out by a pipe gave its sighting to its neighbour" {
  expect verdicts(637, true).all(((truth, said)) => said != :gone or truth == :gone)
}

test "a crack isn't gone if the alignment puts its sighting further off than the cable can be" {
  expect verdicts(each(1479, 12_259), true, Job { street: :quiet })
    .all(((truth, said)) => said != :gone or truth == :gone)
}

test "despite slips, 99% of the cracks that remain are judged rightly, and 71% of the mended" {
  var all = List<(Status, Status)>()
  for seed in 0..300 { all.append(verdicts(u64(seed), false)) }

  (status, percent) = each((Status.worse, 99), (Status.no_worse, 99), (Status.gone, 71))
  expect 100 * all.count(both => both == (status, status))
    >= percent * all.count(((truth, _)) => truth == status)
}

test "with the wrong end named, 99% of the worse cracks are still called worse" {
  var all = List<(Status, Status)>()
  for seed in 0..300 {
    all.append(verdicts(u64(seed), false, Job { names_wrong_end: true }))
  }

  expect 100 * all.count(both => both == (:worse, :worse))
    >= 99 * all.count(((truth, _)) => truth == :worse)
}

type PerMille = Int where -19 <= it <= 19

test "however few the landmarks, a cable that only stretches finds each crack again" (
  seed: u64,
  stretch: PerMille,
  entry: Entry,
) {
  var rng = random.new(seed)
  length = rng.between(1000, 30_000)
  joints = List.filled_by(rng.below(4), _ => baseline.Distance(rng.between(1, length - 1)))
  cracks = List.filled_by(length / 50 - 1, i => KnownCrack {
    id: "c{i}",
    cm: 50 * (i + 1),
    grade: rng.between(1, 5),
  })

  earlier = archived(length, joints, cracks: cracks)
  var things = landmarks_in(earlier)
  var expected = List<(Int, Int)>()
  for crack in cracks {
    if rng.below(3) == 0 { continue }
    grade = rng.between(1, 5)
    things.push(Thing { cm: crack.cm, sight: :crack(Crack { grade }) })
    expected.push((crack.cm, grade))
  }

  route =
    passed_until(length, if entry is :upstream { things } else { turned(things, length) }, length)
  seen = List.filled_by(route.size, i => Observation {
    seq: i + 1,
    cm: route[i].cm + route[i].cm * stretch / 1000,
    sight: route[i].sight,
  })

  findings = report.compare(survey_of(seen, entry), earlier).findings
  expect findings.all(each => each.status is not :new)
  expect findings.filter_map(each => each.grade.map(grade => (each.cm, Int(grade)))).sorted()
    == expected
}

// A camera that fails without saying so. Each run is made from what really happened, and its report
// is judged by that.
import random
import ./baseline { Baseline, Distance, KnownCrack, KnownSidePipe }
import ./observations { Entry, Observation }
import ./report { Report, Status }
import ./samples { survey_of }
import ./spans { Span }
import ./tunnels { Thing, archived, even_joints, landmarks_in, passed_until }

// ## Examples

// Its joints are `pipe` apart, and each side pipe has a distance and a clock position.
fn even_tunnel(length: Int, pipe: Int, side_pipes: [(Int, Int)], crack_cm: Int) -> Baseline {
  archived(
    length,
    even_joints(length, pipe),
    side_pipes.map(((cm, clock)) => KnownSidePipe { cm, clock }),
    [KnownCrack { id: "c", cm: crack_cm, grade: 4, clock: 3 }],
  )
}

// Reports on a crawler that goes from the upstream end as far as `stop`, and sees no crack. `read`
// gives its reading for each distance, or none if the camera missed what's there.
fn report_on(
  tunnel: Baseline,
  stop: Int,
  read: fn(Int) -> Int?,
  named: Entry = :upstream,
) -> Report {
  var seen = List<Observation>()
  for Thing { cm, sight } in passed_until(stop, landmarks_in(tunnel), tunnel.length_cm) {
    reading = read(cm) else continue
    seen.push(Observation { seq: seen.size + 1, cm: reading, sight })
  }

  report.compare(survey_of(seen, named), tunnel)
}

// The status of a tunnel's only crack, and whether its place is covered.
fn verdict(result: Report) -> (Status, Bool) {
  [crack] = result.findings else panic("there isn't just one crack")
  (crack.status, spans.include(result.covered, crack.cm))
}

test "missing the last two joints is noticed, though the cable ran ahead by a pipe much earlier" {
  tunnel = even_tunnel(5100, 250, [(620, 2), (1130, 3)], 4870)
  slip = each(0, 245, 250, 255)
  result = report_on(tunnel, 5100, cm => match cm {
    4750 | 5000 => none
    _ if cm > 3000 => cm + slip
    else => cm
  })

  expect verdict(result) == (:unseen, false)
}

test "two missed joints are noticed between readings that are 8 cm out, and one is let pass" {
  tunnel = even_tunnel(5030, 100, [(620, 2), (1130, 3)], 3130)
  misses_both = each(true, false)
  result = report_on(tunnel, 4530, cm => match cm {
    3000 => 3008
    3100 => none
    3200 if misses_both => none
    3300 => 3292
    else => cm
  })

  expect verdict(result) == if misses_both { (:unseen, false) } else { (:gone, true) }
}

test "three missed joints are noticed, though the cable falls behind by whole pipes meanwhile" {
  tunnel = even_tunnel(10_050, 100, [(1230, 2), (1720, 3), (9030, 4)], 5320)
  slip = each(200, 300)
  result = report_on(tunnel, 10_050, cm => match cm {
    5200..=5400 => none
    _ if cm > 5400 => cm - slip
    else => cm
  })

  expect verdict(result) == (:unseen, false)

  // The readings would be the same for a failure anywhere between those two side pipes.
  expect result.covered.all(span => span.to_cm <= 1720 or 9030 <= span.from_cm)
  expect spans.include(result.covered, 1000) and spans.include(result.covered, 9900)
}

// ## Random runs

// The cable's counter jumps by `by` just after `at`.
data Slip { at: Int, by: Int }

// What will happen on a run. `pipe` is the usual distance between joints, and the camera sees
// nothing in the `missed` spans.
data Plan { tunnel: Baseline, pipe: Int, stop: Int, missed: List<Span>, slips: List<Slip> }

// A whole run on which nothing goes wrong. No side pipe could be taken for another.
fn random_plan(is_even: Bool, edit rng: random.Rng) -> Plan {
  length = rng.between(3000, 6000)
  pipe = [60, 90, 100, 150, 250, 500][rng.below(6)]
  spread = if is_even { 0 } else { pipe / 6 }
  var joints = List<Distance>(), cm = rng.between(pipe / 2, pipe)
  while cm < length {
    joints.push(cm)
    cm += pipe + rng.between(-spread, spread)
  }

  side_pipes = List.filled_by(rng.below(5), i => KnownSidePipe {
    cm: rng.between(1, length - 1),
    clock: 3 * i + 1,
  })

  tunnel = archived(length, joints, side_pipes)
  Plan { tunnel, pipe, stop: length, missed: [], slips: [] }
}

// The cable stretches by up to 2%, and half of the readings are the whole 10 cm out.
fn Plan.report(self, named: Entry, edit rng: random.Rng) -> Report {
  stretch = rng.between(-20, 20)
  report_on(@tunnel, @stop, named: named, read: cm => {
    if cm < @stop and spans.include(@missed, cm) { return none }
    slipped = @slips.sum(slip => if slip.at < cm { slip.by } else { 0 })
    cm + cm * stretch / 1000 + slipped + [-10, 10, 0, rng.between(-10, 10)][rng.below(4)]
  })
}

// Has the camera miss two to four joints in a row, often at an end, and overlook others now and
// then. Returns the failure's span, from its first joint to its last.
fn Plan.fail_somewhere(edit self, edit rng: random.Rng) -> Span {
  joints = copy @tunnel.joints
  count = [2, 2, 3, 4][rng.below(4)]
  latest = joints.size - count
  first = [0, latest, rng.below(latest), rng.below(latest)][rng.below(4)]
  failure = Span { from_cm: joints[first], to_cm: joints[first + count - 1] }
  @missed.push(failure)
  for cm in joints {
    if rng.below(40) == 0 { @missed.push(Span { from_cm: cm, to_cm: cm }) }
  }

  failure
}

// Half are by a whole number of pipes, which leaves the joints looking as they should.
fn Plan.random_slip(self, most: Int, edit rng: random.Rng) -> Int {
  by = rng.between(-most, most)
  if rng.below(2) == 0 { by } else { by / @pipe * @pipe }
}

fn Plan.covers_any_of(self, failure: Span, edit rng: random.Rng) -> Bool {
  named: Entry = if rng.below(8) == 0 { :downstream } else { :upstream }
  @report(named, edit rng).covered
    .any(span => span.from_cm <= failure.to_cm and failure.from_cm <= span.to_cm)
}

// The cable may slip anywhere but between the joints on either side of the failure.
fn notices_plain_failure(seed: u64) -> Bool {
  var rng = random.new(seed)
  var plan = random_plan(rng.below(4) > 0, edit rng)
  failure = plan.fail_somewhere(edit rng)
  if rng.below(2) == 0 { plan.stop = rng.between(failure.to_cm + 1, plan.stop) }

  slip = Slip { at: rng.below(plan.stop), by: plan.random_slip(280, edit rng) }
  if not (failure.from_cm - 2 * plan.pipe < slip.at < failure.to_cm + 2 * plan.pipe) {
    plan.slips.push(slip)
  }

  not plan.covers_any_of(failure, edit rng)
}

fn seeds_that_fail(count: Size, holds: fn(u64) -> Bool) -> List<u64> {
  List.filled_by(count, seed => u64(seed)).filter(seed => not holds(seed))
}

test "nothing is covered where the camera missed two joints, if the cable didn't slip there" {
  set_time_limit(120s)
  expect seeds_that_fail(2000, notices_plain_failure) == []
}

// The cable slips during the failure, and perhaps once more. What README.md says may go unnoticed
// is left out: a side pipe or the far manhole comes later, and the other slip isn't ahead by whole
// pipes.
fn notices_hidden_failure(seed: u64) -> Bool {
  var rng = random.new(seed)
  var plan = random_plan(rng.below(4) > 0, edit rng)
  failure = plan.fail_somewhere(edit rng)
  if plan.tunnel.side_pipes
        .filter(pipe => not spans.include(plan.missed, pipe.cm))
        .first_where(pipe => pipe.cm > failure.to_cm)
      is some(later) {
    if rng.below(2) == 0 { plan.stop = rng.between(later.cm + 1, plan.stop) }
  }

  first = Slip { at: failure.from_cm, by: plan.random_slip(280, edit rng) }
  plan.slips.push(first)

  other = Slip { at: rng.below(plan.stop), by: plan.random_slip(280, edit rng) }
  is_like_missed_joints = other.by > 0 and (other.by + 60) % plan.pipe <= 120
  if rng.below(2) == 0 and (first.by + other.by).abs() <= 280 and not is_like_missed_joints {
    plan.slips.push(other)
  }

  not plan.covers_any_of(failure, edit rng)
}

test "a failure during a slip isn't covered, if a later landmark shows it" {
  set_time_limit(120s)
  expect seeds_that_fail(2000, notices_hidden_failure) == []
}

// In most of these, a side pipe is just short of one of the overlooked joint's neighbours.
fn lets_one_joint_pass(seed: u64) -> Bool {
  var rng = random.new(seed)
  var plan = random_plan(true, edit rng)
  overlooked = Int(plan.tunnel.joints[rng.between(1, plan.tunnel.joints.size - 2)])
  plan.missed.push(Span { from_cm: overlooked, to_cm: overlooked })

  // Either there are none, or there are enough to confirm the end.
  beside = overlooked + [-1, 1][rng.below(2)] * (plan.pipe - rng.between(1, 30))
  side_pipes = [(beside, 6), (10, 2), (20, 4)].map(((cm, clock)) => KnownSidePipe { cm, clock })
  plan.tunnel.side_pipes = if rng.below(4) == 0 { [] } else { side_pipes }
  spans.include(plan.report(:upstream, edit rng).covered, overlooked)
}

test "one overlooked joint, on a cable that didn't slip, leaves its stretch covered" {
  set_time_limit(120s)
  expect seeds_that_fail(500, lets_one_joint_pass) == []
}

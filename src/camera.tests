// A camera that fails without saying so. Each run is made from what really happened, and its report
// is judged by that.
import ./baseline { Baseline, Distance, KnownCrack, KnownSidePipe }
import ./observations { Observation, SidePipe, Sight }
import ./report { Report, Status }
import ./samples { date, survey_of }
import ./spans

// ## Examples

// Its joints are `pipe` apart, and each side pipe has a distance and a clock position.
fn even_tunnel(length: Int, pipe: Int, side_pipes: [(Int, Int)], crack_cm: Int) -> Baseline {
  Baseline {
    tunnel: "fleet",
    date: date("2025-06-01"),
    length_cm: length,
    joints: List.filled_by((length - 1) / pipe, i => Distance(pipe * (i + 1))),
    side_pipes: side_pipes.map(((cm, clock)) => KnownSidePipe { cm, clock }),
    cracks: [KnownCrack { id: "c", cm: crack_cm, grade: 4, clock: 3 }],
  }
}

// Reports on a crawler that goes from the upstream end as far as `stop`, and sees no crack. `read`
// gives its reading for each distance, or none if the camera missed what's there.
fn crawl(tunnel: Baseline, stop: Int, read: fn(Int) -> Int?) -> Report {
  var route = tunnel.joints.map(cm => (Int(cm), Sight.joint))
    + tunnel.side_pipes.map(pipe => (Int(pipe.cm), Sight.side_pipe(SidePipe { clock: pipe.clock })))
  route = route.filter(((cm, _)) => cm < stop).sorted_by(((cm, _)) => cm)
  route.push((stop, if stop < tunnel.length_cm { :abandoned } else { :manhole }))

  var seen = List<Observation>()
  for (cm, sight) in route {
    reading = read(cm) else continue
    seen.push(Observation { seq: seen.size + 1, cm: reading, sight })
  }

  report.compare(survey_of(seen), tunnel)
}

// The status of a tunnel's only crack, and whether its place is covered.
fn verdict(result: Report) -> (Status, Bool) {
  [crack] = result.findings else panic("there isn't just one crack")
  (crack.status, spans.include(result.covered, crack.cm))
}

test "missing the last two joints is noticed, though the cable ran ahead by a pipe much earlier" {
  tunnel = even_tunnel(5100, 250, [(620, 2), (1130, 3)], 4870)
  slip = each(0, 245, 250, 255)
  result = crawl(tunnel, 5100, cm => match cm {
    4750 | 5000 => none
    _ if cm > 3000 => cm + slip
    else => cm
  })

  expect verdict(result) == (:unseen, false)
}

test "two missed joints are noticed between readings that are 8 cm out, and one is let pass" {
  tunnel = even_tunnel(5030, 100, [(620, 2), (1130, 3)], 3130)
  misses_both = each(true, false)
  result = crawl(tunnel, 4530, cm => match cm {
    3000 => 3008
    3100 => none
    3200 if misses_both => none
    3300 => 3292
    else => cm
  })

  expect verdict(result) == if misses_both { (:unseen, false) } else { (:gone, true) }
}

// Gives a crack one status, from what each of its reports says.
import ./joining { Origin }
import ./observations { Hour, Name }
import ./pairing
import ./report { Finding, Report, Status }
import ./spans

// A run that couldn't place an old crack may have seen it anywhere this close.
const lookalike_cm = 500

// Where a run saw cracks: for each clock position, their distances in order.
pub type Sightings { by_clock: Map<Hour?, List<Int>> }

pub fn Sightings.of(report: Report) -> Sightings {
  var by_clock = Map<Hour?, List<Int>>()
  for finding in report.findings.filter(each => each.seq is not none).sorted_by(each => each.cm) {
    by_clock.get_or_insert(finding.clock, []).push(finding.cm)
  }

  Sightings { by_clock }
}

// A report's file can hold any Int, so the sums here need a wider type.
fn Sightings.has_lookalike(self, crack: Finding) -> Bool {
  (low, high) = (i128(crack.cm) - lookalike_cm, i128(crack.cm) + lookalike_cm)
  @by_clock.any((clock, places) => {
    pairing.could_be_same_wall(clock, crack.clock)
      and places.get(places.partition_point(cm => cm < low)) is some(nearest)
      and nearest <= high
  })
}

// `origins` are the crack's findings, and `seen` has each report's sightings.
pub fn status_of(
  origins: [Origin],
  reports: [Report],
  seen: [Sightings],
  unsettled: Set<Name>,
) -> Status {
  claim (result is :worse) == any_says(:worse, origins, reports)
  claim if result is :gone { may_be_gone(origins, reports, unsettled) }

  for status in [Status.worse, :no_worse, :new] {
    if origins.any(origin => origin.finding_in(reports).status == status) { return status }
  }

  if unsettled.has(reports[origins[0].report].survey.tunnel) { return :unseen }
  is_gone = origins.any(origin => calls_gone(origin, reports)) and origins.all(origin => {
    calls_gone(origin, reports) or not seen[origin.report].has_lookalike(origin.finding_in(reports))
  })

  if is_gone { :gone } else { :unseen }
}

// The worker only calls a crack gone where it was covered, but a file may have been edited since.
fn calls_gone(origin: Origin, reports: [Report]) -> Bool {
  finding = origin.finding_in(reports)
  finding.status is :gone and spans.include(reports[origin.report].covered, finding.cm)
}

pub spec fn any_says(status: Status, origins: [Origin], reports: [Report]) -> Bool {
  any origin in origins {
    origin.is_in(reports) and origin.finding_in(reports).status == status
  }
}

// A run that covered the crack called it gone, none matched it, and its tunnel has no waiting run.
pub spec fn may_be_gone(origins: [Origin], reports: [Report], unsettled: Set<Name>) -> Bool {
  origins.size > 0
    and origins[0].is_in(reports)
    and not unsettled.has(reports[origins[0].report].survey.tunnel)
    and not any_says(:worse, origins, reports)
    and not any_says(:no_worse, origins, reports)
    and any origin in origins {
      origin.is_in(reports)
        and origin.finding_in(reports).status is :gone
        and any span in reports[origin.report].covered {
          span.from_cm <= origin.finding_in(reports).cm <= span.to_cm
        }
    }
}

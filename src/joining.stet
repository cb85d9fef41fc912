// Decides which findings, in different reports, are of the same crack.
import time
import ./observations { Grade, Hour, Name }
import ./pairing
import ./report { Finding, Report }

// How far apart two runs may put the same new crack.
const tolerance_cm = 30

// A finding's position: which report it's in, and where in that one's findings.
pub data Origin { report: Size, finding: Size }

pub fn Origin.finding_in(self, reports: [Report]) -> read Finding {
  reports[@report].findings[@finding]
}

// Reports are joined if they're of the same tunnel, and were compared with the same survey.
data Group { tunnel: Name, compared_with: time.Date? }

data OldCrack { group: Group, id: Text?, cm: Int, clock: Hour?, previous_grade: Grade? }

// Findings are of one crack if they have the same identity. A report may list an old crack's
// details more than once, and `twin` counts the times before this one. A new crack is known by its
// first finding.
type Identity = known(crack: OldCrack, twin: Size) | new(Origin)

// The new cracks that a group's later runs may join: by distance, then by clock position, and then
// in the order that they were found. A report's file can hold any Int, so the key has room to
// spare.
type Joinable { by_cm: Map<i128, Map<Hour?, List<Origin>>> = Map() }

// Returns each crack's findings, in the order of the reports.
pub fn join(reports: [Report]) -> List<List<Origin>> {
  var cracks = Map<Identity, List<Origin>>(), groups = Map<Group, Joinable>()
  for at, report in reports {
    partners = if places_new_cracks_well(report) {
      groups.get_or_insert(group_of(report), Joinable {}).join(report.findings, at)
    } else {
      List<Origin?>.filled(report.findings.size, none)
    }

    for i, identity in identify(report, at, partners) {
      cracks.get_or_insert(identity, []).push(Origin { report: at, finding: i })
    }
  }

  cracks.values()
}

fn places_new_cracks_well(report: Report) -> Bool {
  not report.warnings.any(warning => warning is :disputed | :poorly_aligned | :no_earlier_survey)
}

fn identify(report: Report, at: Size, partners: [Origin?]) -> List<Identity> {
  var identities = List<Identity>(), times_listed = Map<OldCrack, Size>()
  for i, finding in report.findings {
    if finding.status is :new {
      identities.push(:new(partners[i] else Origin { report: at, finding: i }))
    } else {
      crack = old_crack(finding, report)
      twin = times_listed.get(crack) else 0
      times_listed[crack] = twin + 1
      identities.push(:known(crack, twin))
    }
  }

  identities
}

fn group_of(report: Report) -> Group {
  Group { tunnel: report.survey.tunnel, compared_with: report.compared_with }
}

fn old_crack(finding: Finding, report: Report) -> OldCrack {
  Finding { id, cm, clock, previous_grade, .. } = finding
  OldCrack { group: group_of(report), id, cm, clock, previous_grade }
}

// ## New cracks

// Returns the earlier crack that each of a report's findings joins, if any. The new ones that join
// none become joinable themselves.
fn Joinable.join(edit self, findings: [Finding], at: Size) -> List<Origin?> {
  partners = @partners_for(findings)
  for i, finding in findings {
    if finding.status is :new and partners[i] is none {
      edit by_clock = @by_cm.get_or_insert(finding.cm, Map())
      by_clock.get_or_insert(finding.clock, []).push(Origin { report: at, finding: i })
    }
  }

  partners
}

// This gives the same pairs as sorting all the possible ones by distance, earlier crack and finding
// would, but its time doesn't depend on how crowded the cracks are.
fn Joinable.partners_for(self, findings: [Finding]) -> List<Origin?> {
  var partners = List<Origin?>.filled(findings.size, none), taken = Set<Origin>()
  for distance in 0..=tolerance_cm {
    for i, finding in findings {
      if finding.status is not :new or partners[i] is not none { continue }
      partner = @first_free(finding, distance, taken) else continue
      partners[i] = partner
      taken.add(partner)
    }
  }

  partners
}

// The earliest crack that isn't taken, and is on the finding's wall, just this far from it.
fn Joinable.first_free(self, finding: Finding, distance: Int, taken: Set<Origin>) -> Origin? {
  var free = List<Origin>()
  for cm in [i128(finding.cm) - distance, i128(finding.cm) + distance] {
    for clock, cracks in @by_cm.get(cm) else continue {
      // Cracks in just the same place are taken in their order.
      first = cracks.get(cracks.partition_point(crack => taken.has(crack))) else continue
      if pairing.could_be_same_wall(clock, finding.clock) { free.push(first) }
    }
  }

  free.min_by(crack => (crack.report, crack.finding))
}

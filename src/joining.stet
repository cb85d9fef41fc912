// Decides which findings, in different reports, are of the same crack.
import time
import ./observations { Grade, Hour, Name }
import ./pairing
import ./report { Finding, Report }

// How far apart two runs may put the same new crack.
const tolerance_cm = 30

// A finding's position: which report it's in, and where in that one's findings.
pub data Origin { report: Size, finding: Size }

pub fn Origin.finding_in(self, reports: [Report]) -> read Finding {
  reports[@report].findings[@finding]
}

// Reports are joined if they're of the same tunnel, and were compared with the same survey.
data Group { tunnel: Name, compared_with: time.Date? }

data OldCrack { group: Group, id: Text?, cm: Int, clock: Hour?, previous_grade: Grade? }

// Findings are of one crack if they have the same identity. A report may list an old crack's
// details more than once, and `twin` counts the times before this one. A new crack is known by its
// first finding.
type Identity = known(crack: OldCrack, twin: Size) | new(Origin)

// The new cracks that a group's later runs may join: by distance, then by clock position, and then
// in the order that they were found. A report's file can hold any Int, so the key has room to
// spare.
type Joinable { by_cm: Map<i128, Map<Hour?, List<Origin>>> = Map() }

// Returns each crack's findings, in the order of the reports.
pub fn join(reports: [Report]) -> List<List<Origin>> {
  // Each finding is of just one crack, and no crack has two from one report.
  claim every origin: Origin {
    result.count(crack => crack.has(origin)) == if origin.is_in(reports) { 1 } else { 0 }
  }

  claim every crack in result { crack.size > 0 and has_one_per_report(crack) }
  claim every crack in result {
    every origin in crack { origin.is_in(reports) }
  }

  // The findings of one old crack in joined reports are all together, unless it has a twin.
  claim every crack in result {
    every first in crack {
      every other: Origin {
        if are_surely_one(first, other, reports) { crack.has(other) }
      }
    }
  }

  var cracks = Map<Identity, List<Origin>>(), groups = Map<Group, Joinable>()
  for at, report in reports {
    invariant every _, joinable in groups { joinable.is_before(at) }

    invariant every origin: Origin {
      if is_lone_old_crack(origin, reports) and origin.report < at {
        cracks.get(lone_identity(origin, reports)) is some(crack) and crack.has(origin)
      }
    }

    partners = if places_new_cracks_well(report) {
      groups.get_or_insert(group_of(report), Joinable {}).join(report.findings, at)
    } else {
      List<Origin?>.filled(report.findings.size, none)
    }

    add_findings(edit cracks, identify(report, at, partners), at)
  }

  cracks.values()
}

fn add_findings(edit cracks: Map<Identity, List<Origin>>, identities: [Identity], at: Size) {
  proved require are_distinct(identities)
  proved require every _, crack in cracks {
    crack.size > 0 and has_one_per_report(crack) and every origin in crack { origin.report < at }
  }

  claim every origin: Origin {
    cracks.values().count(crack => crack.has(origin))
      == (old cracks).values().count(crack => crack.has(origin))
        + if origin.report == at and origin.finding < identities.size { 1 } else { 0 }
  }

  claim every _, crack in cracks { crack.size > 0 and has_one_per_report(crack) }
  claim every identity, crack in cracks {
    every origin in crack {
      if origin.report == at {
        origin.finding < identities.size and identities[origin.finding] == identity
      } else {
        (old cracks).get(identity) is some(before) and before.has(origin)
      }
    }
  }

  claim every identity, before in old cracks {
    cracks.get(identity) is some(crack) and every origin in before { crack.has(origin) }
  }

  claim every j, key in identities {
    cracks.get(key) is some(crack) and crack.has(Origin { report: at, finding: j })
  }

  for i, identity in identities {
    invariant every key, before in old cracks {
      cracks.get(key) is some(crack) and every origin in before { crack.has(origin) }
    }

    invariant every j in 0..i {
      cracks.get(identities[j]) is some(crack) and crack.has(Origin { report: at, finding: j })
    }

    invariant every origin: Origin {
      cracks.values().count(crack => crack.has(origin))
        == (old cracks).values().count(crack => crack.has(origin))
          + if origin.report == at and origin.finding < i { 1 } else { 0 }
    }

    invariant every _, crack in cracks { crack.size > 0 and has_one_per_report(crack) }
    invariant every key, crack in cracks {
      every origin in crack {
        if origin.report == at {
          origin.finding < i and identities[origin.finding] == key
        } else {
          (old cracks).get(key) is some(before) and before.has(origin)
        }
      }
    }

    cracks.get_or_insert(identity, []).push(Origin { report: at, finding: i })
  }
}

fn places_new_cracks_well(report: Report) -> Bool {
  not report.warnings.any(warning => warning is :disputed | :poorly_aligned | :no_earlier_survey)
}

fn identify(report: Report, at: Size, partners: [Origin?]) -> List<Identity> {
  proved require partners.size == report.findings.size and are_earlier_and_distinct(partners, at)
  claim result.size == report.findings.size and are_distinct(result)
  claim every i, finding in report.findings {
    if is_lone(i, report) { result[i] == :known(old_crack(finding, report), 0) }
  }

  var identities = List<Identity>(), times_listed = Map<OldCrack, Size>()
  for i, finding in report.findings {
    invariant identities.size == i and are_distinct(identities)
    invariant every j, identity in identities {
      match identity {
        :known(crack, twin) => twin < (times_listed.get(crack) else 0)
        :new(first) => first == (partners[j] else Origin { report: at, finding: j })
      }
    }

    invariant every j in 0..i {
      if is_lone(j, report) {
        identities[j] == :known(old_crack(report.findings[j], report), 0)
      }
    }

    invariant every crack, _ in times_listed {
      any j in 0..i { old_crack(report.findings[j], report) == crack }
    }

    if finding.status is :new {
      identities.push(:new(partners[i] else Origin { report: at, finding: i }))
    } else {
      crack = old_crack(finding, report)
      twin = times_listed.get(crack) else 0
      times_listed[crack] = twin + 1
      identities.push(:known(crack, twin))
    }
  }

  identities
}

fn group_of(report: Report) -> Group {
  Group { tunnel: report.survey.tunnel, compared_with: report.compared_with }
}

fn old_crack(finding: Finding, report: Report) -> OldCrack {
  Finding { id, cm, clock, previous_grade, .. } = finding
  OldCrack { group: group_of(report), id, cm, clock, previous_grade }
}

// ## New cracks

// Returns the earlier crack that each of a report's findings joins, if any. The new ones that join
// none become joinable themselves.
fn Joinable.join(edit self, findings: [Finding], at: Size) -> List<Origin?> {
  proved require @is_before(at)
  claim @is_before(at + 1)
  claim result.size == findings.size and are_earlier_and_distinct(result, at)

  partners = @partners_for(findings)
  for i, finding in findings {
    invariant @is_before(at + 1)

    if finding.status is :new and partners[i] is none {
      edit by_clock = @by_cm.get_or_insert(finding.cm, Map())
      by_clock.get_or_insert(finding.clock, []).push(Origin { report: at, finding: i })
    }
  }

  partners
}

// This gives the same pairs as sorting all the possible ones by distance, earlier crack and finding
// would, but its time doesn't depend on how crowded the cracks are.
fn Joinable.partners_for(self, findings: [Finding]) -> List<Origin?> {
  claim result.size == findings.size
  claim every at: Size {
    if @is_before(at) { are_earlier_and_distinct(result, at) }
  }

  var partners = List<Origin?>.filled(findings.size, none), taken = Set<Origin>()
  for distance in 0..=tolerance_cm {
    invariant every at: Size {
      if @is_before(at) { are_earlier_and_distinct(partners, at) }
    }

    invariant every each in partners {
      if each is some(crack) { taken.has(crack) }
    }

    for i, finding in findings {
      if finding.status is not :new or partners[i] is not none { continue }
      partner = @first_free(finding, distance, taken) else continue
      partners[i] = partner
      taken.add(partner)
    }
  }

  partners
}

// The earliest crack that isn't taken, and is on the finding's wall, just this far from it.
fn Joinable.first_free(self, finding: Finding, distance: Int, taken: Set<Origin>) -> Origin? {
  claim if result is some(crack) {
    not taken.has(crack) and every at: Size {
      if @is_before(at) { crack.report < at }
    }
  }

  var free = List<Origin>()
  for cm in [i128(finding.cm) - distance, i128(finding.cm) + distance] {
    for clock, cracks in @by_cm.get(cm) else continue {
      // Cracks in just the same place are taken in their order.
      first = cracks.get(cracks.partition_point(crack => taken.has(crack))) else continue
      if pairing.could_be_same_wall(clock, finding.clock) { free.push(first) }
    }
  }

  free.min_by(crack => (crack.report, crack.finding))
}

// ## For the claims

pub spec fn Origin.is_in(self, reports: [Report]) -> Bool {
  @report < reports.size and @finding < reports[@report].findings.size
}

pub spec fn has_one_per_report(origins: [Origin]) -> Bool {
  every i, first in origins {
    every j, second in origins {
      if first.report == second.report { i == j }
    }
  }
}

// Whether two findings, in joined reports, are of the same old crack, and neither has a twin.
pub spec fn are_surely_one(a: Origin, b: Origin, reports: [Report]) -> Bool {
  is_lone_old_crack(a, reports)
    and is_lone_old_crack(b, reports)
    and reports[a.report].survey.tunnel == reports[b.report].survey.tunnel
    and reports[a.report].compared_with == reports[b.report].compared_with
    and have_same_details(a.finding_in(reports), b.finding_in(reports))
}

spec fn have_same_details(a: Finding, b: Finding) -> Bool {
  a.id == b.id and a.cm == b.cm and a.clock == b.clock and a.previous_grade == b.previous_grade
}

spec fn is_lone(at: Int, report: Report) -> Bool {
  0 <= at < report.findings.size
    and report.findings[at].status is not :new
    and every i, other in report.findings {
      if have_same_details(other, report.findings[at]) { i == at }
    }
}

spec fn is_lone_old_crack(origin: Origin, reports: [Report]) -> Bool {
  origin.is_in(reports) and is_lone(origin.finding, reports[origin.report])
}

spec fn lone_identity(origin: Origin, reports: [Report]) -> Identity {
  :known(old_crack(origin.finding_in(reports), reports[origin.report]), 0)
}

spec fn are_distinct(identities: [Identity]) -> Bool {
  every i, first in identities {
    every j, second in identities {
      if first == second { i == j }
    }
  }
}

spec fn are_earlier_and_distinct(partners: [Origin?], at: Int) -> Bool {
  every i, first in partners {
    if first is some(crack) {
      crack.report < at and every j, second in partners {
        if first == second { i == j }
      }
    }
  }
}

spec fn Joinable.is_before(self, at: Int) -> Bool {
  every _, by_clock in @by_cm {
    every _, cracks in by_clock {
      every crack in cracks { crack.report < at }
    }
  }
}

// Decides which findings, in different reports, are of the same crack.
import time
import ./observations { Grade, Hour, Name }
import ./report { Finding, Report }

// A finding's position: which report it's in, and where in that one's findings.
pub data Origin { report: Size, finding: Size }

pub fn Origin.finding_in(self, reports: [Report]) -> read Finding {
  reports[@report].findings[@finding]
}

// Reports are joined if they're of the same tunnel, and were compared with the same survey.
data Group { tunnel: Name, compared_with: time.Date? }

data OldCrack { group: Group, id: Text?, cm: Int, clock: Hour?, previous_grade: Grade? }

// Findings are of one crack if they have the same identity. A report may list an old crack's
// details more than once, and `twin` counts the times before this one. A new crack is known by its
// first finding.
type Identity = known(crack: OldCrack, twin: Size) | new(Origin)

// Returns each crack's findings, in the order of the reports.
pub fn join(reports: [Report]) -> List<List<Origin>> {
  var cracks = Map<Identity, List<Origin>>()
  for at, report in reports {
    for i, identity in identify(report, at) {
      cracks.get_or_insert(identity, []).push(Origin { report: at, finding: i })
    }
  }

  cracks.values()
}

fn identify(report: Report, at: Size) -> List<Identity> {
  var identities = List<Identity>(), times_listed = Map<OldCrack, Size>()
  for i, finding in report.findings {
    if finding.status is :new {
      identities.push(:new(Origin { report: at, finding: i }))
    } else {
      crack = old_crack(finding, report)
      twin = times_listed.get(crack) else 0
      times_listed[crack] = twin + 1
      identities.push(:known(crack, twin))
    }
  }

  identities
}

fn group_of(report: Report) -> Group {
  Group { tunnel: report.survey.tunnel, compared_with: report.compared_with }
}

fn old_crack(finding: Finding, report: Report) -> OldCrack {
  Finding { id, cm, clock, previous_grade, .. } = finding
  OldCrack { group: group_of(report), id, cm, clock, previous_grade }
}

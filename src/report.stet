// Compares a survey with an earlier one, and says what has become of each crack.
import json { Json }
import time
import ./anchors
import ./baseline { Baseline, KnownCrack, turn_clock }
import ./observations { Entry, Grade, Hour, Observation, RunId }
import ./pairing { Sighting, SightingKey }
import ./routes { Route, fit_from }
import ./spans { Span }
import ./surveys { Survey }

pub table Status | priority: Int {
  worse          | 1
  new            | 2
  unseen         | 3  // It wasn't found, but may well be there.
  gone           | 4
  no_worse       | 5
}

// `id` and `previous_grade` are the archive's, and `seq` and `grade` are the crawler's.
pub data Finding {
  status: Status,
  cm: Int,
  clock: Hour?,
  id: Text? = none,
  previous_grade: Grade? = none,
  seq: Int? = none,
  grade: Grade? = none,
}

pub type Warning =
  | incomplete
  | disputed
  | poorly_aligned
  | end_unconfirmed
  | wrong_end
  | no_earlier_survey

pub data Report is Json {
  survey: RunId,
  observations: Int,
  compared_with: time.Date?,
  measured_from: Entry,
  warnings: List<Warning>,
  covered: List<Span>,
  findings: List<Finding>,
}

pub fn Report.count(self, status: Status) -> Int { @findings.count(each => each.status == status) }

// With no earlier survey, every crack is new, and distances are the cable's.
pub fn first(survey: Survey) -> Report {
  claim every finding in result.findings { finding.status is :new and is_consistent(finding) }
  claim has_each_sighting_once(result.findings, survey.observations)
  claim result.covered.is_empty()

  sightings = pairing.sightings_in(survey.observations, anchors.of([], [], []))
  Report {
    survey: survey.id,
    observations: survey.observations.size,
    compared_with: none,
    measured_from: survey.id.entry,
    warnings: warnings_about(survey, :no_earlier_survey),
    covered: [],
    findings: by_priority(sightings.map(sighting => new_finding(sighting))),
  }
}

pub fn compare(survey: Survey, earlier: Baseline) -> Report {
  // A crack is called gone only in a span that the report lists as covered.
  claim every finding in result.findings {
    if finding.status is :gone { spans.include(result.covered, finding.cm) }
  }

  // The crawler covered all of those spans, from each end that it may have gone in at.
  claim every entry: Entry, cm: Int {
    if may_have_entered(entry, result) and spans.include(result.covered, cm) {
      Route.from(entry, survey.observations, earlier).did_cover(cm, survey.observations, earlier)
    }
  }

  // A crack that the crawler saw is never called gone, however the landmarks were matched.
  claim every entry: Entry {
    every finding in result.findings {
      if finding.status is :gone and may_have_entered(entry, result) {
        routes.saw_nothing_like(finding.cm, finding.clock, entry, survey.observations, earlier)
      }
    }
  }

  // Nothing is covered, and so nothing is gone, if the run can't be trusted.
  claim if result.warnings.has(:disputed)
      or result.warnings.has(:poorly_aligned)
      or result.warnings.has(:wrong_end) {
    result.covered.is_empty() and every finding in result.findings { finding.status is not :gone }
  }

  // The warnings that those claims depend on are given just when they should be.
  claim result.warnings.has(:disputed) == survey.has_rival_observations()
  claim result.warnings.has(:wrong_end)
    == (not survey.has_rival_observations()
      and fit_from(survey.id.entry, survey.observations, earlier) is not :sure
      and fit_from(survey.id.entry.opposite(), survey.observations, earlier) is :sure)
  claim result.warnings.has(:poorly_aligned)
    == (not result.warnings.has(:wrong_end)
      and fit_from(survey.id.entry, survey.observations, earlier) is :poor)
  claim result.warnings.has(:end_unconfirmed)
    == (not result.warnings.has(:wrong_end)
      and not result.warnings.has(:disputed)
      and fit_from(survey.id.entry, survey.observations, earlier) is :either_end)
  claim result.survey == survey.id

  // Every crack, old or new, is in just one finding, and a finding has at most one of each. So no
  // crack is left out, made up or matched twice.
  claim has_each_sighting_once(result.findings, survey.observations)
  claim has_each_old_crack_once(result.findings, earlier)
  claim every finding in result.findings { is_consistent(finding) }

  // A crack is called worse just when its grade has risen, and those come first.
  claim every finding in result.findings { (finding.status is :worse) == has_risen(finding) }
  claim every i in 1..result.findings.size {
    if has_risen(result.findings[i]) { has_risen(result.findings[i - 1]) }
  }

  seen = survey.observations
  named = Route.from(survey.id.entry, seen, earlier)
  other = Route.from(survey.id.entry.opposite(), seen, earlier)
  trust = trust_in(survey, named, other, earlier)

  // If the crawler could have come from either end, a crack has to be gone on both routes.
  possible: List<Route> = if trust is :end_unconfirmed { [named, other] } else { [named] }
  covered: List<Span> = match trust {
    :full => named.covered(seen, earlier)
    :end_unconfirmed => spans.common(named.covered(seen, earlier), other.covered(seen, earlier))
    :wrong_end | :poorly_aligned | :disputed => []
  }

  followed = if trust is :wrong_end { other } else { named }
  findings = with_gone(findings_on(followed, earlier), covered, possible, earlier)

  // Only a long search finds the proof without this step.
  prove every finding in findings {
    if finding.status is :gone {
      routes.saw_nothing_like(finding.cm, finding.clock, survey.id.entry, seen, earlier)
        and if trust is :end_unconfirmed {
          routes.saw_nothing_like(finding.cm, finding.clock, other.entry, seen, earlier)
        }
    }
  }

  Report {
    survey: survey.id,
    observations: seen.size,
    compared_with: earlier.date,
    measured_from: :upstream,
    warnings: warnings_about(survey, trust.warning),
    covered,
    findings: by_priority(findings),
  }
}

// How far a run can be trusted to show that a crack has gone.
table Trust       | warning: Warning? {
  full            | none
  end_unconfirmed | :end_unconfirmed  // Only as far as it would from the other end too.
  wrong_end       | :wrong_end        // Not at all, and its cracks are matched from the other end.
  poorly_aligned  | :poorly_aligned   // Not at all.
  disputed        | none              // Not at all. The survey has a warning of its own.
}

// `named` is the route from the end that the crew named, and `other` is the one from the other.
fn trust_in(survey: Survey, named: Route, other: Route, earlier: Baseline) -> Trust {
  fit = named.fit(other, survey.observations, earlier)

  // A disputed run may be two runs in one, so its landmarks can't overrule the crew.
  if survey.is_disputed() {
    return if fit is :poor { :poorly_aligned } else { :disputed }
  }

  if fit is :sure { return :full }
  if other.fit(named, survey.observations, earlier) is :sure { return :wrong_end }
  if fit is :poor { :poorly_aligned } else { :end_unconfirmed }
}

// Changes an unseen crack to gone if it was covered, and nothing like it was seen on any route.
fn with_gone(
  findings: [Finding],
  covered: [Span],
  possible: [Route],
  earlier: Baseline,
) -> List<Finding> {
  proved require every finding in findings {
    is_consistent(finding) and finding.status is not :gone
  }

  claim every key: SightingKey {
    result.count(each => shows(each, key)) == findings.count(each => shows(each, key))
  }

  claim every crack: KnownCrack {
    result.count(each => is_about(each, crack)) == findings.count(each => is_about(each, crack))
  }

  claim every finding in result { is_consistent(finding) }
  claim every finding in result {
    if finding.status is :gone {
      spans.include(covered, finding.cm)
        and every route in possible { not route.may_have_seen(finding.cm, finding.clock, earlier) }
    }
  }

  findings.map(finding => {
    is_gone = finding.status is :unseen
      and spans.include(covered, finding.cm)
      and not possible.any(route => route.may_have_seen(finding.cm, finding.clock, earlier))
    if is_gone { Finding { ..finding, status: :gone } } else { finding }
  })
}

fn findings_on(route: Route, earlier: Baseline) -> List<Finding> {
  claim every finding in result { is_consistent(finding) and finding.status is not :gone }
  claim every key: SightingKey {
    result.count(each => shows(each, key))
      == route.sightings.count(each => pairing.has_key(each, key))
  }

  claim has_each_old_crack_once(result, earlier)

  known = earlier.cracks_from(route.entry)
  findings =
    findings_for(known, route.sightings).map(each => from_upstream(each, earlier, route.entry))
  prove every crack: KnownCrack {
    findings.count(each => is_about(each, crack))
      == known.count(each => earlier.is_turned(crack, each, route.entry))
  } by {
    prove findings[..known.size].count(each => is_about(each, crack))
      == known.count(each => earlier.is_turned(crack, each, route.entry))
  }

  findings
}

// The survey's own warnings, and then any about comparing it.
fn warnings_about(survey: Survey, comparison: Warning?) -> List<Warning> {
  var warnings = List<Warning>()
  if not survey.is_complete() { warnings.push(:incomplete) }
  if survey.is_disputed() { warnings.push(:disputed) }
  if comparison is some(warning) { warnings.push(warning) }
  warnings
}

// Everything here is measured from the crawler's entry. An old crack with no match is unseen.
fn findings_for(known: [KnownCrack], sightings: [Sighting]) -> List<Finding> {
  claim every finding in result { finding.status is not :gone }
  claim result.size >= known.size
  claim every i, crack in known { is_about(result[i], crack) }
  claim every finding in result { is_consistent(finding) }
  claim every i in known.size..result.size { result[i].id is none }
  claim every key: SightingKey {
    result.count(each => shows(each, key)) == sightings.count(each => pairing.has_key(each, key))
  }

  partners = pairing.pair(known, sightings)
  of_known = List.filled_by(known.size, i => match partners[i] {
    some(at) => matched_finding(known[i], sightings[at])
    none => known_finding(known[i], :unseen)
  })

  of_known + pairing.unmatched(sightings, partners).map(sighting => new_finding(sighting))
}

fn known_finding(crack: KnownCrack, status: Status) -> Finding {
  Finding { status, cm: crack.cm, clock: crack.clock, id: crack.id, previous_grade: crack.grade }
}

fn matched_finding(crack: KnownCrack, sighting: Sighting) -> Finding {
  grade = sighting.crack.grade
  status: Status = if grade > crack.grade { :worse } else { :no_worse }
  Finding { ..known_finding(crack, status), seq: sighting.seq, grade }
}

fn new_finding(sighting: Sighting) -> Finding {
  Sighting { seq, place, crack, .. } = sighting
  Finding { status: :new, cm: place.cm, clock: crack.clock, seq, grade: crack.grade }
}

fn from_upstream(finding: Finding, earlier: Baseline, entry: Entry) -> Finding {
  Finding {
    ..finding,
    cm: earlier.turn(finding.cm, entry),
    clock: finding.clock.map(clock => turn_clock(clock, entry)),
  }
}

// Within each status, the highest grades come first.
fn by_priority(findings: [Finding]) -> List<Finding> {
  claim is_permutation(result, findings)
  claim every key: SightingKey {
    result.count(each => shows(each, key)) == findings.count(each => shows(each, key))
  }

  claim every crack: KnownCrack {
    result.count(each => is_about(each, crack)) == findings.count(each => is_about(each, crack))
  }

  claim every i in 1..result.size {
    if result[i].status is :worse { result[i - 1].status is :worse }
  }

  findings
    .sorted_by(each => (-(each.grade else each.previous_grade else 0), each.cm))
    .sorted_by(each => each.status.priority)
}

spec fn may_have_entered(entry: Entry, report: Report) -> Bool {
  entry == report.survey.entry or report.warnings.has(:end_unconfirmed)
}

spec fn has_risen(finding: Finding) -> Bool {
  finding.grade is some(now) and finding.previous_grade is some(before) and now > before
}

spec fn is_about(finding: Finding, crack: KnownCrack) -> Bool {
  finding.id == crack.id
    and finding.cm == crack.cm
    and finding.previous_grade == crack.grade
    and finding.clock == crack.clock
}

spec fn shows(finding: Finding, key: SightingKey) -> Bool {
  finding.seq == key.seq and finding.grade == key.grade
}

spec fn has_each_sighting_once(findings: [Finding], seen: [Observation]) -> Bool {
  every key: SightingKey {
    findings.count(each => shows(each, key)) == seen.count(each => pairing.is_crack_with(each, key))
  }
}

spec fn has_each_old_crack_once(findings: [Finding], earlier: Baseline) -> Bool {
  every crack: KnownCrack {
    findings.count(each => is_about(each, crack)) == earlier.cracks.count(each => each == crack)
  }
}

// A finding has the archive's details, the crawler's or both, as its status says.
spec fn is_consistent(finding: Finding) -> Bool {
  Finding { status, id, previous_grade, seq, grade, .. } = finding
  (id is none) == (previous_grade is none)
    and (seq is none) == (grade is none)
    and (status is :new) == (id is none)
    and (status is :unseen | :gone) == (seq is none)
    and (status is :worse) == has_risen(finding)
}

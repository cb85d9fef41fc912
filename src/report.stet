// Compares a survey with an earlier one, and says what has become of each crack.
import json { Json }
import time
import ./alignment
import ./anchors { Anchor }
import ./baseline { Baseline, KnownCrack, turn_clock }
import ./coverage { Stretch }
import ./observations { Entry, Grade, Hour, Observation, RunId }
import ./pairing { Sighting }
import ./spans { Span }
import ./surveys { Survey }

pub table Status | priority: Int {
  worse          | 1
  new            | 2
  unseen         | 3  // It wasn't found, but may well be there.
  gone           | 4
  no_worse       | 5
}

// `id` and `previous_grade` are the archive's, and `seq` and `grade` are the crawler's.
pub data Finding {
  status: Status,
  cm: Int,
  clock: Hour?,
  id: Text? = none,
  previous_grade: Grade? = none,
  seq: Int? = none,
  grade: Grade? = none,
}

pub type Warning = incomplete | disputed | poorly_aligned | no_earlier_survey

pub data Report is Json {
  survey: RunId,
  observations: Int,
  compared_with: time.Date?,
  measured_from: Entry,
  warnings: List<Warning>,
  covered: List<Span>,
  findings: List<Finding>,
}

pub fn Report.count(self, status: Status) -> Int { @findings.count(each => each.status == status) }

// With no earlier survey, every crack is new, and distances are the cable's.
pub fn first(survey: Survey) -> Report {
  claim every finding in result.findings { finding.status is :new }

  sightings = sightings_in(survey.observations, anchors.of([], [], []))
  Report {
    survey: survey.id,
    observations: survey.observations.size,
    compared_with: none,
    measured_from: survey.id.entry,
    warnings: warnings_about(survey) + [:no_earlier_survey],
    covered: [],
    findings: by_priority(sightings.map(sighting => new_finding(sighting))),
  }
}

pub fn compare(survey: Survey, earlier: Baseline) -> Report {
  // A crack is never called gone in a stretch that the crawler didn't cover.
  claim every finding in result.findings {
    if finding.status is :gone {
      any stretch: Stretch {
        stretch.from <= from_entry(finding.cm, survey, earlier) <= stretch.to
          and coverage.was_covered(
            stretch,
            survey.observations,
            anchors_of(survey, earlier),
            earlier.length_cm,
          )
      }
    }
  }

  // Every old crack is accounted for.
  claim every crack in earlier.cracks {
    any finding in result.findings { is_about(finding, crack) }
  }

  // A crack is called worse just when its grade has risen, and those come first.
  claim every finding in result.findings { (finding.status is :worse) == has_risen(finding) }
  claim every i in 1..result.findings.size {
    if has_risen(result.findings[i]) { has_risen(result.findings[i - 1]) }
  }

  entry = survey.id.entry
  seen = survey.observations
  tied = anchors_of(survey, earlier)

  var warnings = warnings_about(survey)
  passed = coverage.count_passed(earlier.landmarks_from(entry), seen, earlier.length_cm)
  if not anchors.are_convincing(tied, seen, passed) { warnings.push(:poorly_aligned) }
  is_trusted = not warnings.has(:disputed) and not warnings.has(:poorly_aligned)
  covered: List<Span> = if is_trusted {
    coverage.covered(seen, tied, earlier.length_cm)
  } else {
    []
  }

  findings = findings_for(earlier.cracks_from(entry), sightings_in(seen, tied), covered)
  Report {
    survey: survey.id,
    observations: seen.size,
    compared_with: earlier.date,
    measured_from: :upstream,
    warnings,
    covered: covered
      .map(each => span_from_upstream(each, earlier, entry))
      .sorted_by(span => span.from_cm),
    findings: by_priority(findings.map(each => from_upstream(each, earlier, entry))),
  }
}

fn anchors_of(survey: Survey, earlier: Baseline) -> List<Anchor> {
  landmarks = earlier.landmarks_from(survey.id.entry)
  anchors.of(alignment.align(landmarks, survey.observations), landmarks, survey.observations)
}

fn warnings_about(survey: Survey) -> List<Warning> {
  var warnings = List<Warning>()
  if not survey.is_complete() { warnings.push(:incomplete) }
  if survey.is_disputed() { warnings.push(:disputed) }
  warnings
}

fn sightings_in(seen: [Observation], tied: [Anchor]) -> List<Sighting> {
  var sightings = List<Sighting>()
  for at, observation in seen {
    if observation.sight is :crack(crack) {
      place = anchors.place(tied, at, observation.cm)
      sightings.push(Sighting { seq: observation.seq, place, crack })
    }
  }

  sightings
}

// Everything here is measured from the crawler's entry.
fn findings_for(known: [KnownCrack], sightings: [Sighting], covered: [Span]) -> List<Finding> {
  claim every finding in result {
    if finding.status is :gone { spans.include(covered, finding.cm) }
  }

  claim result.size >= known.size
  claim every i, crack in known { is_about(result[i], crack) }
  claim every finding in result { (finding.status is :worse) == has_risen(finding) }

  partners = pairing.pair(known, sightings)
  of_known = List.filled_by(known.size, i => {
    crack = known[i]
    if partners[i] is some(at) { return matched_finding(crack, sightings[at]) }
    is_gone = spans.include(covered, crack.cm) and not pairing.has_lookalike(crack, sightings)
    known_finding(crack, if is_gone { :gone } else { :unseen })
  })

  of_known + pairing.unmatched(sightings, partners).map(sighting => new_finding(sighting))
}

fn known_finding(crack: KnownCrack, status: Status) -> Finding {
  Finding { status, cm: crack.cm, clock: crack.clock, id: crack.id, previous_grade: crack.grade }
}

fn matched_finding(crack: KnownCrack, sighting: Sighting) -> Finding {
  grade = sighting.crack.grade
  status: Status = if grade > crack.grade { :worse } else { :no_worse }
  Finding { ..known_finding(crack, status), seq: sighting.seq, grade }
}

fn new_finding(sighting: Sighting) -> Finding {
  Sighting { seq, place, crack } = sighting
  Finding { status: :new, cm: place.cm, clock: crack.clock, seq, grade: crack.grade }
}

fn from_upstream(finding: Finding, earlier: Baseline, entry: Entry) -> Finding {
  Finding {
    ..finding,
    cm: earlier.turn(finding.cm, entry),
    clock: finding.clock.map(clock => turn_clock(clock, entry)),
  }
}

fn span_from_upstream(span: Span, earlier: Baseline, entry: Entry) -> Span {
  (a, b) = (earlier.turn(span.from_cm, entry), earlier.turn(span.to_cm, entry))
  Span { from_cm: min(a, b), to_cm: max(a, b) }
}

// Within each status, the highest grades come first.
fn by_priority(findings: [Finding]) -> List<Finding> {
  claim is_permutation(result, findings)
  claim every i in 1..result.size {
    if result[i].status is :worse { result[i - 1].status is :worse }
  }

  findings
    .sorted_by(each => (-(each.grade else each.previous_grade else 0), each.cm))
    .sorted_by(each => each.status.priority)
}

spec fn from_entry(cm: Int, survey: Survey, earlier: Baseline) -> Int {
  if survey.id.entry is :upstream { cm } else { earlier.length_cm - cm }
}

spec fn has_risen(finding: Finding) -> Bool {
  finding.grade is some(now) and finding.previous_grade is some(before) and now > before
}

spec fn is_about(finding: Finding, crack: KnownCrack) -> Bool {
  finding.id == crack.id and finding.cm == crack.cm and finding.previous_grade == crack.grade
}

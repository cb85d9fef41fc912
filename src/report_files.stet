// A report as it's saved, with what tells which version of its survey it's of.
import codec
import cores
import format { Flat }
import json { Json }
import sha256
import ./report { Report }
import ./surveys { Survey }

// Older reports have no `survey_sha256`.
pub data ReportFile { report: Flat<Report>, survey_sha256: Text? }
pub ReportFile is Json { is_saved = true }

pub fn ReportFile.of(take report: Report, survey: Survey) -> ReportFile {
  ReportFile { report: Flat(report), survey_sha256: fingerprint(survey) }
}

pub fn ReportFile.source(self) -> Source {
  Source { observations: @report.value.observations, survey_sha256: @survey_sha256 }
}

// The parts of a report's file that say which version of a survey it's of, which can be read from
// it without the rest. The size isn't enough, since a survey can be deleted and rebuilt, but older
// reports have nothing else.
pub data Source is Json { observations: Int, survey_sha256: Text? }

pub fn Source.is_of(self, survey: Survey) -> Bool {
  if @observations != survey.observations.size { return false }
  reported = @survey_sha256 else return true
  current = cores.compute(() => fingerprint(survey)) else fail NoAnswer {}
  reported == current
}

fn fingerprint(survey: Survey) -> Text { codec.hex(sha256.sha256(json.encode(survey))) }

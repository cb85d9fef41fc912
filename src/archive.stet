// The archive of earlier surveys, which can take minutes to answer.
import client
import cores
import error
import json
import web
import ./baseline { Baseline }
import ./observations { RunId }

// This has room for millions of landmarks. With no limit, one bad answer could use up the memory
// that the alerts need.
const max_answer_bytes = 128 << 20

pub type Archive { api: web.Client }

pub fn Archive.at(url: Url, timeout: Duration) -> Archive {
  Archive { api: web.Client { site: web.site(url), timeout } }
}

// Returns the last survey of the run's tunnel from before its day, or none if there wasn't one.
pub fn Archive.survey_before(self, id: RunId) -> Baseline? {
  // Comparing with another tunnel, or with a later survey, would give nonsense.
  claim if succeeds and result is some(found) { found.tunnel == id.tunnel and found.date < id.date }

  // The default provider logs each failure straight to standard error, and so can stop every job.
  with Http = client.Sender {} { @fetch(id) }
}

fn Archive.fetch(self, id: RunId) -> Baseline? {
  request = web.Request { max_body: max_answer_bytes }
  response = @api.request("/tunnels/{id.tunnel}/previous?before={id.date}", request) catch e {
    if e.code == "404" { return none }
    fail e
  }

  body = response.body
  earlier = cores.compute(() => json.decode<Baseline>(body)) else fail NoAnswer {}
  if earlier.tunnel != id.tunnel or earlier.date >= id.date {
    fail error.other("the archive sent a survey of {earlier.tunnel} from {earlier.date}")
  }

  earlier
}

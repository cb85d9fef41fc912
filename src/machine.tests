// A simulated machine that runs the real main, with a fake archive, and ways to see what it saved.
// A file whose tests use it needs `with scenarios` and `with Peers = FakeArchive {}`.
import json
import ./main
import ./observations { Entry }
import ./report { Report }
import ./surveys { Survey }
import server/scenarios {
  CommandResult, FakeResponse, PeerRequest, Peers, main_host, peer_address, read_file, run_command,
  write_file,
}

// The archive knows three tunnels. Most tests use fleet, which is 20 m long and has two cracks.
pub data FakeArchive {}

const fleet = `{"tunnel":"fleet","date":"2025-06-01","length_cm":2000,"joints":[500,1500],`
  + `"side_pipes":[{"cm":1000,"clock":3}],`
  + `"cracks":[{"id":"c1","cm":200,"grade":1},{"id":"c2","cm":1700,"grade":2}]}`

const effra = `{"tunnel":"effra","date":"2025-06-01","length_cm":3000,`
  + `"joints":[500,1000,1500,2000,2500],"side_pipes":[{"cm":700,"clock":2},{"cm":1720,"clock":3}],`
  + `"cracks":[{"id":"B","cm":1250,"grade":1,"clock":12}]}`

const neckinger = `{"tunnel":"neckinger","date":"2025-06-01","length_cm":6000,`
  + `"joints":[500,1000,1500,2000,2500,3000,3500,4000,4500,5000,5500],`
  + `"side_pipes":[{"cm":1200,"clock":2},{"cm":1720,"clock":3}],`
  + `"cracks":[{"id":"A","cm":800,"grade":2,"clock":3},{"id":"B","cm":4300,"grade":2,"clock":9}]}`

pub FakeArchive is Peers {
  fn respond(self, request: PeerRequest) -> FakeResponse {
    match request.route {
      ["GET", "tunnels", "fleet", "previous"] => FakeResponse { body: fleet }
      ["GET", "tunnels", "effra", "previous"] => FakeResponse { body: effra }
      ["GET", "tunnels", "neckinger", "previous"] => FakeResponse { body: neckinger }
      else => FakeResponse { status: 404 }
    }
  }
}

pub fn with_machine(scene: fn()) {
  _ = peer_address("archive")
  scenarios.run(main.main, autostart: false, files: [("in/film.mp4", "not an upload")], scene)
}

// ## Commands

pub fn worker() -> Text { "--inbox in --out out --archive {peer_address("archive")}" }

// Runs a worker with --once, and checks that it left nothing undone.
pub fn work_once() { expect run_command("{worker()} --once").exit_code == 0 }

// Also checks that nothing on the disk is changed.
pub fn run_worklist(options: Str = "") -> CommandResult {
  before = main_host().edit_disk(disk => disk.changes_tried)
  result = run_command("--worklist --out out {options}")
  expect main_host().edit_disk(disk => disk.changes_tried) == before
  result
}

pub const header = "status,tunnel,id,cm,measured_from,clock,previous_grade,grade,seen_in,warnings\n"

// What a worklist of these rows gives, if no run is waiting.
pub fn listing(rows: Str) -> CommandResult { CommandResult { stdout: "{header}{rows}\n" } }

// The runs that a worklist's standard error names.
pub fn waiting_in(result: CommandResult) -> List<Text> {
  result.stderr.lines()
    .map(text => copy text.trim_prefix("WAITING ").cut(':').0.trim_chars("\""))
    .sorted()
}

// ## Files

pub fn label(run: Str, tunnel: Str = "fleet", entry: Entry = :upstream) -> Text {
  "{tunnel}.2027-01-07.{run}.{entry.name}"
}

pub fn file_on(shelf: Str, name: Str) -> Text { "out/{shelf}/{name}.json" }

pub fn survey_file(run: Str, tunnel: Str = "fleet", entry: Entry = :upstream) -> Text {
  file_on("surveys", label(run, tunnel, entry))
}

pub fn report_file(run: Str, tunnel: Str = "fleet", entry: Entry = :upstream) -> Text {
  file_on("reports", label(run, tunnel, entry))
}

pub fn names_in(shelf: Str) -> List<Text> {
  main_host()
    .edit_disk(disk => disk.files.keys())
    .filter_map(path => path.strip_prefix("out/{shelf}/")?.strip_suffix(".json").map(it => copy it))
    .sorted()
}

pub fn has_survey(run: Str) -> Bool { read_file(survey_file(run)) is not none }

// The numbers of the observations that have been saved for a run.
pub fn saved(run: Str) -> List<Int> {
  text = read_file(survey_file(run)) else return []
  json.decode<Survey>(text).observations.map(each => Int(each.seq))
}

// The findings and the warnings in a run's report.
pub fn verdict(run: Str) -> Text {
  text = read_file(report_file(run)) else return "no report"
  result = json.decode<Report>(text)
  (
    result.findings.map(each => "{each.id else "-"} {each.status.name}")
      + result.warnings.map(each => "{each.name}")
  ).join(", ")
}

pub fn change_file(path: Str, change: fn(Str) -> Text) {
  write_file(path, change(read_file(path) else panic("there's no such file")))
}

// Its survey_sha256 is that of no survey.
pub fn save_report(report: Report) {
  write_file(
    file_on("reports", report.survey.label()),
    json.encode(report).trim_suffix("}") + `,"survey_sha256":"` + "0".repeat(64) + "\"}\n",
  )
}

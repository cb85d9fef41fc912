// When reports are made and what they hold, by the real main on a simulated machine.
import codec
import sha256
import server/scenarios {
  Peers, becomes_true, checkpoint, read_file, remove_file, run_command, set_peer, start_command,
  wait, write_file,
}
import ./machine {
  FakeArchive, file_on, names_in, report_file, saved, survey_file, verdict, with_machine, work_once,
  worker,
}
import ./observations
import ./report { Report }
import ./uploads { line, whole_run }

with scenarios
with Peers = FakeArchive {}

test "a complete run is reported without delay" {
  with_machine(() => {
    process = start_command(worker())
    write_file("in/a.jsonl", whole_run("a").join(""))
    expect becomes_true(2s, () => verdict("a") == "c1 worse, c2 gone")
    wait(1m)
    expect process.stderr().count("1 worse, 0 new, 0 unseen, 1 gone, 0 no_worse") == 1
  })
}

test "a report's file has all that an engineer needs" {
  with_machine(() => {
    write_file("in/a.jsonl", whole_run("a").join(""))
    work_once()
    survey = read_file(survey_file("a")) else ""
    expect json.equals(
      read_file(report_file("a")) else "",
      `{"survey":{"tunnel":"fleet","date":"2027-01-07","run":"a","entry":"upstream"},`
        + `"observations":5,"compared_with":"2025-06-01","measured_from":"upstream",`
        + `"warnings":[],"covered":[{"from_cm":0,"to_cm":2000}],"findings":[`
        + `{"status":"worse","cm":200,"id":"c1","previous_grade":1,"seq":1,"grade":4},`
        + `{"status":"gone","cm":1700,"id":"c2","previous_grade":2}],"survey_sha256":"`
        + codec.hex(sha256.sha256(survey.trim_end()))
        + `"}`,
    )
  })
}

test "a run that goes quiet is reported as it stands, and again when the rest arrives" {
  with_machine(() => {
    _ = start_command("{worker()} --patience 1m")
    write_file("in/a.jsonl", whole_run("a")[..2].join(""))
    wait(50s)
    write_file("in/a.jsonl", whole_run("a")[..3].join(""))
    wait(50s)
    expect verdict("a") == "no report"
    expect becomes_true(
      15s,
      () => verdict("a") == "c1 worse, c2 unseen, incomplete, end_unconfirmed",
    )

    write_file("in/rest.jsonl", whole_run("a")[3..].join(""))
    expect becomes_true(2s, () => verdict("a") == "c1 worse, c2 gone")
  })
}

test "the files of a run keep the end that its crew named, even if that's the wrong one" {
  with_machine(() => {
    write_file("in/a.jsonl", whole_run("a", entry: :downstream).join(""))
    result = run_command("{worker()} --once")
    expect result.stderr.contains("1 worse, 0 new, 1 unseen, 0 gone, 0 no_worse, wrong_end\n")

    named = "fleet.2027-01-07.a.downstream"
    expect names_in("alerts") == ["{named}.seq1.cm205.grade4"]
    expect names_in("surveys") == [named] and names_in("reports") == [named]
    expect json.decode<Report>(read_file(file_on("reports", named)) else "").survey.label() == named
  })
}

test "a tunnel that the archive doesn't know gets a first report" {
  with_machine(() => {
    write_file("in/a.jsonl", whole_run("a", "tyburn").join(""))
    result = run_command("{worker()} --once")
    expect result.exit_code == 0 and result.stderr.contains("1 new, 0 unseen, 0 gone")
    expect result.stderr.contains("no_earlier_survey")
  })
}

test "what the archive failed for is reported next time, and only then" {
  with_machine(() => {
    write_file("in/a.jsonl", whole_run("a").join(""))
    set_peer("archive", each(:down, :stall, :status(500)))
    expect run_command("{worker()} --once --archive-timeout 10s").exit_code == 1
    expect verdict("a") == "no report" and names_in("alerts").size == 1

    remove_file("in/a.jsonl")
    set_peer("archive", :ok)
    since = checkpoint()
    for _ in 0..2 { work_once() }
    expect verdict("a") == "c1 worse, c2 gone" and since.outgoing_calls("GET").size == 1
  })
}

test "a report that's deleted or damaged is made again from its survey" {
  with_machine(() => {
    write_file("in/a.jsonl", whole_run("a").join(""))
    work_once()
    remove_file("in/a.jsonl")

    if each(true, false) {
      remove_file(report_file("a"))
    } else {
      write_file(report_file("a"), "damaged")
    }

    work_once()
    expect verdict("a") == "c1 worse, c2 gone"
  })
}

test "a report that has no survey_sha256 is kept until its survey grows" {
  with_machine(() => {
    write_file("in/a.jsonl", whole_run("a")[..3].join(""))
    write_file(report_file("a"), `{"observations":3}`)
    work_once()
    expect read_file(report_file("a")) == `{"observations":3}`

    write_file("in/a.jsonl", whole_run("a").join(""))
    work_once()
    expect verdict("a") == "c1 worse, c2 gone"
  })
}

test "a survey that's rebuilt from a corrected upload gets a new report" {
  with_machine(() => {
    write_file("in/a.jsonl", whole_run("a").join("").replace(`"grade":4`, `"grade":1`))
    work_once()
    expect verdict("a") == "c2 gone, c1 no_worse"

    write_file("in/a.jsonl", whole_run("a").join(""))
    remove_file(survey_file("a"))
    work_once()
    expect verdict("a") == "c1 worse, c2 gone"
  })
}

// A crack's reading is 200 cm for each step of `place`.
data Correction { place: observations.Grade, grade: observations.Grade, deletes_survey: Bool }

test "whatever came before, a report is the one that its survey would get afresh" (
  corrections: [Correction; 3],
) {
  with_machine(() => {
    for Correction { place, grade, deletes_survey } in corrections {
      if deletes_survey and not saved("a").is_empty() { remove_file(survey_file("a")) }

      crack = line("a", 1, 200 * place, `"crack","grade":` + "{grade}")
      write_file("in/a.jsonl", crack + whole_run("a")[1..].join(""))
      work_once()
    }

    kept = read_file(report_file("a"))
    remove_file(report_file("a"))
    work_once()
    expect read_file(report_file("a")) == kept
  })
}

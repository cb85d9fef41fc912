// Which runs the worklist is waiting for, by the real main on a simulated machine.
import json
import tasks
import server/scenarios {
  CommandResult, Peers, becomes_true, main_host, read_file, remove_file, run_command, start_command,
  wait, write_file,
}
import ./machine {
  FakeArchive, change_file, file_on, header, label, listing, report_file, run_worklist, save_report,
  saved, survey_file, verdict, waiting_in, with_machine, work_once, worker,
}
import ./observations
import ./report { Report }
import ./samples { gone, matched, report_of }
import ./surveys { Survey }
import ./uploads { line, whole_run }

with scenarios
with Peers = FakeArchive {}

fn save_survey_of_one_joint(name: Str) {
  var survey = Survey.new(observations.RunId.from_label(name) else panic("that isn't a label"))
  survey.add([samples.joint(1, 500)])
  write_file(file_on("surveys", name), json.encode(survey))
}

// The worklist of a whole run a, in which the mended crack has this status.
fn whole_run_listing(status: Str) -> CommandResult {
  listing("""
    worse,fleet,c1,200,upstream,,1,4,2027-01-07.a.upstream#1,
    {status},fleet,c2,1700,upstream,,2,,,
    """)
}

// In this run, c2 is still there.
fn second_opinion() -> Text {
  lines = whole_run("b")
  lines[..4].join("") + line("b", 5, 1790, `"crack","grade":2`) + line("b", 6, 2090, `"manhole"`)
}

// ## Files that are missing, damaged or out of date

test "a tunnel with a run that has no report, a damaged one or an old one has nothing gone" {
  with_machine(() => {
    for tunnel in ["t", "u", "v"] {
      findings = [matched("A", 240, 3, (2, 3), 1), gone("B", 1250, 12, 1)]
      save_report(report_of("{tunnel}.2027-01-07.a.upstream", findings))
    }

    save_survey_of_one_joint("t.2027-01-07.b.downstream")
    write_file(report_file("b", "u", :downstream), `{"survey":`)
    var waiting: List<Text> = ["t.2027-01-07.b.downstream", "u.2027-01-07.b.downstream"]

    has_v_changed = each(false, true)
    if has_v_changed {
      save_survey_of_one_joint("v.2027-01-07.a.upstream")
      waiting.push("v.2027-01-07.a.upstream")
    }

    result = run_worklist()
    expect result.exit_code == 1 and waiting_in(result) == waiting
    expect result.stdout
      == listing("""
        worse,t,A,240,upstream,3,2,3,2027-01-07.a.upstream#1,
        worse,u,A,240,upstream,3,2,3,2027-01-07.a.upstream#1,
        worse,v,A,240,upstream,3,2,3,2027-01-07.a.upstream#1,
        unseen,t,B,1250,upstream,12,1,,,
        unseen,u,B,1250,upstream,12,1,,,
        {if has_v_changed { "unseen" } else { "gone" }},v,B,1250,upstream,12,1,,,
        """).stdout

    expect run_worklist("--since 2027-01-08") == CommandResult { stdout: header }
  })
}

test "a run isn't waiting if its report is of its survey, or the survey has been deleted" {
  with_machine(() => {
    write_file("in/a.jsonl", whole_run("a").join(""))
    work_once()
    if each(true, false) { remove_file(survey_file("a")) }
    if each(true, false) {
      change_file(report_file("a"), text => text.replace("survey_sha256", "other"))
    }

    expect run_worklist() == whole_run_listing("gone")
  })
}

test "a run whose report has no survey_sha256 is waiting if its survey has another size" {
  with_machine(() => {
    for (tunnel, size) in [("t", 1), ("u", 2)] {
      older = Report {
        ..report_of(label("a", tunnel), [gone("B", 1250, 12, 1)]),
        observations: size,
      }

      write_file(report_file("a", tunnel), json.encode(older))
      save_survey_of_one_joint(label("a", tunnel))
    }

    result = run_worklist()
    expect result.exit_code == 1 and waiting_in(result) == [label("a", "u")]
    expect result.stdout
      == "{header}unseen,u,B,1250,upstream,12,1,,,\ngone,t,B,1250,upstream,12,1,,,\n"
  })
}

test "a report is still listed if its survey is damaged, unreadable or another version" {
  with_machine(() => {
    write_file("in/a.jsonl", whole_run("a").join(""))
    work_once()
    path = survey_file("a")
    match each(1..=4) {
      1 => write_file(path, "damaged")
      2 => main_host().edit_disk(disk => disk.denied.push(path))
      3 => change_file(path, text => text.replace(`"run":"a"`, `"run":"b"`))
      else => change_file(path, text => text.replace(`"grade":4`, `"grade":5`))
    }

    result = run_worklist()
    expect result.exit_code == 1 and waiting_in(result) == [label("a")]
    expect result.stdout == whole_run_listing("unseen").stdout
  })
}

test "a report that's copied to another run's name isn't taken for that run's" {
  with_machine(() => {
    write_file("in/a.jsonl", whole_run("a").join(""))
    work_once()
    text = read_file(report_file("a")) else ""
    write_file(report_file("b"), text)

    result = run_worklist()
    expect result.exit_code == 1 and waiting_in(result) == [label("b")]
    expect result.stdout == whole_run_listing("unseen").stdout
  })
}

// ## The worklist and the worker together

test "while the worker runs, the worklist holds a gone back until the next run is reported" {
  with_machine(() => {
    _ = start_command(worker())
    write_file("in/a.jsonl", whole_run("a").join(""))
    expect becomes_true(2s, () => verdict("a") == "c1 worse, c2 gone")
    expect run_worklist() == whole_run_listing("gone")

    write_file("in/b.jsonl", whole_run("b")[..2].join(""))
    expect becomes_true(2s, () => saved("b").size == 2)
    result = run_worklist()
    expect result.exit_code == 1 and waiting_in(result) == [label("b")]
    expect result.stdout == whole_run_listing("unseen").stdout

    write_file("in/b.jsonl", second_opinion())
    expect becomes_true(2s, () => verdict("b") == "c1 worse, c2 no_worse")
    expect run_worklist() == listing("""
      worse,fleet,c1,200,upstream,,1,4,2027-01-07.a.upstream#1 2027-01-07.b.upstream#1,
      no_worse,fleet,c2,1700,upstream,,2,2,2027-01-07.b.upstream#5,
      """)
  })
}

// Run b's survey is saved before run a's, so there's never a time when c2 should be gone.
test "whatever fails, worklists that are made as the worker saves don't call a seen crack gone" {
  set_time_limit(120s)
  with_machine(() => {
    write_file("out/notes.txt", "")
    write_file("in/b.jsonl", second_opinion())
    simulate(() => {
      _ = start_command("{worker()} --archive-timeout 10s")
      _ = tasks.map_index(3, reader => {
        if reader == 0 and becomes_true(1s, () => saved("b").size == 6) {
          write_file("in/a.jsonl", whole_run("a").join(""))
        }

        for _ in 0..4 {
          expect not run_command("--worklist --out out").stdout.contains("gone")
          wait(100ms)
        }
      })
    })
  })
}

test "whatever fails, a worklist that exits with 0 is whole, and no other has a wrong gone" {
  with_machine(() => {
    write_file("in/b.jsonl", second_opinion())
    write_file("in/a.jsonl", whole_run("a").join(""))
    work_once()
    whole = run_worklist()
    expect whole.exit_code == 0 and whole.stdout.contains("no_worse,fleet,c2")

    result = simulate(() => run_command("--worklist --out out"))
    expect if result.exit_code == 0 { result == whole } else { not result.stdout.contains("gone") }
    expect result.exit_code != 1 or not waiting_in(result).is_empty()
  })
}

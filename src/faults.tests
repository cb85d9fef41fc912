// The real worker on a simulated machine, through kills, power cuts, disk errors and a failing
// archive.
import server/scenarios {
  Peers, becomes_true, main_host, remove_file, run_command, start_command, wait, write_file,
}
import ./machine { FakeArchive, names_in, saved, verdict, with_machine, work_once, worker }
import ./uploads { bad_clock, whole_run }

with scenarios
with Peers = FakeArchive {}

test "whatever fails, the next run finishes the work" {
  with_machine(() => {
    write_file("in/a-1.jsonl", whole_run("a")[..3].join(""))
    write_file("in/a-2.jsonl", whole_run("a")[2..].join(""))
    first = simulate(() => run_command("{worker()} --once --archive-timeout 10s"))
    if first.exit_code != 0 { work_once() }

    expect verdict("a") == "c1 worse, c2 gone"
    expect saved("a") == [1, 2, 3, 4, 5] and names_in("alerts").size == 1
  })
}

test "whatever fails, a survey keeps what came from uploads that have since been deleted" {
  with_machine(() => {
    write_file("in/a-1.jsonl", whole_run("a")[..3].join(""))
    work_once()
    remove_file("in/a-1.jsonl")

    write_file("in/a-2.jsonl", whole_run("a")[3..].join(""))
    second = simulate(() => run_command("{worker()} --once --archive-timeout 10s"))
    if second.exit_code != 0 { work_once() }
    expect saved("a") == [1, 2, 3, 4, 5] and verdict("a") == "c1 worse, c2 gone"
  })
}

// README.md tells crews that they may do this.
fn delete_upload_if_reported(run: Str) {
  if verdict(run) != "no report" { remove_file("in/{run}.jsonl") }
}

test "an alert that's late isn't lost when its upload is deleted after the report" {
  with_machine(() => {
    _ = start_command(worker())
    wait(1s)
    main_host().edit_disk(disk => disk.denied.push("out/alerts"))
    write_file("in/a.jsonl", whole_run("a").join(""))
    wait(1m)
    expect names_in("alerts").is_empty()

    delete_upload_if_reported("a")
    main_host().edit_disk(disk => disk.denied.clear())
    wait(1m)
    expect names_in("alerts").size == 1 and verdict("a") == "c1 worse, c2 gone"
  })
}

test "whatever fails, a severe crack that has reached a survey has had its alert" {
  with_machine(() => {
    write_file("in/a.jsonl", whole_run("a").join(""))
    _ = simulate(() => run_command("{worker()} --once --archive-timeout 10s"))
    expect saved("a").is_empty() or names_in("alerts").size == 1
  })
}

// A whole run, and a severe crack that can't be read.
fn run_with_bad_line() -> Text {
  whole_run("a").join("").replace(`"grade":4`, `"grade":3`) + bad_clock
}

test "a report waits for the alert for its upload's unreadable crack" {
  with_machine(() => {
    _ = start_command(worker())
    wait(1s)
    main_host().edit_disk(disk => disk.denied.push("out/alerts"))
    write_file("in/a.jsonl", run_with_bad_line())
    wait(1m)
    delete_upload_if_reported("a")
    main_host().edit_disk(disk => disk.denied.clear())
    wait(1m)
    expect names_in("alerts").size == 1 and verdict("a") == "c1 worse, c2 gone"
  })
}

test "whatever fails, an unreadable crack's alert comes before the survey, and an exit code of 0" {
  with_machine(() => {
    write_file("in/a.jsonl", run_with_bad_line())
    result = simulate(() => run_command("{worker()} --once --archive-timeout 10s"))
    expect (saved("a").is_empty() and result.exit_code != 0) or names_in("alerts").size == 1
  })
}

test "a worker that keeps running recovers from failures by itself" {
  with_machine(() => {
    command = "{worker()} --archive-timeout 2s"
    process = start_command(command)
    wait(100ms)
    write_file("in/a.jsonl", whole_run("a").join(""))
    simulate(() => wait(500ms))
    if process.exit_code() is not none { _ = start_command(command) }  // It was killed.

    expect becomes_true(
      1m,
      () => verdict("a") == "c1 worse, c2 gone" and names_in("alerts").size == 1,
    )
  })
}

// How the real main starts and runs its jobs side by side, on a simulated machine. The scenes about
// each job are beside its module.
import server/scenarios {
  CommandResult, Peers, becomes_true, checkpoint, run_command, set_peer, start_command, wait,
  write_file,
}
import ./machine { FakeArchive, names_in, saved, verdict, with_machine, worker }
import ./uploads { line, severe, whole_run }

with scenarios
with Peers = FakeArchive {}

// ## Starting

test "a worker refuses a missing inbox, a bad address, and a folder that another is using" {
  with_machine(() => {
    expect run_command(worker().replace("--inbox in", "--inbox nowhere")).exit_code == 2
    expect run_command("--inbox in --out out --archive nowhere").exit_code == 2
    _ = start_command(worker())
    wait(1s)
    expect run_command(worker())
      == CommandResult { exit_code: 2, stderr: "sewer-intake: another worker is using --out\n" }
  })
}

test "a worker needs an inbox and an archive" {
  with_machine(() => {
    (args, missing) = each(("--archive http://a", "--inbox"), ("--inbox in", "--archive"))
    expect run_command("--out out {args}")
      == CommandResult { exit_code: 2, stderr: "sewer-intake: {missing} is needed (see --help)\n" }
  })
}

// ## Several things at once

test "alerts and assembly carry on while every call to the archive is stuck" {
  with_machine(() => {
    set_peer("archive", :stall)
    since = checkpoint()
    _ = start_command("{worker()} --archive-timeout 1m")
    runs = ["a", "b", "c", "d", "e", "f"]
    for run in runs { write_file("in/{run}.jsonl", whole_run(run).join("")) }
    wait(10s)
    expect since.outgoing_calls("GET").size == 4 and names_in("alerts").size == 6

    write_file("in/late.jsonl", line("late", 9, 90, severe))
    expect becomes_true(500ms, () => names_in("alerts").size == 7 and saved("late") == [9])

    set_peer("archive", :ok)
    expect becomes_true(2m, () => runs.all(run => verdict(run) == "c1 worse, c2 gone"))
  })
}

test "with --once, an alert doesn't wait for the archive" {
  with_machine(() => {
    set_peer("archive", :stall)
    write_file("in/a.jsonl", whole_run("a").join(""))
    process = start_command("{worker()} --once")
    expect becomes_true(500ms, () => names_in("alerts").size == 1)
    expect process.exit_code() is none and verdict("a") == "no report"
  })
}

test "what arrives during a slow fetch ends up in the report" {
  with_machine(() => {
    set_peer("archive", :slow(10s))
    _ = start_command("{worker()} --patience 0s")
    write_file("in/a.jsonl", whole_run("a")[..3].join(""))
    wait(5s)
    write_file("in/a.jsonl", whole_run("a").join(""))
    wait(1m)
    expect verdict("a") == "c1 worse, c2 gone"
  })
}

test "crews that upload at once, with interruptions, each get their report" {
  with_machine(() => {
    process = start_command(worker())
    runs = ["a", "b", "c"]
    _ = simulate(only: [], () => tasks.map(runs, run => {
      lines = whole_run(run)
      write_file("in/{run}-1.jsonl", lines[3..].join(""))
      wait(150ms)
      write_file("in/{run}-2.jsonl", lines[0] + lines[1][..30])
      wait(150ms)
      write_file("in/{run}-2.jsonl", lines[..4].join(""))
    }))

    expect becomes_true(5s, () => runs.all(run => verdict(run) == "c1 worse, c2 gone"))
    expect runs.all(run => saved(run) == [1, 2, 3, 4, 5])

    wait(10s)  // A file appears just before it's logged, and each upload gets a second look.
    expect process.stderr().count("SEVERE") == 3 and process.stderr().count("REPORT") == 3
  })
}

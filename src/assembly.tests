// How uploads become surveys, by the real main on a simulated machine.
import server/scenarios {
  Peers, becomes_true, read_file, remove_file, run_command, start_command, wait, write_file,
}
import ./machine {
  FakeArchive, label, names_in, saved, survey_file, with_machine, work_once, worker,
}
import ./uploads { joints, line, severe }

with scenarios
with Peers = FakeArchive {}

test "a run is put together from pieces, which can be deleted once they've been read" {
  with_machine(() => {
    write_file("in/late.jsonl", joints("a", [4, 3]) + joints("b", [1]))
    work_once()
    remove_file("in/late.jsonl")

    write_file("in/early.jsonl", joints("a", [1, 2, 3]))
    work_once()
    expect saved("a") == [1, 2, 3, 4] and saved("b") == [1]
  })
}

test "a line that was cut off is logged once, and the rest of its upload is kept" {
  with_machine(() => {
    process = start_command(worker())
    wait(1s)
    write_file("in/a.jsonl", joints("a", [1, 2]) + joints("a", [3])[..40])
    wait(1m)
    expect saved("a") == [1, 2]
    expect process.stderr().count(`"a.jsonl": can't read 1 of its lines, such as line 3`) == 1
  })
}

test "a line that breaks off, and is sent again onto the same file, is alerted and kept" {
  with_machine(() => {
    process = start_command(worker())
    crack = line("a", 2, 90, severe)
    broken = joints("a", [1]) + crack[..each(1, 40, crack.size - 2)]
    write_file("in/a.jsonl", broken)
    wait(1s)
    expect names_in("alerts").is_empty() and saved("a") == [1]

    write_file("in/a.jsonl", broken + crack + joints("a", [3]))
    expect becomes_true(1s, () => names_in("alerts").size == 1 and saved("a") == [1, 2, 3])
    wait(1m)
    expect process.stderr().count("SEVERE") == 1
  })
}

test "a crack that's sent again onto a broken line, and in another file, counts once" {
  with_machine(() => {
    crack = line("a", 2, 240, severe)
    write_file("in/a.jsonl", joints("a", [1]) + crack.cut_text(`"a"`).0 + crack)
    write_file("in/b.jsonl", joints("a", [3]).replace("\n", "\r\n") + crack.trim_end())
    work_once()
    expect names_in("alerts") == ["{label("a")}.seq2.cm240.grade5.clock12"]
    expect saved("a") == [1, 2, 3]
  })
}

test "a damaged survey is left alone, and holds up neither its alerts nor other runs" {
  with_machine(() => {
    write_file(survey_file("a"), "damaged")
    write_file("in/both.jsonl", line("a", 1, 90, severe) + joints("b", [1]))
    result = run_command("{worker()} --once")
    expect result.exit_code == 1 and result.stderr.contains("can't add to the survey")
    expect read_file(survey_file("a")) == "damaged"
    expect names_in("alerts").size == 1 and saved("b") == [1]
  })
}

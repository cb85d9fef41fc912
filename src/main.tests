// These tests run the real main on a simulated machine.
import json
import ./surveys { Survey }
import server/scenarios {
  CommandResult, becomes_true, checkpoint, main_host, read_file, remove_file, run_command,
  set_disk_fault, start_command, wait, write_file,
}

with scenarios

const worker = "--inbox in --out out"

fn with_machine(scene: fn()) {
  scenarios.run(main, autostart: false, files: [("in/film.mp4", "not an upload")], scene)
}

fn line(run: Str, seq: Int, cm: Int, sight: Str) -> Text {
  id = `{"tunnel":"fleet","date":"2027-01-07","entry":"upstream","run":"` + run
  id + `","seq":` + "{seq}" + `,"cm":` + "{cm}" + `,"type":` + sight + "}\n"
}

const joint = `"joint"`
const severe = `"crack","grade":5,"clock":12`

fn names_in(shelf: Str) -> List<Text> {
  main_host()
    .edit_disk(disk => disk.files.keys())
    .filter_map(path => path.strip_prefix("out/{shelf}/")?.strip_suffix(".json").map(it => copy it))
    .sorted()
}

// ## Alerts

test "a severe crack gets an alert, and a milder one doesn't" {
  with_machine(() => {
    write_file("in/a.jsonl", line("a", 1, 50, `"crack","grade":3`) + line("a", 2, 90, severe))
    expect run_command("{worker} --once").exit_code == 0
    expect names_in("alerts") == ["fleet.2027-01-07.a.upstream.seq2.cm90.grade5.clock12"]
    expect read_file("out/alerts/{names_in("alerts")[0]}.json")
      == `{"survey":{"tunnel":"fleet","date":"2027-01-07","run":"a","entry":"upstream"},`
        + `"seq":2,"cable_cm":90,"grade":5,"clock":12}`
        + "\n"
  })
}

test "an alert goes out as soon as its line is whole, and only once" {
  with_machine(() => {
    process = start_command(worker)
    text = line("a", 1, 50, joint) + line("a", 2, 90, severe)
    write_file("in/a.jsonl", text[..text.size - 5])
    wait(1m)
    expect names_in("alerts").is_empty()

    write_file("in/a.jsonl", text)
    expect becomes_true(1s, () => names_in("alerts").size == 1)

    write_file("in/again.jsonl", text)
    wait(1m)
    expect process.stderr().count("SEVERE") == 1
  })
}

test "a damaged line or a rival observation doesn't hide a severe crack" {
  with_machine(() => {
    write_file("in/a.jsonl", "\{oops\n" + line("a", 2, 90, severe) + line("a", 2, 95, severe))
    expect run_command("{worker} --once").exit_code == 0
    expect names_in("alerts").size == 2
  })
}

test "an alert that can't be saved is tried again" {
  with_machine(() => {
    _ = start_command(worker)
    wait(1s)
    write_file("in/a.jsonl", line("a", 2, 90, severe))
    set_disk_fault(:full)
    wait(1m)
    expect names_in("alerts").is_empty()
    set_disk_fault(:ok)
    expect becomes_true(6s, () => names_in("alerts").size == 1)
  })
}

// ## Assembly

fn label(run: Str) -> Text { "fleet.2027-01-07.{run}.upstream" }

// The numbers of the observations that have been saved for a run.
fn saved(run: Str) -> List<Int> {
  text = read_file("out/surveys/{label(run)}.json") else return []
  json.decode<Survey>(text).observations.map(each => Int(each.seq))
}

fn joints(run: Str, numbers: [Int]) -> Text {
  numbers.map(seq => line(run, seq, 100 * seq, joint)).join("")
}

test "a run is put together from pieces, which can be deleted once they've been read" {
  with_machine(() => {
    write_file("in/late.jsonl", joints("a", [4, 3]) + joints("b", [1]))
    expect run_command("{worker} --once").exit_code == 0
    remove_file("in/late.jsonl")

    write_file("in/early.jsonl", joints("a", [1, 2, 3]))
    expect run_command("{worker} --once").exit_code == 0
    expect saved("a") == [1, 2, 3, 4] and saved("b") == [1]
  })
}

test "a line that was cut off is logged once, and the rest of its upload is kept" {
  with_machine(() => {
    process = start_command(worker)
    wait(1s)
    write_file("in/a.jsonl", joints("a", [1, 2]) + joints("a", [3])[..40])
    wait(1m)
    expect saved("a") == [1, 2]
    expect process.stderr().count(`"a.jsonl": can't read 1 of its lines, such as line 3`) == 1
  })
}

test "a damaged survey is left alone, and holds up neither its alerts nor other runs" {
  with_machine(() => {
    write_file("out/surveys/{label("a")}.json", "damaged")
    write_file("in/both.jsonl", line("a", 1, 90, severe) + joints("b", [1]))
    result = run_command("{worker} --once")
    expect result.exit_code == 1 and result.stderr.contains("can't add to the survey")
    expect read_file("out/surveys/{label("a")}.json") == "damaged"
    expect names_in("alerts").size == 1 and saved("b") == [1]
  })
}

// ## Starting

test "it refuses a missing inbox, and an out folder that another worker is using" {
  with_machine(() => {
    expect run_command(worker.replace("--inbox in", "--inbox nowhere")).exit_code == 2
    _ = start_command(worker)
    wait(1s)
    expect run_command(worker)
      == CommandResult { exit_code: 2, stderr: "sewer-intake: another worker is using --out\n" }
  })
}

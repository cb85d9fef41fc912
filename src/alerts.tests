// Alerts for severe cracks, from the real main on a simulated machine.
import server/scenarios {
  Peers, becomes_true, read_file, set_disk_fault, start_command, wait, write_file,
}
import ./machine { FakeArchive, file_on, names_in, with_machine, work_once, worker }
import ./uploads { joint, line, severe }

with scenarios
with Peers = FakeArchive {}

test "a severe crack gets an alert, and a milder one doesn't" {
  with_machine(() => {
    write_file("in/a.jsonl", line("a", 1, 50, `"crack","grade":3`) + line("a", 2, 90, severe))
    work_once()
    expect names_in("alerts") == ["fleet.2027-01-07.a.upstream.seq2.cm90.grade5.clock12"]
    expect read_file(file_on("alerts", names_in("alerts")[0]))
      == `{"survey":{"tunnel":"fleet","date":"2027-01-07","run":"a","entry":"upstream"},`
        + `"seq":2,"cable_cm":90,"grade":5,"clock":12}`
        + "\n"
  })
}

test "an alert goes out as soon as its line is whole, and only once" {
  with_machine(() => {
    process = start_command(worker())
    text = line("a", 1, 50, joint) + line("a", 2, 90, severe)
    write_file("in/a.jsonl", text[..text.size - 5])
    wait(1m)
    expect names_in("alerts").is_empty()

    write_file("in/a.jsonl", text)
    expect becomes_true(1s, () => names_in("alerts").size == 1)

    write_file("in/again.jsonl", text)
    wait(1m)
    expect process.stderr().count("SEVERE") == 1
  })
}

test "a damaged line or a rival observation doesn't hide a severe crack" {
  with_machine(() => {
    write_file("in/a.jsonl", "\{oops\n" + line("a", 2, 90, severe) + line("a", 2, 95, severe))
    work_once()
    expect names_in("alerts").size == 2
  })
}

test "severe cracks that differ in just one thing each get an alert" {
  with_machine(() => {
    first = line("a", 2, 90, severe)
    others = [
      ("fleet", "tyburn"),
      ("01-07", "01-08"),
      (`"a"`, `"b"`),
      ("upstream", "downstream"),
      (":2,", ":3,"),
      (":90,", ":-90,"),
      (":5,", ":4,"),
      (":12", ":1"),
      (`,"clock":12`, ""),
    ].map(((before, after)) => first.replace(before, after))
    write_file("in/a.jsonl", first + others.join(""))
    work_once()
    expect names_in("alerts").size == 10
  })
}

test "an alert that can't be saved is tried again" {
  with_machine(() => {
    _ = start_command(worker())
    wait(1s)
    write_file("in/a.jsonl", line("a", 2, 90, severe))
    set_disk_fault(:full)
    wait(1m)
    expect names_in("alerts").is_empty()
    set_disk_fault(:ok)
    expect becomes_true(6s, () => names_in("alerts").size == 1)
  })
}

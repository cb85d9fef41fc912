// The ledger by itself, and then the real main on a simulated machine.
import json
import server/scenarios {
  Peers, becomes_true, read_file, remove_file, start_command, wait, write_file,
}
import ./machine {
  FakeArchive, change_file, has_survey, listing, names_in, report_file, run_worklist, saved,
  survey_file, verdict, with_machine, worker,
}
import ./report { Report }
import ./uploads { joint, joints, line, lines_of, severe, whole_run }

with scenarios
with Peers = FakeArchive {}

// ## The ledger

type Few = Int where 0 <= it < 3
type Step = record(Few, List<Few>) | forget(Few) | recall(Few) | take_recalled

test "the ledger recalls just the uploads that a plain list says are in a survey" (
  steps: List<Step>,
) {
  var ledger = Ledger.new(), pairs = List<(Int, Int)>(), recalled = Set<Text>()
  for step in steps + [:take_recalled] {
    match step {
      :record(upload, surveys) => {
        ledger.record("u{upload}", surveys.map(survey => "s{survey}"))
        for survey in surveys { pairs.push((upload, survey)) }
      }
      :forget(upload) => {
        ledger.forget("u{upload}")
        pairs.retain(pair => pair.0 != upload)
        recalled.swap_remove("u{upload}")
      }
      :recall(survey) => {
        ledger.recall("s{survey}")
        recalled.extend(pairs.filter(pair => pair.1 == survey).map(pair => "u{pair.0}"))
      }
      :take_recalled => expect ledger.take_recalled() == replace(edit recalled, Set())
    }
  }

  // A worker may run for years, so nothing is kept of an upload that has been forgotten.
  for upload in 0..3 { ledger.forget("u{upload}") }
  expect ledger == Ledger.new()
}

// ## Surveys that are deleted while the worker runs

fn neckinger_run() -> List<Text> {
  var sights: List<(Int, Text)> = [
    (800, `"crack","grade":3,"clock":3`),
    (1200, `"side_pipe","clock":2`),
    (1720, `"side_pipe","clock":3`),
    (6000, `"manhole"`),
  ]

  for cm in 500..6000 by 500 { sights.push((cm, joint)) }
  lines_of("a", sights.sorted(), "neckinger")
}

test "a damaged survey that's deleted comes back with both of its uploads" {
  with_machine(() => {
    survey = survey_file("a", "neckinger")
    write_file("in/1.jsonl", neckinger_run()[..7].join(""))
    process = start_command("{worker()} --patience 1s")
    wait(7s)
    change_file(survey, text => copy text[..50])
    write_file("in/2.jsonl", neckinger_run()[7..].join(""))
    expect becomes_true(1s, () => process.stderr().contains("can't add to the survey"))

    remove_file(survey)
    wait(15s)
    expect json.decode<Report>(read_file(report_file("a", "neckinger")) else "").observations == 15
    expect run_worklist() == listing("""
      worse,neckinger,A,800,upstream,3,2,3,2027-01-07.a.upstream#2,
      gone,neckinger,B,4300,upstream,9,2,,,
      """)
  })
}

// Two runs share three uploads.
type SharedRun = a | b
type Piece = Int where 0 <= it < 3
type Event = send(Piece, SharedRun) | damage(SharedRun) | delete(SharedRun) | settle | restart
type Events = List<Event> where it.size <= 8

test "whatever came before, a survey that's there ends up with all that the inbox has for its run" (
  events: Events,
) {
  set_time_limit(120s)
  with_machine(() => {
    var process = start_command(worker())
    var uploads = List<Text>.filled(3, ""), sent = Map<SharedRun, List<Int>>()

    // Both runs start with an upload that has been read for the last time.
    for at, event in [Event.send(0, :a), :send(0, :b), :settle] + events {
      match event {
        :send(piece, run) => {
          uploads[piece].add(joints(run.name, [at + 1]))
          write_file("in/{piece}.jsonl", uploads[piece])
          sent.get_or_insert(run, []).push(at + 1)
        }
        :damage(run) => write_file(survey_file(run.name), "damaged")
        :delete(run) => if has_survey(run.name) { remove_file(survey_file(run.name)) }
        :settle => wait(6s)
        :restart => {
          process.signal(:kill)
          _ = process.wait_for_exit(1s)
          process = start_command(worker())
        }
      }

      wait(300ms)
    }

    wait(15s)
    for run, numbers in sent {
      if read_file(survey_file(run.name)) is some(text) and text != "damaged" {
        expect saved(run.name) == numbers
      }
    }
  })
}

// Leaves a worker running, with the first two pieces of a run read for the last time.
fn start_with_settled_uploads() {
  _ = start_command(worker())
  write_file("in/1.jsonl", whole_run("a")[..2].join(""))
  write_file("in/2.jsonl", whole_run("a")[2..4].join(""))
  wait(7s)
}

test "whatever fails as a deleted survey is made again, it ends up whole" {
  set_time_limit(120s)
  with_machine(() => {
    start_with_settled_uploads()
    remove_file(survey_file("a"))
    write_file("in/3.jsonl", whole_run("a")[4])
    simulate(() => wait(600ms))
    _ = start_command(worker())  // This one is refused, unless the first was killed.
    expect becomes_true(15s, () => saved("a") == [1, 2, 3, 4, 5])
  })
}

test "a survey that only the reporting job found damaged is rebuilt once it's deleted" {
  with_machine(() => {
    process = start_command("{worker()} --patience 20s")
    write_file("in/1.jsonl", whole_run("a")[..2].join(""))
    write_file("in/2.jsonl", whole_run("a")[2..4].join(""))
    wait(7s)
    write_file(survey_file("a"), "damaged")
    expect becomes_true(20s, () => process.stderr().contains("can't report on"))

    remove_file(survey_file("a"))
    expect becomes_true(15s, () => saved("a") == [1, 2, 3, 4])
  })
}

test "a sound survey that's deleted stays so, until more of its run arrives" {
  with_machine(() => {
    start_with_settled_uploads()
    remove_file(survey_file("a"))
    write_file("in/b.jsonl", whole_run("b").join(""))
    wait(1m)
    expect not has_survey("a")

    write_file("in/3.jsonl", whole_run("a")[4] + line("c", 1, 90, severe))
    expect becomes_true(500ms, () => names_in("alerts").size == 3)
    expect becomes_true(15s, () => verdict("a") == "c1 worse, c2 gone")
  })
}

test "a rebuild reads the survey's other uploads once more, and no upload besides" {
  with_machine(() => {
    write_file("in/1.jsonl", joints("a", [1]) + "oops\n")
    write_file("in/b.jsonl", joints("b", [1]) + "oops\n")
    process = start_command(worker())
    wait(7s)
    write_file("in/2.jsonl", joints("a", [2]) + "oops\n")
    wait(1s)
    remove_file(survey_file("a"))  // The second look at 2.jsonl finds it missing.
    wait(1m)
    expect saved("a") == [1, 2]

    // The bad line is logged each time that its upload is read after it has settled.
    expect ["1", "2", "b"].map(name => process.stderr().count("{name}.jsonl")) == [2, 1, 1]
  })
}

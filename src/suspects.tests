// Alerts for cracks that can't be read, from the real main on a simulated machine.
import json { Json }
import server/scenarios { Peers, main_host, read_file, run_command, set_peer, write_file }
import ./machine {
  FakeArchive, file_on, header, label, names_in, run_worklist, saved, waiting_in, with_machine,
  work_once, worker,
}
import ./uploads { bad_clock, line, object }

with scenarios
with Peers = FakeArchive {}

data Unreadable is Json { upload: Text, line: Text, reason: Text }

fn unreadable_alerts() -> List<Unreadable> {
  names_in("alerts")
    .filter_map(name => json.try_decode<Unreadable>(read_file(file_on("alerts", name)) else ""))
    .sorted_by(alert => alert.line)
}

// Returns the log. Lines that can't be read don't change the exit code, or make a survey.
fn upload_unreadable(name: Str, contents: [u8]) -> Text {
  write_file("in/{name}", contents)
  result = run_command("{worker()} --once")
  expect result.exit_code == 0 and result.stdout == "" and result.stderr.contains(name)
  expect names_in("surveys").is_empty() and names_in("reports").is_empty()
  result.stderr
}

test "a severe crack with a bad field gets one alert, however often it comes" {
  with_machine(() => {
    log = upload_unreadable("a.jsonl", bad_clock + each("\n", "\r\n", ""))
    expect log.lines().count(text => text.starts_with("SEVERE")) == 1
    [alert] = unreadable_alerts() else panic("there isn't just one alert")
    expect alert.upload == "a.jsonl" and alert.line == bad_clock and alert.reason.contains("clock")

    expect not upload_unreadable("b.jsonl", "{bad_clock}\n{bad_clock}\n").contains("SEVERE")
    expect unreadable_alerts() == [alert] and names_in("alerts").size == 1
  })
}

test "a severe crack whose note isn't UTF-8 gets an alert, and another byte there makes another" {
  with_machine(() => {
    start = bad_clock.replace(`"clock":0}`, `"clock":12,"note":"`)
    _ = upload_unreadable("a.jsonl", concat([start, [0xB0], "\"}\n"]))
    expect unreadable_alerts().map(alert => alert.line) == [start + "\u{FFFD}\"}"]

    _ = upload_unreadable("b.jsonl", concat([start, [0xB1], "\"}\n"]))
    expect names_in("alerts").size == 2
  })
}

test "an unreadable crack gets an alert inside a broken line, or if its grade isn't a number" {
  with_machine(() => {
    first = object("a1", `"seq":1,"cm":10.5,"type":"crack","grade":4`)
    second = object("a1", `"seq":2,"cm":300,"type":"crack","grade":"4"`)
    broken = first.cut_text(`"run"`).0
    expect upload_unreadable("a.jsonl", "{broken}{first}\n{second}\n").count("SEVERE") == 2
    expect unreadable_alerts().map(alert => alert.line) == [first, second]
  })
}

test "an unreadable mild crack or side pipe gets no alert, and nor does a crack that breaks off" {
  with_machine(() => {
    lines = [
      object("a1", `"seq":1,"cm":240,"type":"crack","grade":3,"clock":0`),
      object("a1", `"seq":2,"cm":300,"type":"side_pipe","grade":5,"clock":0`),
      object("a1", `"seq":3,"cm":400,"type":"crack","grade":5`).trim_suffix("}"),
    ]
    expect not upload_unreadable("a.jsonl", lines.join("\n")).contains("SEVERE")
    expect names_in("alerts").is_empty()
  })
}

test "a crack with no grade gets an alert, and its tunnel's name can't choose the file" {
  with_machine(() => {
    text = object("a1", `"seq":1,"cm":240,"type":"crack"`, "../TQ3180/1201")
    expect upload_unreadable("a.jsonl", "{text}\n").contains("SEVERE")
    expect unreadable_alerts().map(alert => alert.line) == [text]
    expect main_host().edit_disk(disk => disk.files.keys()).sorted()
      == ["in/a.jsonl", "in/film.mp4", file_on("alerts", names_in("alerts")[0])]
  })
}

test "a line that's corrected gets its ordinary alert too" {
  with_machine(() => {
    _ = upload_unreadable("a.jsonl", bad_clock)
    write_file("in/a.jsonl", bad_clock.replace(`"clock":0`, `"clock":12`))
    work_once()
    expect names_in("alerts").size == 2 and unreadable_alerts().size == 1
  })
}

// The `~` stands for a byte that isn't UTF-8.
table Noise     | before: Str | after: Str {
  two_comments  | "3}"        | `3 /* 6" pipe */} // x`
  after_a_break | "3}"        | `3 /* 6" pipe */}`
  smiley        | "3}"        | "3 /* :} */}"
  zero_in_crack | "crack"     | "cr\0ack"
  after_crack   | "crack"     | "crack~"
  after_type    | "type"      | "type~"
}

test "a comment or a stray byte doesn't cost a severe crack its alert, or give a mild one any" {
  with_machine(() => {
    (noise, grade) = (each(Noise.all), each(5, 2))
    plain = line("a", 1, 100, "\"crack\",\"grade\":{grade},\"clock\":3")
    whole = plain.replace(noise.before, noise.after)
    text = if noise is :after_a_break { whole[..30] + whole } else { whole }
    bytes = text.bytes.map(byte => if byte == '~' { u8(0xFF) } else { byte })

    owed = if grade == 5 { 1 } else { 0 }
    expect upload_unreadable("a.jsonl", bytes).count("SEVERE") == owed
    expect unreadable_alerts().size == owed and names_in("alerts").size == owed
  })
}

// It looks just like a line that broke off in its comment, with another sent after it.
test "a severe crack that's quoted after a mild line's last brace gets an alert" {
  with_machine(() => {
    quoted = `{"type":"crack","grade":5}`
    mild = line("a", 1, 100, `"crack","grade":2,"clock":3`).trim_end()
    write_file("in/a.jsonl", "{mild} // was {quoted}\n")
    set_peer("archive", :down)
    result = run_command("{worker()} --once")
    expect result.exit_code == 1 and result.stderr.count("SEVERE") == 1
    expect unreadable_alerts().map(alert => alert.line) == [quoted]
    expect names_in("alerts").size == 1 and saved("a") == [1]

    listed = run_worklist()
    expect listed.exit_code == 1 and listed.stdout == header and waiting_in(listed) == [label("a")]
  })
}

// Each of these is some members of an object.
table Kind  | members: Str                     | is_crack: Bool {
  crack     | `"type":"crack",`                | true
  escaped   | `"type" : "cr\u0061ck",`         | true
  both      | `"type":"crack","type":"joint",` | true
  side_pipe | `"type":"side_pipe",`            | false
  nested    | `"was":{"type":"crack"},`        | false
}

table Graded | members: Str           | is_mild: Bool {
  one        | `"grade":1,`           | true
  two        | `"grade":2.0,`         | true
  three      | `"grade":30e-1,`       | true
  mild_twice | `"grade":2,"grade":3,` | true
  four       | `"grade":4,`           | false
  five       | `"grade":5,`           | false
  zero       | `"grade":0,`           | false
  huge       | `"grade":1e999,`       | false
  between    | `"grade":2.5,`         | false
  quoted     | `"grade":"2",`         | false
  null       | `"grade":null,`        | false
  missing    | ""                     | false
  mixed      | `"grade":5,"grade":2,` | false
  nested     | `"old":{"grade":2},`   | false
}

// The `~` stands for a byte that isn't UTF-8.
table Flaw   | members: Str {
  sound      | `"cm":90`
  fraction   | `"cm":10.5`
  missing    | `"note":"} {"`
  repeated   | `"cm":90,"cm":91`
  bad_clock  | `"cm":90,"clock":13`
  bad_note   | `"cm":90,"note":"20~C"`
  stray_byte | `"cm":9~0`
  raw_tab    | "\"cm\":90,\"note\":\"\t\""
  nan        | `"cm":NaN`
  comma      | `"cm":90,`
}

// What's sent before and after an object's members.
table Framing | before: Str     | after: Str   | is_whole: Bool {
  alone       | "\{"            | "}\n"        | true
  padded      | " \{"           | "} \r\n"     | true
  resent      | `{"tun{`        | "}\n"        | true
  run_on      | "\{"            | "}\{\"tun\n" | true
  broken_off  | "\{"            | "\n"         | false
  quoted      | `{"replaces":{` | "}}\n"       | false
}

test "whatever else is wrong with a whole crack, it has an alert just if it may be severe" (
  sent: List<(Kind, Graded, Flaw, Framing)>,
) {
  var text = "", owed = List<Int>()
  for at, (kind, grade, flaw, framing) in sent {
    whole = object("a1", "\"seq\":{at + 1},{kind.members}{grade.members}{flaw.members}")
    text.add(framing.before + whole[1..whole.size - 1] + framing.after)
    if framing.is_whole and kind.is_crack and not grade.is_mild { owed.push(at + 1) }
  }

  with_machine(() => {
    write_file("in/a.jsonl", text.bytes.map(byte => if byte == '~' { u8(0xB0) } else { byte }))
    work_once()
    alerted = names_in("alerts").filter_map(name => {
      alert = (try read_file(file_on("alerts", name))).replace("\\", "")
      (try alert.cut_text(`"seq":`).1).cut(',').0.to_int()
    })

    expect alerted.sorted() == owed
  })
}

test "a whole line gets its alert however deep it is" {
  with_machine(() => {
    deep = `{"a":`.repeat(200) + "1" + "}".repeat(200)
    text = bad_clock.replace(`"clock"`, "\"camera\":{deep},\"clock\"")
    _ = upload_unreadable("a.jsonl", "\n{each("", " ", "\u{FEFF}")}{text}\n")
    expect unreadable_alerts().map(alert => alert.line) == [text]
  })
}

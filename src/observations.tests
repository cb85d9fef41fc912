fn line(fields: Str) -> Text {
  `{"tunnel":"fleet-12","date":"2027-01-07","run":"a1","entry":"upstream",` + fields + "}"
}

fn sight_in(fields: Str) -> Sight { parse_line(line(`"seq":1,"cm":0,` + fields)).1.sight }

test "a line gives its run and one observation" {
  (id, observation) = parse_line(line(`"seq":7,"cm":-12,"type":"joint","video":"00:31"`))
  expect id.label() == "fleet-12.2027-01-07.a1.upstream"
  expect observation == Observation { seq: 7, cm: -12, sight: :joint }
}

test "side pipes and cracks have their details" {
  expect sight_in(`"type":"side_pipe","clock":3`) == :side_pipe(SidePipe { clock: 3 })
  expect sight_in(`"type":"crack","grade":2,"clock":12`) == :crack(Crack { grade: 2, clock: 12 })
  expect sight_in(`"type":"crack","grade":5`) == :crack(Crack { grade: 5 })
}

test "a line that's out of range or incomplete is refused" {
  fields = each(
    `"seq":0,"cm":0,"type":"joint"`,
    `"seq":1,"cm":1000000001,"type":"joint"`,
    `"seq":1,"cm":0,"type":"rat"`,
    `"seq":1,"cm":0,"type":"crack"`,
    `"seq":1,"cm":0,"type":"crack","grade":6`,
    `"seq":1,"cm":0,"type":"side_pipe","clock":0`,
  )
  expect parse_line(line(fields)) fails json.Error { .. }
}

test "a name can't reach another file or address" {
  text = line(`"seq":1,"cm":0,"type":"joint"`).replace("fleet-12", each("", "..", "a/b", "a.b"))
  expect parse_line(text) fails json.Error { .. }
}

test "a line that was cut off is never taken for a whole one" {
  whole = line(`"type":"crack","grade":4,"seq":12,"cm":1234`)
  for size in 0..whole.size {
    expect parse_line(whole.bytes[..size]) fails json.Error { .. }
  }
}

test "grades 4 and 5 are severe" (crack: Crack) {
  expect crack.is_severe() == [4, 5].has(crack.grade)
}

test "a run's label reads back" (id: RunId) { expect RunId.from_label(id.label()) == id }

test "a name that no run has isn't read as a label" {
  label = each("", "notes", "t.2027-02-30.a.upstream", "t.2027-01-07.a.upstream copy")
  expect RunId.from_label(label) is none
  expect RunId.from_label("._t.2027-01-07.a.upstream") is none
}

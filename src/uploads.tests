// Short ways to write what crews upload. Every run is on the same day.
import ./observations { Entry }

// The members that name a run.
pub fn naming(run: Str, tunnel: Str = "fleet", entry: Entry = :upstream) -> Text {
  "\"tunnel\":\"{tunnel}\",\"date\":\"2027-01-07\",\"run\":\"{run}\",\"entry\":\"{entry.name}\""
}

// A JSON object that names its run, and then has these members.
pub fn object(run: Str, members: Str, tunnel: Str = "fleet", entry: Entry = :upstream) -> Text {
  "\{{naming(run, tunnel, entry)},{members}}"
}

// `sight` is the observation's type, and any members that go with it.
pub fn line(
  run: Str,
  seq: Int,
  cm: Int,
  sight: Str,
  tunnel: Str = "fleet",
  entry: Entry = :upstream,
) -> Text {
  object(run, "\"seq\":{seq},\"cm\":{cm},\"type\":{sight}", tunnel, entry) + "\n"
}

// The lines of a run, numbered from 1. Each has a reading and a sight.
pub fn lines_of(
  run: Str,
  sights: [(Int, Text)],
  tunnel: Str = "fleet",
  entry: Entry = :upstream,
) -> List<Text> {
  List.filled_by(sights.size, i => line(run, i + 1, sights[i].0, sights[i].1, tunnel, entry))
}

pub const joint = `"joint"`
pub const severe = `"crack","grade":5,"clock":12`

// A severe crack with `extra` just inside its first brace. It has no line ending.
pub fn crack_text(seq: Int, extra: Str = "") -> Text {
  "\{" + extra + line("a", seq, 90, `"crack","grade":5`).trim_end()[1..]
}

// A severe crack that can't be read. It has no line ending.
pub const bad_clock = object("a1", `"seq":1,"cm":240,"type":"crack","grade":5,"clock":0`)

pub fn joints(run: Str, numbers: [Int]) -> Text {
  numbers.map(seq => line(run, seq, 100 * seq, joint)).join("")
}

// A whole run of fleet from upstream, in which c1 has got worse and c2 has been mended.
pub fn whole_run(run: Str, tunnel: Str = "fleet", entry: Entry = :upstream) -> List<Text> {
  sights: List<(Int, Text)> = [
    (205, `"crack","grade":4`),
    (505, joint),
    (1090, `"side_pipe","clock":3`),
    (1590, joint),
    (2090, `"manhole"`),
  ]

  lines_of(run, sights, tunnel, entry)
}

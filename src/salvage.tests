// These read whole uploads, as the worker does.
import random
import system { FakeDisk }
import ./inbox { read_upload }
import ./uploads { crack_text, naming }

with Fs, Disk, FileInfo, FileControl = FakeDisk.new()

// ## Lines that break off

// No upload here has a whole crack with a bad field, wherever its lines break off.
fn numbers_in(contents: [u8]) -> List<Int> {
  arrivals = read_upload(contents)
  expect arrivals.suspects.is_empty()
  arrivals.numbers
}

// Crawlers may add fields of their own, and these have all that could confuse a search for braces.
const extras: List<Text> = [
  "",
  `"note":"} {\"é\\",`,
  ` "camera": {"lens": {}, "marks": ["{", {"}": 1}]}, `,
]

test "wherever a line breaks off, what's sent next is read" {
  extra = extras[each(0..3)]
  broken = crack_text(1, extra)
  for size in 1..broken.size {
    expect numbers_in(concat([broken.bytes[..size], crack_text(2, extra), "\n"])) == [2]
  }
}

test "a line that has lost only its ending is read, and so is the next" {
  expect numbers_in(crack_text(1) + each("", "\r", "\0\0") + crack_text(2)) == [1, 2]
}

type Extra = Int where 0 <= it < 3
type Send = whole | without_ending | cut_at(u8)

test "however often an upload breaks, just what arrived whole is read" (
  sends: List<(Send, Extra)>,
) {
  var contents = List<u8>(), arrived = List<Int>()
  for at, (send, extra) in sends {
    text = crack_text(at + 1, extras[extra])
    match send {
      :whole => contents.extend("{text}\n")
      :without_ending => contents.extend(text)
      :cut_at(size) => contents.extend(text.bytes[..Int(size) % text.size])
    }

    if send is not :cut_at(_) { arrived.push(at + 1) }
  }

  expect numbers_in(contents) == arrived
}

test "an observation that's quoted in something else isn't taken for one that was sent" {
  inner = crack_text(9)
  outer = crack_text(1, "\"replaces\":{inner} ,")
  expect numbers_in("\{\"tun{outer}") == [1]
  expect numbers_in(each(outer[..outer.size - 1], "\{\"was\":{inner}}", "[{inner}]")).is_empty()
}

test "a long line of braces doesn't take long" {
  noise = each("\{", "\{\"", "\{\\\"", "\{\"a\":").repeat(20_000)
  expect numbers_in(noise + crack_text(1)) == [1]
}

// ## Comments and stray bytes

fn has_only_suspects(contents: [u8], texts: [List<u8>]) -> Bool {
  arrivals = read_upload(contents)
  arrivals.suspects == texts and arrivals.numbers.is_empty()
}

// All that could be taken for something else in a comment. No two of these make `*/`.
const remarks: List<Text> = [
  `"`,
  "\{",
  "}",
  ",",
  "]",
  ":",
  `\`,
  " // ",
  "* ",
  " *½/m ",
  "é",
  `"grade":1`,
  "crack",
]

// A comment inside a line may also quote a whole crack, or a whole observation.
fn inner_remarks() -> List<Text> { remarks + [`{"type":"crack","grade":4}`, crack_text(99)] }

fn random_comment(pieces: [Text], edit rng: random.Rng) -> Text {
  "/*{List.filled_by(rng.below(6), _ => copy pieces[rng.below(pieces.size)]).join("")}*/"
}

// A crack with at least one comment or stray byte. A comment may be between any two tokens, and a
// stray byte between any two bytes.
fn noisy_crack(seq: Int, grade: Int, pieces: [Text], edit rng: random.Rng) -> List<u8> {
  var tokens = (
    "\{ {naming("a")} , \"seq\" : {seq} , \"cm\" : 90 , \"camera\" : \{ \"url\" : \"//\\\"/*\" } "
      + ", \"type\" : \"crack\" , \"grade\" : {grade} , \"clock\" : 3 }"
  ).split(' ').map(it => copy it)
  comments = rng.below(3)
  for _ in 0..comments {
    tokens.insert(rng.between(1, tokens.size - 1), random_comment(pieces, edit rng))
  }

  var text = copy tokens.join("").bytes
  for _ in 0..rng.below(3) + if comments == 0 { 1 } else { 0 } {
    // Those that split a comment's own marks are the hardest.
    marks = List.filled_by(text.size, at => at).filter(at => text[at] == '*')
    at = match rng.choice(marks) {
      some(mark) if rng.below(2) == 0 => mark + rng.below(2)
      else => rng.between(1, text.size - 1)
    }

    text.insert(at, [u8(0), 0x1B, 0xB0, 0xFF][rng.below(4)])
  }

  text
}

test "whatever its comments and stray bytes, a severe crack is found once and a mild one never" {
  set_time_limit(120s)
  for seed in 0..2000 {
    var rng = random.new(u64(seed))
    grade = rng.between(1, 5)
    crack = noisy_crack(1, grade, inner_remarks(), edit rng)
    before = ["", "\0", random_comment(remarks, edit rng), crack_text(1)[..30]][rng.below(4)]
    after = ["", "\0", " {random_comment(remarks, edit rng)}", ` // 6" }`][rng.below(4)]
    owed: List<List<u8>> = if grade >= 4 { [crack] } else { [] }
    expect has_only_suspects(concat([before, crack, after, "\n"]), owed)
  }
}

// A comment with `{` and then `/*` reads just like a line that broke off in it, and then another.
// So such comments are tried here, where a suspect too many is no fault.
test "a severe crack that arrived whole is found, however the upload broke around it" {
  set_time_limit(120s)
  for seed in 0..1000 {
    var rng = random.new(u64(seed))
    var contents = List<u8>(), owed = List<List<u8>>()
    for seq in 1..=4 {
      grade = rng.between(1, 5)
      crack = noisy_crack(seq, grade, inner_remarks() + [" /* "], edit rng)
      is_whole = rng.below(2) == 0
      contents.extend(if is_whole { crack[..] } else { crack[..rng.below(crack.size)] })
      if is_whole and grade >= 4 { owed.push(crack) }
    }

    texts = read_upload(contents).suspects
    expect owed.all(crack => texts.any(text => text.starts_with(crack)))
  }
}

test "a line that's sent again is found once, even if it broke off in a comment" {
  crack = crack_text(1, `/* 6" pipe :} */`).replace(`"grade"`, `/* a */"grade"`)
  for size in 1..crack.size {
    expect has_only_suspects(crack[..size] + crack, [copy crack.bytes])
  }
}

test "a line with no ending isn't lost between one that broke off in a comment and the next comment" {
  contents = crack_text(1, "/* a ").cut('"').0 + crack_text(2) + crack_text(3, "/* b */")
  expect read_upload(contents).numbers == [2]
}

// This could also be a crack with no grade, and then a broken line, so even a mild one is a
// suspect.
test "a comment that seems to end the crack early, at a stray byte, doesn't cut its text short" {
  crack = crack_text(1).replace(`,"grade"`, `/* *½/ }{ */,"grade"`)
  expect has_only_suspects(crack, [copy crack.bytes])
}

test "a long line of comments doesn't take long, or hide its crack" {
  noise = each("\{", "\{/*", `{"a":`, " *½/ /*", " *½/\"").repeat(5000)
  crack = crack_text(1).replace(`"grade"`, "/*{noise} */\"grade\"")
  expect read_upload(each("", `{"tun`) + crack).suspects.any(text => text == crack.bytes)
}

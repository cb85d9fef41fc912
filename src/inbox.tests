import system { FakeDisk }

with Fs, Disk, FileInfo, FileControl = FakeDisk.new()

// The numbers of the observations that are passed on from a file, and the lines that it logs.
fn read_upload(contents: [u8]) -> (List<Int>, Skipped?) {
  io.save("./a.jsonl", contents)
  var numbers = List<Int>()
  skipped = upload(".", "a.jsonl", true).each_arrival(arrival => {
    // No upload here has a whole crack with a bad field, wherever its lines break off.
    :observation(_, seen) = arrival else panic("a broken line was taken for a whole one")
    numbers.push(seen.seq)
  })

  (numbers, skipped)
}

const run = `"tunnel":"fleet","date":"2027-01-07","run":"a","entry":"upstream"`

// Crawlers may add fields of their own, and these have all that could confuse a search for braces.
const extras: List<Text> = [
  "",
  `"note":"} {\"é\\",`,
  ` "camera": {"lens": {}, "marks": ["{", {"}": 1}]}, `,
]

fn text_of(seq: Int, extra: Str = "") -> Text {
  "\{{extra}{run},\"seq\":{seq},\"cm\":90,\"type\":\"crack\",\"grade\":5}"
}

test "wherever a line breaks off, what's sent next is read" {
  extra = extras[each(0..3)]
  broken = text_of(1, extra)
  for size in 1..broken.size {
    expect read_upload(concat([broken.bytes[..size], text_of(2, extra), "\n"])).0 == [2]
  }
}

test "a line that has lost only its ending is read too" {
  expect read_upload(text_of(1) + each("", "\r", "\0\0") + text_of(2)).0 == [1, 2]
}

type Extra = Int where 0 <= it < 3
type Send = whole | without_ending | cut_at(u8)

test "however often an upload breaks, just what arrived whole is read" (
  sends: List<(Send, Extra)>,
) {
  var contents = List<u8>(), arrived = List<Int>()
  for at, (send, extra) in sends {
    text = text_of(at + 1, extras[extra])
    match send {
      :whole => contents.extend("{text}\n")
      :without_ending => contents.extend(text)
      :cut_at(size) => contents.extend(text.bytes[..Int(size) % text.size])
    }

    if send is not :cut_at(_) { arrived.push(at + 1) }
  }

  expect read_upload(contents).0 == arrived
}

test "an observation that's quoted in something else isn't taken for one that was sent" {
  inner = text_of(9)
  outer = text_of(1, "\"replaces\":{inner} ,")
  expect read_upload("\{\"tun{outer}").0 == [1]
  expect read_upload(each(outer[..outer.size - 1], "\{\"was\":{inner}}", "[{inner}]")).0.is_empty()
}

test "damaged lines are counted, and blank ones aren't" {
  (numbers, skipped) = read_upload("{text_of(1)}\r\n\n \noops\n\{\"tun{text_of(2)}\n")
  expect numbers == [1, 2] and skipped?.count == 2 and skipped?.first_line == 4
}

test "a long line of braces doesn't take long" {
  noise = each("\{", "\{\"", "\{\\\"", "\{\"a\":").repeat(20_000)
  expect read_upload(noise + text_of(1)).0 == [1]
}

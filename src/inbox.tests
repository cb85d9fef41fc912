import system { FakeDisk }
import ./uploads { crack_text }

with Fs, Disk, FileInfo, FileControl = FakeDisk.new()

// `numbers` has each observation's, and `suspects` has each suspect's text.
pub data Arrivals { numbers: List<Int>, suspects: List<List<u8>>, skipped: Skipped? }

// What's passed on from a file with these contents.
pub fn read_upload(contents: [u8]) -> Arrivals {
  io.save("./a.jsonl", contents)
  var numbers = List<Int>(), suspects = List<List<u8>>()
  skipped = upload(".", "a.jsonl", true).each_arrival(arrival => match arrival {
    :observation(_, seen) => numbers.push(seen.seq)
    :suspect(suspect) => suspects.push(suspect.text)
  })

  Arrivals { numbers, suspects, skipped }
}

test "damaged lines are counted, and blank ones aren't" {
  Arrivals { numbers, suspects, skipped } =
    read_upload("{crack_text(1)}\r\n\n \noops\n\{\"tun{crack_text(2)}\n")
  expect numbers == [1, 2] and suspects.is_empty()
  expect skipped?.count == 2 and skipped?.first_line == 4
}

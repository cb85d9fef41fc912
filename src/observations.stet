// What a crawler reports. Each line of an upload names its run, so any part of an upload can be
// understood without the rest.
import format { Flat }
import json { Json }
import time

const name_chars = ascii_set_where(c => c is 'a'..='z' | 'A'..='Z' | '0'..='9' | '-' | '_')

// Names become parts of file names and of the archive's addresses.
pub type Name = Text
  where 1 <= it.size <= 64 and it.bytes.all(c => name_chars.has(c)),
    "must be 1 to 64 letters, digits, hyphens or underscores"

// A cable's counter, in centimetres. A slip can take it below zero.
pub type Reading = Int where -1_000_000_000 <= it <= 1_000_000_000

// An observation's place in its run.
pub type Seq = Int where 1 <= it <= 1_000_000_000

// A place around the pipe's wall, as an hour on a clock face, with 12 at the top.
pub type Hour = Int where 1 <= it <= 12

pub type Grade = Int where 1 <= it <= 5

// The end of the tunnel at which the crawler went in.
pub type Entry = upstream | downstream

pub data RunId is Json { tunnel: Name, date: time.Date, run: Name, entry: Entry }

pub data SidePipe { clock: Hour }

// A crack that goes all the way around has no clock position.
pub data Crack { grade: Grade, clock: Hour? = none }

pub type Sight =
  | joint
  | side_pipe(SidePipe)
  | crack(Crack)
  | view_lost  // The camera sees nothing from here until the next observation.
  | view_back
  | manhole    // The crawler has reached the far end.
  | abandoned  // The crew has given up short of the far end.

pub Sight is Json { tag = :member("type") }

pub data Observation is Json { seq: Seq, cm: Reading, sight: Sight }

data Line is Json { id: Flat<RunId>, seq: Seq, cm: Reading, sight: Flat<Sight> }

pub fn parse_line(text: [u8]) -> (RunId, Observation) {
  line = json.decode<Line>(text)
  (line.id.value, Observation { seq: line.seq, cm: line.cm, sight: line.sight.value })
}

// The run's name in file names and in the log. A Name has no dots, so no two runs share one.
pub fn RunId.label(self) -> Text { "{@tunnel}.{@name_in_tunnel()}" }
pub fn RunId.name_in_tunnel(self) -> Text { "{@date}.{@run}.{@entry.name}" }

// Returns none if no run has that label.
pub fn RunId.from_label(label: Str) -> RunId? {
  [tunnel, date, run, entry] = label.split('.').list() else return none
  RunId {
    tunnel: try Name.of(tunnel),
    date: try time.Date.read(date),
    run: try Name.of(run),
    entry: try Entry.from_name(entry),
  }
}

pub fn Entry.opposite(self) -> Entry {
  if self is :upstream { :downstream } else { :upstream }
}

pub fn Crack.is_severe(self) -> Bool { @grade >= 4 }

pub fn Sight.ends_run(self) -> Bool { self is :manhole | :abandoned }

// Whether two sightings could be of the same place on the wall. Crawlers roll a little.
pub fn are_close(a: Hour, b: Hour) -> Bool { (a - b).abs() is 0 | 1 | 11 }

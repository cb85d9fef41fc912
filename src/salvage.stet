// Finds the whole objects in a line that can't be read as an observation. An upload that breaks off
// leaves no line ending, so whatever is sent next onto that file joins the broken line.
import ./suspects

// These two keep the time in proportion to the line's length, however many braces it has. Comments
// are followed only until the search has done that many times the work of reading the line.
const max_depth = 16
const max_passes = 64

const blank = ascii_set(" \t\r")

// A part of a line that's a JSON object, but for stray bytes, NaN, comments or trailing commas.
pub data Object { start: Size, end: Size, may_be_severe: Bool }

// Passes on each object that may have been sent as a line. `pause` is called as the search goes on.
pub fn each_object<E>(line: [u8], pause: fn() fails E, handle: fn(Object) fails E) {
  var at = 0, budget = max_passes * line.size
  var latest: Object? = none, inside = List<Object>()
  while line[at..].find('{') is some(offset) {
    pause()
    found = object_at(line, at + offset, at == 0, edit budget)
    at += offset + 1
    object = found else continue
    if latest is some(outer) {
      if object.end < outer.end {
        inside.push(object)
        continue
      }

      // What's inside an object is only a part of it, or is quoted in a comment. But if a later
      // object has its ending, it may have broken off in a comment, with whole lines after it.
      overlaps = object.start < outer.end
      if not (overlaps and is_sent_again(outer, object, line)) { handle(outer) }
      if overlaps {
        for each in inside { handle(each) }
      }

      inside.clear()
    }

    latest = object
  }

  if latest is some(last) { handle(last) }
}

// Whether a severe crack starts just as an earlier object did, so that it needs only one alert.
fn is_sent_again(earlier: Object, later: Object, line: [u8]) -> Bool {
  later.may_be_severe and line[later.start..].starts_with(line[earlier.start..later.start])
}

// What the next byte is in. `slash` and `star` follow the first half of a `/*` or a `*/`.
type Context = plain | quoted | escaped | slash | comment | star

// Gives none if the object can't be whole, as when a `//` comments out the rest of the line.
table context_after(context: Context, byte: u8) -> Context? {
  :plain            | '"'  => :quoted
  :plain            | '/'  => :slash
  :plain            | '\\' => none
  :plain            | _    => :plain
  :quoted           | '"'  => :plain
  :quoted           | '\\' => :escaped
  :quoted           | _    => :quoted
  :escaped          | _    => :quoted
  :slash            | '*'  => :comment
  :slash            | _    => none
  :star             | '/'  => :plain
  :comment or :star | '*'  => :star
  :comment or :star | _    => :comment
}

// Where to go on reading an object from, with `kept` bytes of its JSON so far.
data Cursor { at: Size, context: Context, depth: Int, kept: Size }

// A line's first object may be of any depth. If one can be read in several ways, this gives the
// longest, unless only a shorter one may be severe.
fn object_at(line: [u8], start: Size, is_first: Bool, edit budget: Int) -> Object? {
  var cursors: List<Cursor> = [Cursor { at: start, context: :plain, depth: 0, kept: 0 }]
  var text = List<u8>(), found: Object? = none, furthest = start
  while cursors.pop() is some(cursor) {
    text.truncate(cursor.kept)
    end = read_to_end(line, cursor, is_first, edit text, edit cursors, edit budget) else continue
    if end <= furthest { continue }

    // This one is a part of something else, and wasn't sent as a line.
    if line.get(line.skip(end, blank)) is some(',' | '}' | ']') { continue }

    judgement = suspects.judge(text)
    if judgement is :not_json { continue }
    furthest = end
    may_be_severe = judgement is :may_be_severe
    if may_be_severe or found?.may_be_severe != true {
      found = Object { start, end, may_be_severe }
    }
  }

  found
}

// Adds the object to `text`, without its comments and stray bytes, and returns where it ends. Stray
// bytes between `*` and `/` may be a comment's own, as in `2*½/3`, so reading on inside the
// comment is added to `others`.
fn read_to_end(
  line: [u8],
  from: Cursor,
  is_any_depth: Bool,
  edit text: List<u8>,
  edit others: List<Cursor>,
  edit budget: Int,
) -> Size? {
  var context = from.context, depth = from.depth
  for at in from.at..line.size {
    budget -= 1
    if context is :comment and budget < 0 { return none }
    byte = line[at]
    if byte is not ' '..='~' { continue }

    next = try context_after(context, byte)
    if context is :star and next is :plain {
      if line[at - 1] != '*' {
        others.push(Cursor { at: at + 1, context: :comment, depth, kept: text.size })
      }

      text.push(' ')
    } else if next is :plain | :quoted | :escaped {
      text.push(byte)
    }

    if context is :plain and byte == '{' { depth += 1 }
    if context is :plain and byte == '}' { depth -= 1 }
    if depth == 0 { return at + 1 }
    if depth > max_depth and not is_any_depth { return none }
    context = next
  }

  none
}

// Finds the whole objects in a line that can't be read as an observation. An upload that breaks off
// leaves no line ending, so whatever is sent next onto that file joins the broken line.
//
// An object is tried from every `{`, even in a string or a comment, so a line can often be read in
// several ways. An alert too many does less harm than one too few, and they're settled like this:
// - An object that's inside another is a part of it, or is quoted in its comment, and is left out.
// - But if one starts inside another and reaches its end, the other may have broken off in a
//   comment, with whole lines after it. Both are then taken, and all that's inside the first. The
//   first is left out only if the second is that line sent again, and may be severe.
// - One object has several possible ends if stray bytes split a `*/`, which may or may not end its
//   comment. The longest is taken, unless only a shorter one may be severe.
import ./suspects

// These two keep the time in proportion to the line's length, however many braces it has. Only a
// line's first object may be deeper, and comments are followed only until the search has done that
// many times the work of reading the line.
const max_depth = 16
const max_passes = 64

const blank = ascii_set(" \t\r")

// A part of a line that's a JSON object, but for stray bytes, NaN, comments or trailing commas.
pub data Object { start: Size, end: Size, may_be_severe: Bool }

// ## Which objects to take

// Passes on each object that may have been sent as a line. `pause` is called as the search goes on.
pub fn each_object<E>(line: [u8], pause: fn() fails E, handle: fn(Object) fails E) {
  var search = Search.new(line)
  var next = search.next_object(pause)
  while next is some(object) {
    (inside, following) = search.go_through(object, pause)
    if following is some(rival) and rival.start < object.end {
      if not is_sent_again(object, rival, line) { handle(object) }
      for each in inside { handle(each) }
    } else {
      handle(object)
    }

    next = following
  }
}

// Whether a severe crack starts just as an earlier object did, so that it needs only one alert.
fn is_sent_again(earlier: Object, later: Object, line: [u8]) -> Bool {
  later.may_be_severe and line[later.start..].starts_with(line[earlier.start..later.start])
}

// ## Trying each brace

// Every `{` before `at` has been tried. Comments are followed until `budget` bytes have been read.
type Search { line: [u8], at: Size, budget: Int }

fn Search.new(line: [u8]) -> Search { Search { line, at: 0, budget: max_passes * line.size } }

// Objects come in the order that they start.
fn Search.next_object<E>(edit self, pause: fn() fails E) -> Object? {
  while @line[@at..].find('{') is some(offset) {
    pause()
    depth_limit = if @at == 0 { Int.max_value() } else { max_depth }
    found = object_at(@line, @at + offset, depth_limit, edit @budget)
    @at += offset + 1
    if found is not none { return found }
  }

  none
}

// Returns the objects that end before `outer` does, up to the first that doesn't, and that one.
fn Search.go_through<E>(edit self, outer: Object, pause: fn() fails E) -> (List<Object>, Object?) {
  var inside = List<Object>()
  while @next_object(pause) is some(object) {
    if object.end >= outer.end { return (inside, object) }
    inside.push(object)
  }

  (inside, none)
}

// Chooses among the ways to read an object that starts here.
fn object_at(line: [u8], start: Size, depth_limit: Int, edit budget: Int) -> Object? {
  var reader = Reader.new(line, start, depth_limit)
  var chosen: Object? = none, furthest = start
  while reader.untried.pop() is some(cursor) {
    end = reader.read_to_end(cursor, edit budget) else continue
    if end <= furthest or is_part_of_something_else(line, end) { continue }

    judgement = suspects.judge(reader.json)
    if judgement is :not_json { continue }
    furthest = end
    may_be_severe = judgement is :may_be_severe
    if may_be_severe or chosen?.may_be_severe != true {
      chosen = Object { start, end, may_be_severe }
    }
  }

  chosen
}

// What follows an object can show that it wasn't sent as a line.
fn is_part_of_something_else(line: [u8], end: Size) -> Bool {
  line.get(line.skip(end, blank)) is some(',' | '}' | ']')
}

// ## Reading one object

// `json` is what has been read, without its comments and stray bytes. `untried` has the places from
// which the object can be read in another way.
type Reader { line: [u8], depth_limit: Int, json: List<u8>, untried: List<Cursor> }

// Where to go on reading an object from, with `kept` bytes of its JSON so far.
data Cursor { at: Size, context: Context, depth: Int, kept: Size }

fn Reader.new(line: [u8], start: Size, depth_limit: Int) -> Reader {
  first = Cursor { at: start, context: :plain, depth: 0, kept: 0 }
  Reader { line, depth_limit, json: [], untried: [first] }
}

// Returns where the object ends, or none if it doesn't when it's read this way.
fn Reader.read_to_end(edit self, from: Cursor, edit budget: Int) -> Size? {
  @json.truncate(from.kept)
  var context = from.context, depth = from.depth
  for at in from.at..@line.size {
    budget -= 1
    if context is :comment and budget < 0 { return none }
    byte = @line[at]
    if is_stray(byte) { continue }

    next = try context_after(context, byte)
    if context is :star and next is :plain {
      @end_comment(at, depth)
    } else if next is :plain | :quoted | :escaped {
      @json.push(byte)
    }

    if context is :plain and byte == '{' {
      depth += 1
      if depth > @depth_limit { return none }
    } else if context is :plain and byte == '}' {
      depth -= 1
      if depth == 0 { return at + 1 }
    }

    context = next
  }

  none
}

// `at` is the comment's last `/`. Stray bytes before it may be the comment's own, as in `2*½/3`, so
// the comment may also go on.
fn Reader.end_comment(edit self, at: Size, depth: Int) {
  if @line[at - 1] != '*' {
    @untried.push(Cursor { at: at + 1, context: :comment, depth, kept: @json.size })
  }

  @json.push(' ')
}

fn is_stray(byte: u8) -> Bool { byte is not ' '..='~' }

// What the next byte is in. `slash` and `star` follow the first half of a `/*` or a `*/`.
type Context = plain | quoted | escaped | slash | comment | star

// Gives none if the object can't be whole, as when a `//` comments out the rest of the line.
table context_after(context: Context, byte: u8) -> Context? {
  :plain            | '"'  => :quoted
  :plain            | '/'  => :slash
  :plain            | '\\' => none
  :plain            | _    => :plain
  :quoted           | '"'  => :plain
  :quoted           | '\\' => :escaped
  :quoted           | _    => :quoted
  :escaped          | _    => :quoted
  :slash            | '*'  => :comment
  :slash            | _    => none
  :star             | '/'  => :plain
  :comment or :star | '*'  => :star
  :comment or :star | _    => :comment
}

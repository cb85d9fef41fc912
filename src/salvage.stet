// Finds the whole objects in a line that can't be read as an observation. An upload that breaks off
// leaves no line ending, so whatever is sent next onto that file joins the broken line.

// This keeps the time in proportion to the line's length, however many braces it has.
const max_depth = 16

const blank = ascii_set(" \t\r")

// A line without what may come before or after its JSON.
pub fn trim(line: [u8]) -> [u8] { (line.strip_prefix("\u{FEFF}") else line).trim() }

// Returns what may be a whole object that begins at `start` of a trimmed line.
pub fn object_at(line: [u8], start: Size) -> [u8]? {
  end = end_of_object(line, start) else {
    // An object that has a line to itself may be of any depth.
    return if start == 0 and line.ends_with("}") { line } else { none }
  }

  // This one is a part of something else, and wasn't sent as a line.
  if line.get(line.skip(end, blank)) is some(',' | '}' | ']') { return none }

  line[start..end]
}

fn end_of_object(line: [u8], start: Size) -> Size? {
  var depth = 0, is_quoted = false, is_escaped = false
  for at in start..line.size {
    match line[at] {
      _ if is_escaped => is_escaped = false
      '\\' if is_quoted => is_escaped = true
      '"' => is_quoted = not is_quoted
      _ if is_quoted => {}
      '\\' => return none
      '{' => depth += 1
      '}' => depth -= 1
      else => {}
    }

    if depth == 0 { return at + 1 }
    if depth > max_depth { return none }
  }

  none
}

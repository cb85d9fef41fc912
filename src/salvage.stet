// Finds the whole observations in a line that can't be read as one. An upload that breaks off
// leaves no line ending, so whatever is sent next onto that file joins the broken line.
import ./observations { Observation, RunId }

// This keeps the time in proportion to the line's length, however many braces it has.
const max_depth = 16

const blank = ascii_set(" \t\r")

// `end` is the position just after the observation's text.
pub data Salvaged { id: RunId, observation: Observation, end: Size }

// Returns the observation that begins at `start`, if there's a whole one.
pub fn observation_at(line: [u8], start: Size) -> Salvaged? {
  end = try end_of_object(line, start)

  // This one is a part of something else, and wasn't sent as a line.
  if line.get(line.skip(end, blank)) is some(',' | '}' | ']') { return none }

  (id, observation) = observations.parse_line(line[start..end]) catch _ { return none }
  Salvaged { id, observation, end }
}

fn end_of_object(line: [u8], start: Size) -> Size? {
  var depth = 0, is_quoted = false, is_escaped = false
  for at in start..line.size {
    match line[at] {
      _ if is_escaped => is_escaped = false
      '\\' if is_quoted => is_escaped = true
      '"' => is_quoted = not is_quoted
      _ if is_quoted => {}
      '\\' => return none
      '{' => depth += 1
      '}' => depth -= 1
      else => {}
    }

    if depth == 0 { return at + 1 }
    if depth > max_depth { return none }
  }

  none
}

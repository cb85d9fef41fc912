// Cracks that can't be read as observations, and so can't be known to be mild.
import json

// `text` is the whole object as it was sent, and `reason` says why it can't be read.
pub data Suspect { text: List<u8>, reason: Text }

// Whether this is a JSON object that tells of a crack, and doesn't plainly give it a mild grade. If
// a name is repeated, either value may be the one that was meant.
pub fn may_be_severe(object: [u8]) -> Bool {
  // Most objects needn't be parsed again, as only an escape could hide the word.
  if not object.contains("crack") and not object.contains(`\u`) { return false }

  doc = parse(object.utf8_lossy()) else parse(without_noise(object)) else return false

  var is_crack = false, grades = List<json.Node>()
  for member in doc.root().as_object() else return false {
    if member.name == "type" and member.value.as_text() == "crack" { is_crack = true }
    if member.name == "grade" { grades.push(member.value) }
  }

  is_crack and (grades.is_empty() or not grades.all(is_mild))
}

fn parse(text: [u8]) -> json.Doc? {
  json.parse_with(text, json.Options { allow_duplicates: true, keep_deeper_raw: true }) catch _ {
    none
  }
}

// A stray byte, a NaN or a comma too many doesn't stop an object from being whole.
fn without_noise(object: [u8]) -> List<u8> {
  json.make_strict(object.filter(byte => byte is ' '..='~'), :null)
}

fn is_mild(grade: json.Node) -> Bool {
  :number(digits) = grade.value() else return false
  [1, 2, 3].any(mild => json.Number.of(digits)?.compare(json.Number.from_int(mild)) == 0)
}

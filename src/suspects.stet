// Cracks that can't be read as observations, and so can't be known to be mild.
import json

// `text` is the whole object as it was sent, and `reason` says why it can't be read.
pub data Suspect { text: List<u8>, reason: Text }

pub type Judgement = not_json | harmless | may_be_severe

// An object may be severe if it tells of a crack, and doesn't plainly give it a mild grade. If a
// name is repeated, either value may be the one that was meant.
pub fn judge(object: [u8]) -> Judgement {
  // A NaN or a comma too many doesn't stop an object from being whole.
  doc = parse(object) else parse(json.make_strict(object, :null)) else return :not_json

  var is_crack = false, grades = List<json.Node>()
  for member in doc.root().as_object() else return :not_json {
    if member.name == "type" and member.value.as_text() == "crack" { is_crack = true }
    if member.name == "grade" { grades.push(member.value) }
  }

  is_plainly_mild = not grades.is_empty() and grades.all(is_mild)
  if is_crack and not is_plainly_mild { :may_be_severe } else { :harmless }
}

// Only the object's own members matter, so what's deeper is checked but takes no memory.
fn parse(text: [u8]) -> json.Doc? {
  options = json.Options { allow_duplicates: true, max_depth: 1, keep_deeper_raw: true }
  json.parse_with(text, options) catch _ { none }
}

fn is_mild(grade: json.Node) -> Bool {
  :number(digits) = grade.value() else return false
  [1, 2, 3].any(mild => json.Number.of(digits)?.compare(json.Number.from_int(mild)) == 0)
}

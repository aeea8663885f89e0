// Reads a lesson from a file, which may have been edited by hand.
import json { Json }
import ./booking { Booking }
import ./direction
import ./lesson { Lesson }
import ./ports { Port }
import ./wording

// What can be said of why a file won't open. For most faults, that's nothing. `misrouted` has the
// numbers of the containers that are bound for no later port.
pub data Refusal { unknown_field: Text?, misrouted: List<Int> }

// The file opens with all that it says, or not at all.
pub fn read(file: Str) -> Lesson {
  doc = parse(file) else fail Refusal { unknown_field: none, misrouted: misrouted_in(file) }

  // `json.decode_strict` would stop at some other fault first, and refuse a weight of 27.0.
  unknown_field = unknown_under("", doc.root())
  if unknown_field is none and json.try_decode<Lesson>(file) is some(opened) { return opened }
  fail Refusal { unknown_field, misrouted: misrouted_in(file) }
}

pub fn Refusal.describe(self) -> Text {
  var notice = "That file isn’t a lesson that this page can build."
  if @unknown_field is some(name) {
    notice.add(" It has an unknown field, “{direction.isolated(name.first_bytes(100))}”.")
  }

  if wording.say_of(@misrouted, "is", "are") is some(subject) {
    notice.add(" {subject} bound for no later port.")
  }

  notice
}

fn parse(file: Str) -> json.Doc? {
  options = json.Options { allow_duplicates: true, keep_deeper_raw: true }
  json.parse_with(file, options) catch _ { return none }
}

// The fields that can be inside the one with this name. The lesson itself has no name.
table fields_under(name: Str) -> Str {
  ""      => "title brief home route stow"
  "route" => "mark name"
  "stow"  => "bays boxes later"
  "bays"  => "rows hold_tiers deck_tiers split"
  "boxes" => "number port tonnes slot height"
  "slot"  => "bay row level tier span"
  "later" => "number from port tonnes place turn height"
  "place" => "bay row level span"
  else    => ""
}

fn unknown_under(name: Str, node: json.Node) -> Text? {
  match node.value() {
    :list(items) => for item in items {
      if unknown_under(name, item) is some(found) { return found }
    }
    :object(members) => for member in members {
      if not fields_under(name).words().list().has(member.name) { return member.name }
      if unknown_under(member.name, member.value) is some(found) { return found }
    }
    else => {}
  }

  none
}

// Just enough of a file to say which containers it was refused for.
data Draft { route: List<Port>, stow: DraftStow }
data DraftStow { later: List<Booking> }

Draft is Json
DraftStow is Json

fn misrouted_in(file: Str) -> List<Int> {
  draft = json.try_decode<Draft>(file) else return []
  lesson.misrouted(draft.stow.later, draft.route)
}

// Reads a lesson from a file, which may have been edited by hand.
import json
import ./lesson { Lesson }

// The file opens with all that it says, or not at all.
pub fn read(file: Str) -> Lesson? {
  doc = try parse(file)
  if unknown_under("", doc.root()) is not none { return none }
  json.try_decode<Lesson>(file)
}

// `json.decode_strict` would stop at some other fault first, and refuse a weight of 27.0.
pub fn unknown_field(file: Str) -> Text? { unknown_under("", (try parse(file)).root()) }

fn parse(file: Str) -> json.Doc? {
  options = json.Options { allow_duplicates: true, keep_deeper_raw: true }
  json.parse_with(file, options) catch _ { return none }
}

// The fields that can be inside the one with this name. The lesson itself has no name.
table fields_under(name: Str) -> Str {
  ""      => "title brief home route stow"
  "route" => "mark name"
  "stow"  => "bays boxes later"
  "bays"  => "rows hold_tiers deck_tiers split"
  "boxes" => "number port tonnes slot height"
  "slot"  => "bay row level tier span"
  "later" => "number from port tonnes place turn height"
  "place" => "bay row level span"
  else    => ""
}

fn unknown_under(name: Str, node: json.Node) -> Text? {
  match node.value() {
    :list(items) => for item in items {
      if unknown_under(name, item) is some(found) { return found }
    }
    :object(members) => for member in members {
      if not fields_under(name).words().list().has(member.name) { return member.name }
      if unknown_under(member.name, member.value) is some(found) { return found }
    }
    else => {}
  }

  none
}

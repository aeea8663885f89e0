// The ports of a voyage.
import json { Json }
import unicode
import ./direction

// A port is known by its mark, so that it can be renamed or moved without touching its cargo. Each
// mark has a shape as well as a colour, for printers that have only black ink.
pub table Mark | label: Str | ink: Literal | tint: Literal {
  disc         | "Disc"     | "#9c2f22"    | "#eab3a2"
  triangle     | "Triangle" | "#1f4e79"    | "#a9c6dc"
  square       | "Square"   | "#75560a"    | "#ecd284"
  diamond      | "Diamond"  | "#2f5d34"    | "#b3cca0"
  star         | "Star"     | "#62386e"    | "#d0b6d6"
  cross        | "Cross"    | "#3a3733"    | "#cfcac0"
}

pub const max_name_length = 18

pub type Name = Text where it.char_count() <= max_name_length

pub data Port { key mark: Mark, name: Name }

Mark is Json
Port is Json

// What's written beside a port's mark. With no mark beside it, use `Lesson.port_name`, since two
// calls may have the same label. A port whose name was left blank is called after its mark.
pub fn Port.label(self) -> Text {
  name = unicode.trim(@name)
  if name.is_empty() { "Port {@mark.label}" } else { direction.isolated(name) }
}

pub fn Port.label_and_mark(self) -> Text { "{@label()} ({@mark.name})" }

// Whether two names look the same once they're printed.
pub fn read_alike(a: Str, b: Str) -> Bool { as_printed(a) == as_printed(b) }

fn as_printed(name: Str) -> Text {
  var visible = ""
  for letter in name.chars {
    if not unicode.is_default_ignorable(letter) { visible.push_char(letter) }
  }

  unicode.nfc(unicode.words(visible).join(" "))
}

expect Port { mark: :star, name: " Oban " }.label() == "Oban"
expect Port { mark: :star, name: "  " }.label() == "Port Star"

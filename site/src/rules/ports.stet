// The ports of a voyage.
import json { Json }

// A port is known by its mark, so that it can be renamed or moved without touching its cargo. Each
// mark has a shape as well as a colour, for printers that have only black ink.
pub table Mark | label: Str | ink: Literal | tint: Literal {
  disc         | "Disc"     | "#9c2f22"    | "#eab3a2"
  triangle     | "Triangle" | "#1f4e79"    | "#a9c6dc"
  square       | "Square"   | "#75560a"    | "#ecd284"
  diamond      | "Diamond"  | "#2f5d34"    | "#b3cca0"
  star         | "Star"     | "#62386e"    | "#d0b6d6"
  cross        | "Cross"    | "#3a3733"    | "#cfcac0"
}

pub const max_name_length = 18

pub type Name = Text where it.char_count() <= max_name_length

// The name is as it was typed, and may be blank. naming.stet has what to show.
pub data Port { key mark: Mark, name: Name }

Mark is Json
Port is Json

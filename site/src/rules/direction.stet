// Keeps a name that's written from right to left from reordering the words around it.

const opening = "\u{2068}"
const closing = "\u{2069}"

// Wraps a name in Unicode's invisible isolates, within which it takes its own direction. Unlike
// markup, they also work in a list's options, a hover text, a notice and a drawing. A name that
// needs none is left as it is.
pub fn isolated(name: Str) -> Text {
  if not name.chars.list().any(can_reorder) { return name }

  // An isolate of the name's own, or the end of a paragraph, would let the rest of it out.
  var inner = ""
  for letter in name.chars {
    if ends_paragraph(letter) {
      inner.push(' ')
    } else if not is_isolate(letter) {
      inner.push_char(letter)
    }
  }

  "{opening}{inner}{closing}"
}

pub fn is_isolate(letter: Char) -> Bool { Int(letter) is 0x2066..=0x2069 }

fn ends_paragraph(letter: Char) -> Bool { Int(letter) is 0x0a | 0x0d | 0x1c..=0x1e | 0x85 | 0x2029 }

// Unicode's blocks for right-to-left scripts, and then its characters that steer text.
fn can_reorder(letter: Char) -> Bool {
  Int(letter) is 0x590..=0x8ff | 0xfb1d..=0xfdff | 0xfe70..=0xfefc
    or Int(letter) is 0x10800..=0x10fff | 0x1e800..=0x1efff
    or Int(letter) is 0x200f | 0x202a..=0x202e
    or is_isolate(letter)
}

expect isolated("Málaga 2") == "Málaga 2" and isolated("上海") == "上海"
expect isolated("Port חיפה") == "\u{2068}Port חיפה\u{2069}"
expect isolated("a\u{2069}b\nc") == "\u{2068}ab c\u{2069}"

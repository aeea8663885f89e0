// What a port is called, on screen and on paper. Two calls may have the same name, so there are two
// ways to name one. Use `beside_mark` where its mark is drawn, and `in_words` everywhere else.
import unicode
import ./direction
import ./lesson { Lesson }
import ./ports { Mark, Port }

// A port whose name was left blank is called after its mark.
pub fn beside_mark(port: Port) -> Text { typed_or(port.name, "Port {port.mark.label}") }

// Names a call, as "Bergen (square)" if there's another Bergen. The home port has no mark, so none
// stands for it.
pub fn in_words(lesson: Lesson, mark: Mark?) -> Text {
  port = lesson.port(mark else return typed_or(lesson.home, "the home port"))
  if has_namesake(lesson, port) { with_mark_spelt_out(port) } else { beside_mark(port) }
}

fn typed_or(typed: Str, fallback: Str) -> Text {
  name = unicode.trim(typed)
  if name.is_empty() { fallback } else { direction.isolated(name) }
}

fn with_mark_spelt_out(port: Port) -> Text { "{beside_mark(port)} ({port.mark.name})" }

fn has_namesake(lesson: Lesson, port: Port) -> Bool {
  name = beside_mark(port)
  for other in lesson.route {
    if other.mark == port.mark { continue }
    if read_alike(name, beside_mark(other)) { return true }

    // She may have typed "Bergen (square)" herself.
    if read_alike(name, with_mark_spelt_out(other)) and has_namesake(lesson, other) { return true }
  }

  read_alike(name, in_words(lesson, none))
}

// Whether two names look the same once they're printed.
fn read_alike(a: Str, b: Str) -> Bool { as_printed(a) == as_printed(b) }

fn as_printed(name: Str) -> Text {
  var visible = ""
  for letter in name.chars {
    if not unicode.is_default_ignorable(letter) { visible.push_char(letter) }
  }

  unicode.nfc(unicode.words(visible).join(" "))
}

expect beside_mark(Port { mark: :star, name: " Oban " }) == "Oban"
expect beside_mark(Port { mark: :star, name: "  " }) == "Port Star"

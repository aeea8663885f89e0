import ./helpers { roomy, stow_of }

// Names that could be taken for one another, as they're typed and as a student sees them.
table Spelling  | typed: Str             | seen: Str {
  plain         | "Bergen"               | "Bergen"
  padded        | " Bergen "             | "Bergen"
  pasted        | "Ber\u{ad}gen\u{200e}" | "Bergen"
  capitals      | "BERGEN"               | "BERGEN"
  with_disc     | "Bergen (disc)"        | "Bergen (disc)"
  with_square   | "Bergen (square)"      | "Bergen (square)"
  one_space     | "Port Disc"            | "Port Disc"
  two_spaces    | "Port  Disc"           | "Port Disc"
  fixed_space   | "Port\u{a0}Disc"       | "Port Disc"
  whole_accent  | "M\u{e1}laga"          | "M\u{e1}laga"
  loose_accent  | "Ma\u{301}laga"        | "M\u{e1}laga"
  home_fallback | "the home port"        | "the home port"
  blank         | ""                     | ""
}

fn as_seen(name: Str) -> Text {
  var seen = Text(name)
  for it in Spelling.all {
    if it.typed != it.seen { seen = seen.replace(it.typed, it.seen) }
  }

  seen
}

test "no two calls read alike, and only one that could be mistaken has its mark in words" (
  home: Spelling,
  calls: [Spelling; 4],
) {
  route = List.filled_by(4, i => Port { mark: Mark.all[i], name: calls[i].typed })
  shown = Lesson.of("", "", home.typed, route, stow_of([roomy], [])) else panic("it has no route")
  home_seen = if home == :blank { "the home port" } else { home.seen }
  expect as_seen(in_words(shown, none)) == home_seen

  named = route.map(port => as_seen(in_words(shown, port.mark)))
  expect Set.of(named).size == 4
  own = route.map(port => as_seen(beside_mark(port)))
  for i, port in route {
    others = [home_seen] + own[..i] + own[i + 1..] + named[..i] + named[i + 1..]
    expect named[i] == (if others.has(own[i]) { "{own[i]} ({port.mark.name})" } else { own[i] })
  }
}

import ./helpers { baltic, kiel, oslo, riga, roomy, stack, stow_of }
import ./samples

test "a removed port's cargo goes to the next port, or to the one before the last" {
  var changed = copy samples.odd_pair
  changed.remove_port(:disc)
  expect changed.stow.boxes.count(box => box.port == :triangle) == 4 + 3
  changed.remove_port(:square)
  expect changed.stow.boxes.count(box => box.port == :triangle) == 11
  changed.remove_port(:triangle)
  expect changed.route.map(port => port.label()) == ["Mombasa"]
}

test "a new port takes a free mark, while there is one" {
  var changed = copy samples.buried_box
  changed.remove_port(:disc)
  for _ in 0..9 { changed.add_port() }
  expect changed.route.map(port => port.mark)
    == [:triangle, :disc, :square, :diamond, :star, :cross]
}

test "cargo for a port that's off the route is refused" {
  var changed = copy samples.empty_ship
  changed.change_stow(stow => stow.place(stow.open_slots(:long)[0], :star, 10))
  expect changed == samples.empty_ship
}

test "later cargo is refused unless it's bound for a later port" {
  original = baltic([roomy], [], [])
  var changed = copy original
  (from, port) = each((oslo, oslo), (riga, oslo), (oslo, Mark.star), (Mark.star, kiel))
  changed.change_stow(stow => stow.book(from, stack(:hold, 0, :whole), port, 10))
  expect changed == original
}

// Names that could be taken for one another, as they're typed and as a student sees them.
table Spelling  | typed: Str             | seen: Str {
  plain         | "Bergen"               | "Bergen"
  padded        | " Bergen "             | "Bergen"
  pasted        | "Ber\u{ad}gen\u{200e}" | "Bergen"
  capitals      | "BERGEN"               | "BERGEN"
  with_disc     | "Bergen (disc)"        | "Bergen (disc)"
  with_square   | "Bergen (square)"      | "Bergen (square)"
  one_space     | "Port Disc"            | "Port Disc"
  two_spaces    | "Port  Disc"           | "Port Disc"
  fixed_space   | "Port\u{a0}Disc"       | "Port Disc"
  whole_accent  | "M\u{e1}laga"          | "M\u{e1}laga"
  loose_accent  | "Ma\u{301}laga"        | "M\u{e1}laga"
  home_fallback | "the home port"        | "the home port"
  blank         | ""                     | ""
}

fn as_seen(name: Str) -> Text {
  var seen = Text(name)
  for it in Spelling.all {
    if it.typed != it.seen { seen = seen.replace(it.typed, it.seen) }
  }

  seen
}

test "no two calls read alike, and only one that could be mistaken has its mark in words" (
  home: Spelling,
  calls: [Spelling; 4],
) {
  route = List.filled_by(4, i => Port { mark: Mark.all[i], name: calls[i].typed })
  shown = Lesson.of("", "", home.typed, route, stow_of([roomy], [])) else panic("it has no route")
  home_seen = if home == :blank { "the home port" } else { home.seen }
  expect as_seen(shown.loading_port_name(none)) == home_seen

  named = route.map(port => as_seen(shown.loading_port_name(port.mark)))
  expect Set.of(named).size == 4
  own = route.map(port => as_seen(port.label()))
  for i, port in route {
    others = [home_seen] + own[..i] + own[i + 1..] + named[..i] + named[i + 1..]
    expect named[i] == (if others.has(own[i]) { "{own[i]} ({port.mark.name})" } else { own[i] })
  }
}

import ./samples

test "a removed port's cargo goes to the next port, or to the one before the last" {
  var changed = copy samples.odd_pair
  changed.remove_port(:disc)
  expect changed.stow.boxes.count(box => box.port == :triangle) == 4 + 3
  changed.remove_port(:square)
  expect changed.stow.boxes.count(box => box.port == :triangle) == 11
  changed.remove_port(:triangle)
  expect changed.route.map(port => port.label()) == ["Mombasa"]
}

test "a new port takes a free mark, while there is one" {
  var changed = copy samples.buried_box
  changed.remove_port(:disc)
  for _ in 0..9 { changed.add_port() }
  expect changed.route.map(port => port.mark)
    == [:triangle, :disc, :square, :diamond, :star, :cross]
}

test "cargo for a port that's off the route is refused" {
  var changed = copy samples.empty_ship
  changed.change_stow(stow => stow.place(stow.open_slots(:long)[0], :star, 10))
  expect changed == samples.empty_ship
}

test "the edition follows the cargo and the route, but not the title" {
  var changed = copy samples.buried_box
  changed.title = "Another"
  expect changed.edition() == samples.buried_box.edition()
  changed.change_route(route => route.reverse())
  reversed = changed.edition()
  changed.change_stow(stow => stow.remove(7))
  expect Set.of([samples.buried_box.edition(), reversed, changed.edition()]).size == 3
}

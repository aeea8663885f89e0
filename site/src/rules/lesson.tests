import ./helpers { baltic, kiel, oslo, riga, roomy, stack }
import ./samples

test "a removed port's cargo goes to the next port, or to the one before the last" {
  var changed = copy samples.odd_pair
  changed.remove_port(:disc)
  expect changed.stow.home_cargo.count(box => box.port == :triangle) == 4 + 3
  changed.remove_port(:square)
  expect changed.stow.home_cargo.count(box => box.port == :triangle) == 11
  changed.remove_port(:triangle)
  expect changed.route.map(port => Text(port.name)) == ["Mombasa"]
}

test "a new port takes a free mark, while there is one" {
  var changed = copy samples.buried_box
  changed.remove_port(:disc)
  for _ in 0..9 { changed.add_port() }
  expect changed.route.map(port => port.mark)
    == [:triangle, :disc, :square, :diamond, :star, :cross]
}

test "cargo for a port that's off the route is refused" {
  var changed = copy samples.empty_ship
  changed.change_stow(stow => stow.place(stow.open_slots(:long)[0], :star, 10))
  expect changed == samples.empty_ship
}

test "later cargo is refused unless it's bound for a later port" {
  original = baltic([roomy], [], [])
  var changed = copy original
  (from, port) = each((oslo, oslo), (riga, oslo), (oslo, Mark.star), (Mark.star, kiel))
  changed.change_stow(stow => stow.book(from, stack(:hold, 0, :whole), port, 10))
  expect changed == original
}

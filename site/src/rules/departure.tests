import ./helpers {
  at, baltic, busy_oslo, crowded_stow, kiel, levelled_at_oslo, one_row, oslo, riga, stack,
  with_later_cargo,
}
import ./lesson { Lesson }
import ./ports { Port }

fn from_oslo(shown: Lesson) -> Departure {
  Departure(shown.stow, voyage.sail(shown.stow, shown.route[..1]))
}

test "she sails with earlier cargo too, but only the port's own can be changed" {
  sailing = from_oslo(busy_oslo())
  expect sailing.aboard.map(box => box.number).sorted() == [2, 3, 4, 5] and sailing.tonnes() == 40
  expect sailing.own_cargo().map(box => box.number) == [4, 5]
}

test "a new short container isn't trapped by the long one that it levels" {
  sailing = from_oslo(levelled_at_oslo())
  expect sailing.topmost_over(sailing.loaded[0]) is none
}

test "a container that was shut out can be moved to the last turn of its own stack" {
  spans: List<ship.Span> = [:fore, :whole, :aft]
  var shown = baltic([one_row], [], spans.map(span => (oslo, stack(:hold, 0, span), kiel)))
  sailing = from_oslo(shown)
  expect sailing.moves_for(sailing.shut_out[0])
    == [at(:hold, 0, 1, :whole), at(:deck, 0, 0, :whole)]
  shown.change_stow(it => it.move(2, at(:hold, 0, 1, :whole)))
  expect from_oslo(shown).loaded.map(box => box.number) == [1, 3, 2]
}

test "containers from different ports can't be swapped" {
  later = [oslo, riga].map(from => (from, stack(:deck, 0, :whole), kiel))
  var cargo = baltic([one_row], [(at(:hold, 0, 0, :whole), kiel)], later).stow
  expect cargo.consignments().map(it => it.number) == [1, 2, 3]
  expect not cargo.swap(1, 2) and not cargo.swap(2, 3)
}

test "a swap changes two containers' places aboard or ashore, and no other's" (seed: u32) {
  var cargo = with_later_cargo(crowded_stow(seed), seed)
  route = [Port { mark: oslo, name: "" }]
  before = Departure(cargo, voyage.sail(cargo, route))
  a = before.own_cargo().first() else return
  b = before.own_cargo().last_where(it => it.length() == a.length()) else panic("a is one")
  expect cargo.swap(a.number, b.number)
  after = Departure(cargo, voyage.sail(cargo, route))
  expect after.aboard == before.aboard.map(box => {
    other = if box == a { b } else if box == b { a } else { box }
    Container { ..other, slot: box.slot }
  })
}

import ./departure { Departure }
import ./helpers { at, high_cubes, kiel, oslo, riga, roomy, stack, stow_of }

test "a long container needs two short ones under it" {
  var cargo = stow_of([roomy], [(at(:hold, 0, 0, :fore), :disc)])
  expect not cargo.place(at(:hold, 0, 1, :whole), :disc, 10)
  expect not cargo.place(at(:hold, 0, 0, :whole), :disc, 10)
  expect cargo.place(at(:hold, 0, 0, :aft), :disc, 10)
  expect cargo.place(at(:hold, 0, 1, :whole), :disc, 10)
}

test "a container can't stand on a longer one, in the air or outside the ship" {
  var cargo = stow_of([roomy], [(at(:deck, 0, 0, :whole), :disc)])
  expect not cargo.place(at(:deck, 0, 1, :fore), :disc, 10)
  expect not cargo.place(at(:deck, 1, 1, :whole), :disc, 10)
  expect not cargo.place(at(:hold, 0, 1, :whole), :disc, 10)
  expect not cargo.place(at(:deck, 3, 0, :whole), :disc, 10)
  expect not cargo.place(at(:deck, 0, 0, :whole, bay: 1), :disc, 10)
}

test "a buried container can be swapped, but not moved or removed" {
  var cargo = stow_of([roomy], [(at(:hold, 0, 0, :whole), :disc), (at(:hold, 0, 1, :whole), :star)])
  (lower, upper) = (cargo.home_cargo[0], cargo.home_cargo[1])
  home = Departure(cargo, [])
  expect home.topmost_over(lower) == upper and home.topmost_over(upper) is none
  expect home.moves_for(lower).is_empty() and home.moves_for(upper).size == 5
  expect not cargo.remove(1)
  expect cargo.swap(1, 2) and cargo.remove(1)
}

test "containers of different lengths can't be swapped" {
  var cargo = stow_of([roomy], [(at(:hold, 0, 0, :whole), :disc), (at(:hold, 1, 0, :aft), :star)])
  expect not cargo.swap(1, 2)
}

test "a number that has been freed is used again" {
  var cargo = stow_of([roomy], [(at(:hold, 0, 0, :fore), :disc), (at(:hold, 0, 0, :aft), :disc)])
  expect cargo.remove(1) and cargo.place(at(:deck, 0, 0, :whole), :star, 10)
  expect cargo.home_cargo.map(box => (box.number, box.port)) == [(1, :star), (2, :disc)]
}

test "any reshaping is accepted, and keeps just the containers that still fit" (bay: Bay) {
  full = ship.slots([roomy]).filter(slot => slot.span == :whole)
  var cargo = stow_of([roomy], full.map(slot => (slot, Mark.disc)))
  expect cargo.reshape_bay(0, bay)
  expect cargo.home_cargo.size == min(bay.rows, 3) * (bay.hold_tiers + bay.deck_tiers)
}

test "removing a bay moves the later ones up, but the last bay stays" {
  var cargo = stow_of(
    [roomy, roomy],
    [(at(:hold, 0, 0, :whole), :disc), (at(:deck, 2, 0, :aft, bay: 1), :star)],
  )
  expect cargo.remove_bay(0)
  expect cargo.home_cargo.map(box => (box.number, box.slot)) == [(2, at(:deck, 2, 0, :aft))]
  expect not cargo.remove_bay(0)
}

test "saved cargo that couldn't be built isn't read" {
  text = json.encode(stow_of([roomy], [(at(:hold, 0, 0, :whole), :disc)]))
  expect json.try_decode<Stow>(text) is not none
  expect json.try_decode<Stow>(text.replace(`"tier":0`, `"tier":1`)) is none
}

test "home cargo and later cargo share one run of numbers" {
  var cargo = stow_of([roomy], [])
  for _ in 0..2 { expect cargo.book(oslo, stack(:hold, 0, :whole), riga, 10) }
  expect cargo.place(at(:hold, 0, 0, :whole), riga, 10)
  expect cargo.remove(1) and cargo.place(at(:hold, 1, 0, :whole), riga, 10)
  expect cargo.book(oslo, stack(:deck, 0, :whole), riga, 10)
  expect cargo.consignments().map(box => box.number) == [1, 3, 2, 4]
}

test "a port loads the holds before the deck, and each stack in turn whatever the numbers" {
  var cargo = stow_of([roomy, roomy], [(at(:hold, 0, 0, :whole), oslo)])
  for place in [
    stack(:deck, 0, :whole),
    stack(:hold, 0, :whole, bay: 1),
    stack(:hold, 2, :aft),
    stack(:hold, 1, :whole),
  ] {
    expect cargo.book(oslo, place, riga, 10)
  }

  expect cargo.book(riga, stack(:hold, 0, :whole), kiel, 10)
  expect cargo.remove(1) and cargo.book(oslo, stack(:hold, 2, :fore), riga, 10)
  expect cargo.new_cargo_at(oslo).map(box => box.number) == [5, 4, 1, 3, 2]
}

test "a move or a swap keeps the other turns in order, even if a file's are tied or huge" {
  var cargo = stow_of([roomy], [])
  for _ in 0..3 { expect cargo.book(oslo, stack(:hold, 0, :whole), riga, 10) }
  turn = each(0, -5, Int.max_value())
  expect cargo.rearrange(cargo.bays, [], cargo.later_cargo.map(it => Booking { ..it, turn }))
  var moved = copy cargo
  expect moved.move(1, at(:hold, 0, 0, :whole)) and cargo.swap(1, 3)
  expect moved.later_cargo.map(it => (it.number, it.turn)) == [(1, 2), (2, 0), (3, 1)]
  expect cargo.later_cargo.map(it => (it.number, it.turn)) == [(1, 2), (2, 1), (3, 0)]
}

test "later cargo goes with its row, but outlasts any change to the tiers or lids" (bay: Bay) {
  var cargo = stow_of([roomy], [])
  for slot in ship.slots([roomy]) { expect cargo.book(oslo, slot.place(), riga, 10) }
  kept = cargo.later_cargo.filter(it => it.place.row < bay.rows)
  expect cargo.reshape_bay(0, bay) and cargo.later_cargo == kept
}

test "later cargo goes with its bay, or moves up with it" {
  var cargo = stow_of([roomy, roomy, roomy], [])
  for bay in 0..3 {
    expect cargo.book(oslo, stack(:deck, 0, :aft, bay: bay), riga, 10)
  }

  expect cargo.remove_bay(1) and cargo.add_bay()
  expect cargo.later_cargo.map(it => (it.number, it.place.bay)) == [(1, 0), (3, 1)]
}

test "no port takes a container past the three hundredth, and nor does a file" {
  var cargo = stow_of([roomy], [(at(:hold, 0, 0, :whole), oslo)])
  for _ in 0..299 { expect cargo.book(oslo, stack(:hold, 0, :whole), riga, 10) }
  expect not cargo.book(riga, stack(:hold, 1, :whole), kiel, 10)
  expect not cargo.place(at(:hold, 1, 0, :whole), riga, 10)

  (text, extra) = (json.encode(cargo), json.encode(Booking { ..cargo.later_cargo[0], number: 301 }))
  expect json.try_decode<Stow>(text) == cargo
  expect json.try_decode<Stow>(text.replace(`"later":[`, `"later":[` + extra + ",")) is none
}

test "saved later cargo isn't read if it's outside the ship, or shares a number" {
  var cargo = stow_of([roomy], [(at(:hold, 0, 0, :whole), oslo)])
  for _ in 0..2 { expect cargo.book(oslo, stack(:hold, 2, :whole), riga, 10) }
  (sound, damaged) = each(
    (`"row":2`, `"row":3`),
    (`"place":{"bay":0`, `"place":{"bay":1`),
    (`"number":3`, `"number":1`),
    (`"number":3`, `"number":2`),
  )
  expect json.try_decode<Stow>(json.encode(cargo).replace(sound, damaged)) is none
}

test "a high cube stays one as it's relabelled, swapped and moved, at home or at a port of call" {
  var cargo = stow_of([roomy], [])
  is_later = each(false, true)
  for tier, height in [Height.high_cube, Height.ordinary] {
    slot = at(:hold, 0, tier, :whole)
    expect if is_later {
      cargo.book(oslo, slot.place(), riga, 10, height)
    } else {
      cargo.place(slot, riga, 10, height)
    }
  }

  expect cargo.relabel(1, kiel, 20) and cargo.swap(1, 2)
  expect cargo.move(1, at(:deck, 2, 0, :whole)) and high_cubes(cargo) == [1]
  expect cargo.set_height(1, :ordinary) and high_cubes(cargo).is_empty()
}

test "a short container can't be made a high cube, and isn't read as one" {
  var cargo = stow_of([roomy], [(at(:hold, 0, 0, :whole), oslo), (at(:hold, 1, 0, :fore), oslo)])
  for span in [ship.Span.whole, ship.Span.aft] {
    expect cargo.book(oslo, stack(:deck, 0, span), riga, 10)
  }

  (number, is_long) = each((1, true), (2, false), (3, true), (4, false))
  file = json.encode(cargo)
    .replace(`"number":` + "{number},", `"height":"high_cube","number":` + "{number},")
  expect cargo.set_height(number, :high_cube) == is_long
  expect high_cubes(cargo).size == Int(is_long)
  expect json.try_decode<Stow>(file) == (if is_long { some(cargo) } else { none })
}

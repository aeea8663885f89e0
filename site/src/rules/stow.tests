import ./helpers { at, roomy, stow_of }

test "a long container needs two short ones under it" {
  var cargo = stow_of([roomy], [(at(:hold, 0, 0, :fore), :disc)])
  expect not cargo.place(at(:hold, 0, 1, :whole), :disc, 10)
  expect not cargo.place(at(:hold, 0, 0, :whole), :disc, 10)
  expect cargo.place(at(:hold, 0, 0, :aft), :disc, 10)
  expect cargo.place(at(:hold, 0, 1, :whole), :disc, 10)
}

test "a container can't stand on a longer one, in the air or outside the ship" {
  var cargo = stow_of([roomy], [(at(:deck, 0, 0, :whole), :disc)])
  expect not cargo.place(at(:deck, 0, 1, :fore), :disc, 10)
  expect not cargo.place(at(:deck, 1, 1, :whole), :disc, 10)
  expect not cargo.place(at(:hold, 0, 1, :whole), :disc, 10)
  expect not cargo.place(at(:deck, 3, 0, :whole), :disc, 10)
  expect not cargo.place(at(:deck, 0, 0, :whole, bay: 1), :disc, 10)
}

test "a buried container can be swapped, but not moved or removed" {
  var cargo = stow_of([roomy], [(at(:hold, 0, 0, :whole), :disc), (at(:hold, 0, 1, :whole), :star)])
  (lower, upper) = (cargo.boxes[0], cargo.boxes[1])
  expect cargo.topmost_over(lower) == upper and cargo.topmost_over(upper) is none
  expect cargo.moves_for(lower).is_empty() and cargo.moves_for(upper).size == 5
  expect not cargo.remove(1)
  expect cargo.swap(lower, upper) and cargo.remove(1)
}

test "containers of different lengths can't be swapped" {
  var cargo = stow_of([roomy], [(at(:hold, 0, 0, :whole), :disc), (at(:hold, 1, 0, :aft), :star)])
  (long, short) = (cargo.boxes[0], cargo.boxes[1])
  expect not cargo.swap(long, short)
}

test "a number that has been freed is used again" {
  var cargo = stow_of([roomy], [(at(:hold, 0, 0, :fore), :disc), (at(:hold, 0, 0, :aft), :disc)])
  expect cargo.remove(1) and cargo.place(at(:deck, 0, 0, :whole), :star, 10)
  expect cargo.boxes.map(box => (box.number, box.port)) == [(1, :star), (2, :disc)]
}

test "any reshaping is accepted, and keeps just the containers that still fit" (bay: Bay) {
  full = ship.slots([roomy]).filter(slot => slot.span == :whole)
  var cargo = stow_of([roomy], full.map(slot => (slot, Mark.disc)))
  expect cargo.reshape_bay(0, bay)
  expect cargo.boxes.size == min(bay.rows, 3) * (bay.hold_tiers + bay.deck_tiers)
}

test "removing a bay moves the later ones up, but the last bay stays" {
  var cargo = stow_of(
    [roomy, roomy],
    [(at(:hold, 0, 0, :whole), :disc), (at(:deck, 2, 0, :aft, bay: 1), :star)],
  )
  expect cargo.remove_bay(0)
  expect cargo.boxes.map(box => (box.number, box.slot)) == [(2, at(:deck, 2, 0, :aft))]
  expect not cargo.remove_bay(0)
}

test "saved cargo that couldn't be built isn't read" {
  text = json.encode(stow_of([roomy], [(at(:hold, 0, 0, :whole), :disc)]))
  expect json.try_decode<Stow>(text) is not none
  expect json.try_decode<Stow>(text.replace(`"tier":0`, `"tier":1`)) is none
}

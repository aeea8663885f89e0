import ./helpers {
  at, baltic, buried_at_oslo, busy_oslo, crowded_stow, four_ports, kiel, levelled_at_oslo, low_deck,
  one_row, oslo, random_stow, riga, roomy, shut_out_at_oslo, stack, stow_of, tilting_cargo,
  with_high_cubes, with_later_cargo,
}
import ./lesson { Lesson }
import ./tabletop { Tabletop }

test "a container on a lid is shifted each time that the lid is opened" {
  calls = sail(
    stow_of(
      [roomy],
      [
        (at(:hold, 0, 0, :whole), :disc),
        (at(:hold, 1, 0, :whole), :triangle),
        (at(:deck, 2, 0, :whole), :square),
      ],
    ),
    four_ports,
  )
  expect calls.map(call => call.extra_lifts()) == [2, 2, 0, 0]
  expect calls.map(call => Int(call.opened.size)) == [1, 1, 0, 0]
}

test "shifted containers settle in their own stack, in the same order" {
  calls = sail(
    stow_of(
      [roomy],
      [
        (at(:hold, 1, 0, :whole), :disc),
        (at(:hold, 1, 1, :whole), :triangle),
        (at(:hold, 1, 2, :whole), :square),
      ],
    ),
    four_ports,
  )
  expect calls[0].departing.map(box => box.slot)
    == [at(:hold, 1, 0, :whole), at(:hold, 1, 1, :whole)]
  expect calls.map(call => call.extra_lifts()) == [4, 2, 0, 0]
}

test "a long container that would tilt goes on deck, or stays ashore if that's full" {
  narrow = Bay { rows: 1, hold_tiers: 3, deck_tiers: 1 }
  calls = sail(
    stow_of(
      [narrow],
      [
        (at(:hold, 0, 0, :fore), :disc),
        (at(:hold, 0, 0, :aft), :triangle),
        (at(:hold, 0, 1, :whole), :square),
        (at(:hold, 0, 2, :whole), :square),
      ],
    ),
    four_ports,
  )
  expect calls[0].loading.first_try.moved.map(box => (box.number, box.slot))
    == [(3, at(:deck, 0, 0, :whole))]
  expect calls[0].stranded().map(box => box.number) == [4]
  expect calls.map(call => call.extra_lifts()) == [3, 2, 0, 0]
}

fn numbers(boxes: [Container]) -> List<Int> { boxes.map(box => box.number).sorted() }

fn moves(call: Call) -> List<(Int, Slot)> {
  call.loading.first_try.moved.map(box => (box.number, box.slot))
}

test "with the deck full, a long container that would tilt goes in the open hold" {
  calls = sail(stow_of([low_deck], tilting_cargo), four_ports[..2])
  expect moves(calls[0]) == [(3, at(:hold, 1, 0, :whole))]
  expect calls.map(call => call.extra_lifts()) == [6, 0]
  expect numbers(calls[1].discharged()) == [2, 3, 4, 5]
}

test "the deck comes before an open hold" {
  calls = sail(stow_of([low_deck], tilting_cargo[..4]), four_ports[..2])
  expect moves(calls[0]) == [(3, at(:deck, 1, 0, :whole))]
  expect calls.map(call => call.extra_lifts()) == [4, 0]
}

test "no lid comes off just to make room" {
  calls = sail(stow_of([Bay { ..low_deck, split: 1 }], tilting_cargo), four_ports[..2])
  expect calls[0].opened.map(hold => hold.name()) == ["1P"]
  expect numbers(calls[0].stranded()) == [3]
  expect calls.map(call => call.extra_lifts()) == [3, 0]
}

test "the lowest number gets the last place in a hold" {
  more = [at(:hold, 0, 2, :whole), at(:hold, 1, 0, :whole), at(:hold, 1, 1, :whole)]
  cargo = tilting_cargo + more.map(slot => (slot, Mark.triangle))
  calls = sail(stow_of([Bay { ..low_deck, hold_tiers: 3 }], cargo), four_ports[..2])
  expect moves(calls[0]) == [(3, at(:hold, 1, 2, :whole))]
  expect numbers(calls[0].stranded()) == [6]
  expect calls.map(call => call.extra_lifts()) == [7, 0]
}

test "a long container from the deck can go down into the hold" {
  cargo: List<(Slot, Mark)> = [
    (at(:deck, 0, 0, :fore), :disc),
    (at(:deck, 0, 0, :aft), :triangle),
    (at(:deck, 0, 1, :whole), :triangle),
    (at(:hold, 0, 0, :whole), :disc),
  ]
  calls = sail(stow_of([Bay { rows: 1, hold_tiers: 1, deck_tiers: 2 }], cargo), four_ports[..2])
  expect moves(calls[0]) == [(3, at(:hold, 0, 0, :whole))]
  expect calls.map(call => call.extra_lifts()) == [4, 0]
  expect calls[1].opened.map(hold => hold.name()) == ["1"]
  expect numbers(calls[1].discharged()) == [2, 3]
}

fn calls_of(shown: Lesson) -> List<Call> { sail(shown.stow, shown.route) }

fn reasons(call: Call) -> List<(Int, unloading.Reason)> {
  call.shifts().map(it => (it.box.number, it.reason))
}

fn fates(call: Call) -> List<(Int, lading.Fate)> {
  call.loading.outcomes.map(it => (it.box.number, it.fate))
}

test "new cargo opens its lid and goes in at no cost, but buries what's there" {
  calls = calls_of(buried_at_oslo())
  expect calls[0].opened.map(hold => hold.name()) == ["1"]
  expect calls[0].loaded().map(box => box.slot) == [at(:hold, 0, 1, :whole)]
  expect reasons(calls[1]) == [(2, :overstow(1))]
  expect calls.map(call => call.extra_lifts()) == [0, 2, 0]
}

test "what's on a lid is shifted for new cargo, at a port that lands nothing" {
  var shown = buried_at_oslo()
  shown.change_stow(stow => stow.place(at(:deck, 0, 0, :whole), riga, 10))
  calls = calls_of(shown)
  expect calls[0].discharged().is_empty() and reasons(calls[0]) == [(3, :hatch(2))]
  expect calls.map(call => call.extra_lifts()) == [2, 2, 0]
}

test "a lid's reason names a container that's due there, before one that's to be loaded" {
  calls = calls_of(busy_oslo())
  expect reasons(calls[0]) == [(3, :hatch(1)), (2, :overstow(1))]
  expect reasons(calls[1]) == [(3, :hatch(2)), (4, :overstow(2))]
  expect calls.map(call => call.extra_lifts()) == [4, 4, 0]
}

test "a shifted container gets its place first, even in a hold that's opened for loading" {
  calls = calls_of(shut_out_at_oslo())
  expect calls[0].opened.map(hold => hold.name()) == ["1P", "1S"]
  expect moves(calls[0]) == [(3, at(:hold, 1, 1, :whole))] and fates(calls[0]) == [(7, :full)]
  expect calls.map(call => call.extra_lifts()) == [6, 0, 0]
}

test "each new container is judged in its turn, and those after a shut-out are still tried" {
  spans: List<ship.Span> = [:fore, :whole, :aft, :whole, :aft, :whole, :whole, :fore]
  calls = calls_of(baltic([roomy], [], spans.map(span => (oslo, stack(:deck, 0, span), kiel))))
  expect fates(calls[0]).map(it => it.1)
    == [:loaded, :uneven, :loaded, :loaded, :on_long, :loaded, :full, :full]
  expect numbers(calls[2].discharged()) == [1, 3, 4, 6]
}

test "a lid comes off even for cargo that's then shut out" {
  cargo = [(at(:hold, 0, 0, :whole), riga), (at(:deck, 0, 0, :whole), riga)]
  calls = calls_of(baltic([one_row], cargo, [(oslo, stack(:hold, 0, :aft), riga)]))
  expect fates(calls[0]) == [(3, :on_long)] and reasons(calls[0]) == [(2, :hatch(3))]
  expect calls.map(call => call.extra_lifts()) == [2, 0, 0]
}

test "a long container tries again once a new short one has levelled its stack" {
  var shown = levelled_at_oslo()
  calls = calls_of(shown)
  expect calls[0].loading.second_try.restowed.map(box => (box.number, box.slot))
    == [(3, at(:hold, 0, 1, :whole))]
  expect calls.map(call => call.extra_lifts()) == [4, 0, 0]
  expect numbers(calls[1].discharged()) == [2, 3, 4, 5]

  shown.change_stow(stow => stow.remove(5))
  expect numbers(calls_of(shown)[0].stranded()) == [3]
  expect calls_of(shown).map(call => call.extra_lifts()) == [3, 0, 0]
}

test "on the second try too, their own stack comes first, in its order, and then the deck by number" {
  // No. 4 stands under No. 3, and No. 5 keeps the deck uneven.
  var shown = baltic(
    [Bay { ..roomy, rows: 1 }],
    tilting_cargo[..3] + [(at(:hold, 0, 2, :whole), riga), (at(:deck, 0, 0, :aft), riga)],
    [(oslo, stack(:deck, 0, :fore), riga), (oslo, stack(:hold, 0, :fore), riga)],
  )
  shown.change_stow(stow => stow.swap(3, 4))
  expect calls_of(shown)[0].loading.second_try.put_back().map(box => (box.number, box.slot))
    == [(4, at(:hold, 0, 1, :whole)), (3, at(:hold, 0, 2, :whole))]
  shown.change_stow(stow => stow.remove(7))
  expect calls_of(shown)[0].loading.second_try.put_back().map(box => (box.number, box.slot))
    == [(3, at(:deck, 0, 1, :whole)), (4, at(:deck, 0, 2, :whole))]
}

test "the voyage agrees with a student who unloads the model by hand" (seed: u32) {
  from_home = each(random_stow(seed, 10 + seed % 40), crowded_stow(seed))
  cargo = with_high_cubes(each(from_home, with_later_cargo(from_home, seed)), seed)
  var model = Tabletop(cargo)
  for call in sail(cargo, four_ports) {
    worked = model.work(call.port.mark)
    expect numbers(call.discharged()) == worked.discharged.sorted()
    expect numbers(call.shifts().map(it => it.box)) == worked.shifted.sorted()
    expect numbers(call.loaded()) == worked.loaded.sorted()
    expect call.shut_out().map(it => (Int(it.box.number), Text(it.fate.name))).sorted()
      == worked.shut_out.sorted()
    expect call.opened.size == worked.lids and call.extra_lifts() == worked.extra_lifts
    expect call.departing.sorted_by(box => box.number) == model.boxes()
  }

  expect model.boxes().is_empty()
}

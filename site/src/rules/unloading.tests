import ./helpers { at, roomy, stow_of }

fn lifted_for_disc(bays: [Bay], cargo: [(Slot, Mark)]) -> List<(Int, Reason)> {
  removals(bays, stow_of(bays, cargo).home_cargo, :disc, []).map(it => (it.box.number, it.reason))
}

test "a long container is in the way of either short one under it, but its neighbour isn't" {
  cargo: List<(Slot, Mark)> = [
    (at(:hold, 0, 0, :fore), :star),
    (at(:hold, 0, 0, :aft), :disc),
    (at(:hold, 0, 1, :fore), :star),
    (at(:hold, 0, 1, :aft), :star),
    (at(:hold, 0, 2, :whole), :star),
  ]
  expect lifted_for_disc([roomy], cargo) == [(5, :overstow(2)), (4, :overstow(2)), (2, :due)]
}

test "everything on a lid comes off to open it, whatever its row" {
  cargo: List<(Slot, Mark)> = [
    (at(:hold, 0, 0, :whole), :disc),
    (at(:deck, 1, 0, :whole), :star),
    (at(:deck, 2, 0, :aft), :star),
    (at(:deck, 0, 0, :whole, bay: 1), :star),
  ]
  expect lifted_for_disc([roomy, roomy], cargo) == [(2, :hatch(1)), (3, :hatch(1)), (1, :due)]
  expect lifted_for_disc([Bay { ..roomy, split: 2 }, roomy], cargo) == [(2, :hatch(1)), (1, :due)]
  expect lifted_for_disc([Bay { ..roomy, split: 1 }, roomy], cargo) == [(1, :due)]
}

test "a container that's in the way twice over is lifted once" {
  cargo: List<(Slot, Mark)> = [
    (at(:hold, 0, 0, :whole), :disc),
    (at(:deck, 0, 0, :whole), :disc),
    (at(:deck, 0, 1, :whole), :star),
  ]
  expect lifted_for_disc([roomy], cargo) == [(3, :overstow(2)), (2, :due), (1, :due)]
}

test "a lid stays shut if only deck cargo is due" {
  cargo: List<(Slot, Mark)> = [
    (at(:hold, 0, 0, :whole), :star),
    (at(:deck, 0, 0, :whole), :disc),
    (at(:deck, 1, 0, :whole), :star),
  ]
  expect lifted_for_disc([roomy], cargo) == [(2, :due)]
}

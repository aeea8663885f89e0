import ../rules/ship { Hold, Length }
import ./folding
import ./scale { Scale }

// The least and the greatest coordinates of a part once it's folded: back from the fore end, across
// from the upper side, and down from the middle panel.
fn extent(flat: Net, part: Part) -> List<(Int, Int)> {
  origin = flat.parts[0].area
  spots = part.outline(flat.form).map(it => folding.folded(flat, part, it, folding.right_angle))
  [
    range_of(spots.map(it => it.x - F64(origin.x))),
    range_of(spots.map(it => it.y - F64(origin.y))),
    range_of(spots.map(it => -it.z)),
  ]
}

fn range_of(values: [F64]) -> (Int, Int) {
  rounded = values.map(it => it.round().to_int() else panic("not a number")).sorted()
  (rounded[0], rounded[rounded.size - 1])
}

fn expect_to_fold_up(solid: Solid, form: Form) {
  flat = unfold(solid, form)
  (l, w, h) = (Int(solid.length), Int(solid.width), Int(solid.height))
  var faces: List<List<(Int, Int)>> = [
    [(0, l), (0, w), (0, 0)],
    [(0, l), (0, 0), (0, h)],
    [(0, l), (w, w), (0, h)],
    [(0, 0), (0, w), (0, h)],
    [(l, l), (0, w), (0, h)],
  ]
  if form == :closed { faces.push([(0, l), (0, w), (h, h)]) }
  expect flat.parts.filter(it => it.face != :tab).map(it => extent(flat, it)) == faces

  // There's a tab for each seam, and it lies flat against a panel.
  tabs = flat.parts.filter(it => it.face == :tab).map(it => extent(flat, it))
  expect Set.of(tabs).size == (if form == :closed { 7 } else { 4 })
  for tab in tabs {
    expect faces.any(face => [0, 1, 2].all(i => face[i].0 <= tab[i].0 and tab[i].1 <= face[i].1))
  }
}

// The cuts have no loose ends, and stay within the net's bounds.
fn expect_closed_cuts(flat: Net) {
  cuts = flat.parts.flat_map(part => flat.cuts(part))
  for cut in cuts {
    expect cuts.count(it => it.from == cut.to) == cuts.count(it => it.to == cut.to)
    expect 0 <= cut.to.x <= flat.bounds.width and 0 <= cut.to.y <= flat.bounds.height
  }

  expect cuts.size == match flat.form {
    :closed => 28
    :open => 20
    :notched => 28
  }
}

test "every net folds into its solid" (at: Scale, hold: Hold, length: Length) {
  pieces = [
    (at.container(length), Form.closed),
    (at.hold(hold), Form.notched),
    (at.lid(hold), Form.open),
  ]
  for (solid, form) in pieces {
    expect_to_fold_up(solid, form)
    expect_closed_cuts(unfold(solid, form))
  }
}

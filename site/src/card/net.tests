import ../rules/samples
import ../rules/ship { Hold, Length }
import ../rules/stacking { Height }
import ./folding
import ./pieces { pieces_of }
import ./scale { Scale }

// The least and the greatest coordinates of a part once it's folded: back from the fore end, across
// from the upper side, and down from the middle panel.
fn extent(flat: Net, part: Part) -> List<(Int, Int)> {
  origin = flat.parts[0].area
  spots = part.outline(flat.form).map(it => folding.folded(flat, part, it, folding.right_angle))
  [
    range_of(spots.map(it => it.x - F64(origin.x))),
    range_of(spots.map(it => it.y - F64(origin.y))),
    range_of(spots.map(it => -it.z)),
  ]
}

fn range_of(values: [F64]) -> (Int, Int) {
  rounded = values.map(it => it.round().to_int() else panic("not a number")).sorted()
  (rounded[0], rounded[rounded.size - 1])
}

fn expect_to_fold_up(solid: Solid, form: Form) {
  flat = unfold(solid, form)
  (l, w, h) = (Int(solid.length), Int(solid.width), Int(solid.height))
  var faces: List<List<(Int, Int)>> = [
    [(0, l), (0, w), (0, 0)],
    [(0, l), (0, 0), (0, h)],
    [(0, l), (w, w), (0, h)],
    [(0, 0), (0, w), (0, h)],
    [(l, l), (0, w), (0, h)],
  ]
  if form == :closed { faces.push([(0, l), (0, w), (h, h)]) }
  expect flat.parts.filter(it => it.face != :tab).map(it => extent(flat, it)) == faces

  // There's a tab for each seam, and it lies flat against a panel.
  tabs = flat.parts.filter(it => it.face == :tab).map(it => extent(flat, it))
  expect Set.of(tabs).size == (if form == :closed { 7 } else { 4 })
  for tab in tabs {
    expect faces.any(face => [0, 1, 2].all(i => face[i].0 <= tab[i].0 and tab[i].1 <= face[i].1))
  }
}

// The cuts have no loose ends, and stay within the net's bounds.
fn expect_closed_cuts(flat: Net) {
  cuts = flat.parts.flat_map(part => flat.cuts(part))
  for cut in cuts {
    expect cuts.count(it => it.from == cut.to) == cuts.count(it => it.to == cut.to)
    expect 0 <= cut.to.x <= flat.bounds.width and 0 <= cut.to.y <= flat.bounds.height
  }

  expect cuts.size == match flat.form {
    :closed => 28
    :open => 20
    :notched => 28
  }
}

// The one cut that runs the same way as a tab's fold is its free edge. That stops short of the fold
// at both ends, so that tabs fold in clear of each other.
fn expect_tapered_tabs(flat: Net) {
  tabs = flat.parts.filter(it => it.face == :tab)
  expect tabs.size >= 4
  for tab in tabs {
    fold = tab.fold() else panic("a tab has no fold")
    is_level = fold.from.y == fold.to.y
    [free] = flat.cuts(tab)
        .filter(it => if is_level { it.from.y == it.to.y } else { it.from.x == it.to.x })
      else panic("a tab has one free edge")
    (outer, inner) = (stretch(fold), stretch(free))
    expect outer.0 < inner.0 < inner.1 < outer.1
  }
}

// Where a level or an upright line begins and ends.
fn stretch(line: Line) -> (Int, Int) {
  Line { from, to } = line
  (a, b) = if from.y == to.y { (from.x, to.x) } else { (from.y, to.y) }
  (min(a, b), max(a, b))
}

test "in Under the Hatch, every glue tab is narrower at its free edge than at its fold" {
  for at in Scale.all {
    for piece in pieces_of(samples.under_the_hatch.stow) { expect_tapered_tabs(piece.net(at)) }
  }
}

test "every net folds into its solid" (at: Scale, hold: Hold, length: Length, height: Height) {
  pieces = [
    (at.container(length, height), Form.closed),
    (at.hold(hold, height), Form.notched),
    (at.lid(hold), Form.open),
  ]
  for (solid, form) in pieces {
    expect_to_fold_up(solid, form)
    expect_closed_cuts(unfold(solid, form))
    expect_tapered_tabs(unfold(solid, form))
  }
}

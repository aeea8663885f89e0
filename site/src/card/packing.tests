import ../rules/helpers { at, random_stow, stow_of }
import ../rules/samples
import ../rules/ship { Bay }

fn labels(sheets: [Sheet]) -> List<Text> {
  sheets.flat_map(sheet => sheet.placements.map(it => it.piece.label())).sorted()
}

test "each bay gets its holds and lids, and no sheet is blank" (seed: u32, paper: Paper) {
  cargo = random_stow(seed, 12)
  sheets = pack(cargo, :standard, paper)
  var expected = cargo.home_cargo.map(box => "No. {box.number}")
  for index, bay in cargo.bays {
    sides: List<Text> = if bay.split == 0 { [""] } else { ["P", "S"] }
    for side in sides {
      expected.extend(["Hold {index + 1}{side}", "Lid {index + 1}{side}"])
    }
  }

  expect labels(sheets) == expected.sorted()
  expect sheets.all(sheet => not sheet.placements.is_empty())
}

test "a hold that's too large for the paper is named, and isn't shrunk to fit" {
  cargo = stow_of([Bay { rows: 4, hold_tiers: 3, deck_tiers: 1 }], [])
  expect pack(cargo, :huge, :a4) fails TooLarge { piece: :hold(_, _) }
  expect labels(pack(cargo, :huge, :a3)) == ["Hold 1", "Lid 1"]
}

test "pieces are turned to save card" {
  expect pack(samples.buried_box.stow, :standard, :a4).size == 3
  expect pack(samples.under_the_hatch.stow, :standard, :a4).size == 7
}

test "the largest hold still fits any paper at 1:150 when it's made for high cubes" (paper: Paper) {
  var cargo = stow_of([Bay { rows: 4, hold_tiers: 3, deck_tiers: 1 }], [])
  expect cargo.place(at(:deck, 0, 0, :whole), :disc, 10, :high_cube)
  expect labels(pack(cargo, :standard, paper)) == ["Hold 1", "Lid 1", "No. 1"]
}

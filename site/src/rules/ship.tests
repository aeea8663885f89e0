const plain = Bay { rows: 2, hold_tiers: 1, deck_tiers: 2 }
const divided = Bay { rows: 4, hold_tiers: 3, deck_tiers: 1, split: 1 }

test "a split bay has a port hold and a starboard hold" {
  found = holds([plain, divided])
  expect found.map(hold => hold.name()) == ["1", "2P", "2S"]
  expect found.map(hold => "{hold.first_row}+{hold.rows}") == ["0+2", "0+1", "1+3"]
}

test "the listed slots are just those within the ship" (slot: Slot) {
  bays = [plain, divided]
  expect slots(bays).count(other => other == slot) == (if slot.is_within(bays) { 1 } else { 0 })
}

test "a slot is described counting from one" {
  slot = Slot { bay: 1, row: 0, level: :deck, tier: 2, span: :aft }
  expect slot.describe() == "bay 2, row 1, deck tier 3, aft"
  expect Slot { ..slot, span: :whole }.describe() == "bay 2, row 1, deck tier 3"
}

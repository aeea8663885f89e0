// Short ways to write ships and cargo in tests.
import ./ports { Mark }
import ./ship { Bay, Length, Level, Slot, Span }
import ./stow { Stow }

pub const roomy = Bay { rows: 3, hold_tiers: 3, deck_tiers: 3 }

pub fn at(level: Level, row: Int, tier: Int, span: Span, bay: Int = 0) -> Slot {
  Slot { bay, row, level, tier, span }
}

// The containers are numbered from 1, in the order that they're given.
pub fn stow_of(bays: [Bay], cargo: [(Slot, Mark)]) -> Stow {
  var built = Stow(roomy)
  expect built.rearrange(bays, [])
  for (slot, port) in cargo { expect built.place(slot, port, 10) }
  built
}

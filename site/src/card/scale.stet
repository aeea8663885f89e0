// The size of each piece once it's folded. All lengths on card are in tenths of a millimetre.
import ../rules/ship { Hold, Length }
import ../rules/stacking { Height }

pub table Scale | ratio: Int {
  huge          | 100
  large         | 125
  standard      | 150
  small         | 200
}

// A glue tab folds behind a wall, so no wall may be lower than a tab is deep.
pub const tab_depth = 50

// Card has thickness and hands aren't exact, so each container is given this much room to spare.
const play = 10
const lid_skirt = 60

pub type Extent = Int where tab_depth <= it <= 10_000

pub data Solid { length: Extent, width: Extent, height: Extent }

// These are the real sizes of 20-foot and 40-foot containers.
pub fn Scale.container(self, length: Length, height: Height) -> Solid {
  Solid {
    length: (if length == :long { 121_920 } else { 60_580 }) / @ratio,
    width: 24_380 / @ratio,
    height: 10 * height.millimetres / @ratio,
  }
}

// It takes a full load of containers of this height.
pub fn Scale.hold(self, hold: Hold, tallest: Height) -> Solid {
  box = @container(:long, tallest)

  // With any more room over high cubes, the largest hold wouldn't fit on A4 at 1:150.
  headroom = if tallest == :high_cube { play / 2 } else { play }
  Solid {
    length: box.length + 2 * play,
    width: hold.rows * (box.width + play) + play,
    height: hold.tiers * (box.height + headroom) + headroom,
  }
}

// A lid slips over its hold, like that of a shoebox, however deep the hold is.
pub fn Scale.lid(self, hold: Hold) -> Solid {
  tray = @hold(hold, :ordinary)
  Solid { length: tray.length + play, width: tray.width + play, height: lid_skirt }
}

expect Scale.huge.container(:long, :ordinary) == Solid { length: 1219, width: 243, height: 259 }
expect Scale.small.container(:short, :ordinary) == Solid { length: 302, width: 121, height: 129 }

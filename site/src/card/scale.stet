// The size of each piece once it's folded. All lengths on card are in tenths of a millimetre.
import ../rules/ship { Hold, Length }

pub table Scale | ratio: Int {
  huge          | 100
  large         | 125
  standard      | 150
  small         | 200
}

// A glue tab folds behind a wall, so no wall may be lower than a tab is deep.
pub const tab_depth = 50

// Card has thickness and hands aren't exact, so each container is given this much room to spare.
const play = 10
const lid_skirt = 60

pub type Extent = Int where tab_depth <= it <= 10_000

pub data Solid { length: Extent, width: Extent, height: Extent }

// These are the real sizes of 20-foot and 40-foot containers.
pub fn Scale.container(self, length: Length) -> Solid {
  Solid {
    length: (if length == :long { 121_920 } else { 60_580 }) / @ratio,
    width: 24_380 / @ratio,
    height: 25_910 / @ratio,
  }
}

pub fn Scale.hold(self, hold: Hold) -> Solid {
  box = @container(:long)
  Solid {
    length: box.length + 2 * play,
    width: hold.rows * (box.width + play) + play,
    height: hold.tiers * (box.height + play) + play,
  }
}

// A lid slips over its hold, like that of a shoebox.
pub fn Scale.lid(self, hold: Hold) -> Solid {
  tray = @hold(hold)
  Solid { length: tray.length + play, width: tray.width + play, height: lid_skirt }
}

// End to end, two short containers are within a millimetre of a long one, and never longer.
pub proof fn two_short_fit_under_a_long(scale: Scale) {
  spec short = scale.container(:short)
  spec long = scale.container(:long)
  claim long.length - 10 <= 2 * short.length <= long.length
  claim short.width == long.width and short.height == long.height
}

pub proof fn a_full_hold_takes_its_cargo(scale: Scale, hold: Hold) {
  spec box = scale.container(:long)
  spec tray = scale.hold(hold)
  claim tray.length > box.length
  claim tray.width > hold.rows * box.width and tray.height > hold.tiers * box.height
}

// A lid is larger than its hold by at most two millimetres, and its skirt clears the table.
pub proof fn a_lid_covers_its_hold(scale: Scale, hold: Hold) {
  spec tray = scale.hold(hold)
  spec lid = scale.lid(hold)
  claim tray.length < lid.length <= tray.length + 20 and tray.width < lid.width <= tray.width + 20
  claim lid.height < tray.height
}

expect Scale.huge.container(:long) == Solid { length: 1219, width: 243, height: 259 }
expect Scale.small.container(:short) == Solid { length: 302, width: 121, height: 129 }

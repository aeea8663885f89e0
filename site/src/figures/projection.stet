// Where things go in the picture of the ship. She's seen from her port side and a little above,
// with her bow to the left. The origin is on the near edge of the deck, at the first bay.
import ../card/shapes { Point }
import ../rules/ship { Bay, Hold, Length, Slot }
import ../rules/stacking { Container, Height, is_over }
import ../rules/stow { Stow }

pub const picture_width = 1000
pub const long_length = 132
const tier_height = 29
pub const lid_height = 7
pub const bay_pitch = 148

// Each row is drawn this far to the right of the one before it, and this far above.
pub const row_run = 20
pub const row_rise = 14

const side_deck = 4
const double_bottom = 16

pub fn drawn_length(length: Length) -> Int {
  if length == :long { long_length } else { long_length / 2 }
}

pub fn drawn_height(height: Height) -> Int {
  tier_height * height.millimetres / Height.ordinary.millimetres
}

// All that a picture needs to know of the ship. As on card, her holds are deep enough for the
// lesson's `tallest` container. `run` and `rise` lead from the near edge of the deck to the far
// one.
pub type Hull {
  pub readonly bays: List<Bay>,
  tallest: Height,
  pub readonly length: Int,
  pub readonly depth: Int,
  pub readonly run: Int,
  pub readonly rise: Int,
}

fn beam(bays: [Bay]) -> Int { bays.map(bay => Int(bay.rows)).max() else 1 }

fn depth_for(bay: Bay, tallest: Height) -> Int { bay.hold_tiers * drawn_height(tallest) + 14 }

// This is the only way to make one, so no picture can be given the wrong depth.
pub fn Hull.new(stow: Stow) -> Hull {
  (bays, tallest) = (stow.bays, stow.tallest())
  deepest = bays.map(bay => depth_for(bay, tallest)).max() else 0
  far = away(Point { x: 0, y: 0 }, 10 * beam(bays) + 2 * side_deck)
  Hull {
    bays,
    tallest,
    length: bays.size * bay_pitch,
    depth: deepest + double_bottom,
    run: far.x,
    rise: -far.y,
  }
}

pub fn Hull.hold_depth(self, bay: Int) -> Int { depth_for(@bays[bay], @tallest) }

// The left edge of a picture that has the ship in its middle.
pub fn Hull.picture_left(self) -> Int { (@length + @run - picture_width) / 2 + 12 }

fn away(from: Point, tenths_of_a_row: Int) -> Point {
  Point { x: from.x + tenths_of_a_row * row_run / 10, y: from.y - tenths_of_a_row * row_rise / 10 }
}

// The near fore corner of a row, at the level of the deck. A narrow bay is kept amidships.
fn Hull.row_corner(self, bay: Int, row: Int) -> Point {
  spare_rows = beam(@bays) - @bays[bay].rows
  away(Point { x: bay * bay_pitch, y: 0 }, side_deck + 5 * spare_rows + 10 * row)
}

pub fn Hull.lid_corner(self, hold: Hold) -> Point { @row_corner(hold.bay, hold.first_row) }

// The near bottom fore corner of a container, which any high cubes under it will raise.
pub fn Hull.slot_corner(self, aboard: [Container], slot: Slot) -> Point {
  corner = @row_corner(slot.bay, slot.row)
  floor = if slot.level == :deck { -lid_height } else { @hold_depth(slot.bay) }
  raised =
    aboard.filter(box => is_over(slot, box.slot)).sum(box => drawn_height(box.height) - tier_height)
  Point {
    x: corner.x + (if slot.span == :aft { long_length / 2 } else { 0 }),
    y: corner.y + floor - slot.tier * tier_height - raised,
  }
}

// Sorting by this puts each container after those that it hides.
pub fn painting_order(slot: Slot) -> (Int, Int, Int, Bool) {
  (slot.bay, -slot.row, slot.tier, slot.span == :aft)
}

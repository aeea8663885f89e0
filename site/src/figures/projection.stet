// Where things go in the picture of the ship. She's seen from her port side and a little above,
// with her bow to the left. The origin is on the near edge of the deck, at the first bay.
import ../card/shapes { Point }
import ../rules/ship { Bay, Hold, Length, Slot }
import ../rules/stacking { Container, Height, is_over }

pub const picture_width = 1000
pub const long_length = 132
const tier_height = 29
pub const lid_height = 7
pub const bay_pitch = 148

// Each row is drawn this far to the right of the one before it, and this far above.
pub const row_run = 20
pub const row_rise = 14

const side_deck = 4
const double_bottom = 16

pub fn drawn_length(length: Length) -> Int {
  if length == :long { long_length } else { long_length / 2 }
}

pub fn drawn_height(height: Height) -> Int {
  tier_height * height.millimetres / Height.ordinary.millimetres
}

// `run` and `rise` lead from the near edge of the deck to the far one. As on card, her holds are
// deep enough for the lesson's `tallest` container.
pub data Hull { length: Int, depth: Int, run: Int, rise: Int, tallest: Height }

fn beam(bays: [Bay]) -> Int { bays.map(bay => Int(bay.rows)).max() else 1 }

pub fn hold_depth(bay: Bay, tallest: Height) -> Int { bay.hold_tiers * drawn_height(tallest) + 14 }

pub fn hull_of(bays: [Bay], tallest: Height) -> Hull {
  deepest = bays.map(bay => hold_depth(bay, tallest)).max() else 0
  far = away(Point { x: 0, y: 0 }, 10 * beam(bays) + 2 * side_deck)
  Hull {
    length: bays.size * bay_pitch,
    depth: deepest + double_bottom,
    run: far.x,
    rise: -far.y,
    tallest,
  }
}

// The left edge of a picture that has the ship in its middle.
pub fn Hull.picture_left(self) -> Int { (@length + @run - picture_width) / 2 + 12 }

fn away(from: Point, tenths_of_a_row: Int) -> Point {
  Point { x: from.x + tenths_of_a_row * row_run / 10, y: from.y - tenths_of_a_row * row_rise / 10 }
}

// The near fore corner of a row, at the level of the deck. A narrow bay is kept amidships.
fn row_corner(bays: [Bay], bay: Int, row: Int) -> Point {
  away(Point { x: bay * bay_pitch, y: 0 }, side_deck + 5 * (beam(bays) - bays[bay].rows) + 10 * row)
}

pub fn lid_corner(bays: [Bay], hold: Hold) -> Point { row_corner(bays, hold.bay, hold.first_row) }

// The near bottom fore corner of a container, which any high cubes under it will raise.
pub fn slot_corner(hull: Hull, bays: [Bay], aboard: [Container], slot: Slot) -> Point {
  corner = row_corner(bays, slot.bay, slot.row)
  floor = if slot.level == :deck { -lid_height } else { hold_depth(bays[slot.bay], hull.tallest) }
  raised =
    aboard.filter(box => is_over(slot, box.slot)).sum(box => drawn_height(box.height) - tier_height)
  Point {
    x: corner.x + (if slot.span == :aft { long_length / 2 } else { 0 }),
    y: corner.y + floor - slot.tier * tier_height - raised,
  }
}

// Sorting by this puts each container after those that it hides.
pub fn painting_order(slot: Slot) -> (Int, Int, Int, Bool) {
  (slot.bay, -slot.row, slot.tier, slot.span == :aft)
}

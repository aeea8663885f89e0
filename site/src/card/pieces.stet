// The things that have to be cut out to build a ship and its cargo.
import ../rules/consignment { Consignment }
import ../rules/ship { Hold, is_hold_of }
import ../rules/stacking { Height }
import ../rules/stow { Stow }
import ./net { Form, Net, is_laid_flat, is_net_of }
import ./scale { Scale, Solid }
import ./shapes { Area, is_within }

// Any container may come to stand in any hold, so each hold is made for the lesson's tallest.
pub type Piece = hold(Hold, Height) | lid(Hold) | container(Consignment)

pub fn pieces_of(stow: Stow) -> List<Piece> {
  claim every box: Consignment {
    result.count(it => it == :container(box)) == (if stow.consignments().has(box) { 1 } else { 0 })
  }

  claim every hold: Hold {
    every height: Height {
      result.count(it => it == :hold(hold, height))
        == Int(is_hold_of(stow.bays, hold) and height == stow.tallest())
    }
  }

  claim every hold: Hold {
    result.count(it => it == :lid(hold)) == result.count(it => it == :hold(hold, stow.tallest()))
  }

  var found = List<Piece>()
  (holds, tallest) = (ship.holds(stow.bays), stow.tallest())
  for done, hold in holds {
    invariant every other: Hold {
      found.count(it => it == :hold(other, tallest)) == holds[..done].count(it => it == other)
    }

    found.push(:hold(hold, tallest))
    found.push(:lid(hold))
  }

  boxes = stow.consignments()
  for done, box in boxes {
    invariant every other: Consignment {
      found.count(it => it == :container(other)) == boxes[..done].count(it => it == other)
    }

    found.push(:container(box))
  }

  prove every box in boxes { boxes.count(it => it == box) == 1 }
  found
}

pub fn Piece.solid(self, scale: Scale) -> Solid {
  claim never panics

  match self {
    :hold(hold, tallest) => scale.hold(hold, tallest)
    :lid(hold) => scale.lid(hold)
    :container(box) => scale.container(box.length(), box.height)
  }
}

fn Piece.form(self) -> Form {
  match self {
    :hold(_, _) => :notched
    :lid(_) => :open
    :container(_) => :closed
  }
}

pub fn Piece.bounds(self, scale: Scale) -> Area { net.bounds(@solid(scale), @form()) }

pub fn Piece.net(self, scale: Scale) -> Net {
  claim is_net_of(result, @solid(scale))
  claim (result.form == :closed) == (self is :container(_))

  // The net starts at the origin, which a sheet moves to the corner of the room that was packed.
  claim result.bounds == @bounds(scale) and result.bounds.x == 0 and result.bounds.y == 0
  claim is_laid_flat(result)

  net.unfold(@solid(scale), @form())
}

pub fn Piece.label(self) -> Text {
  match self {
    :hold(hold, _) => "Hold {hold.name()}"
    :lid(hold) => "Lid {hold.name()}"
    :container(box) => "No. {box.number}"
  }
}

// The lemmas below are about `Piece.solid`, which `Piece.net` ties to the panels that are printed.

spec fn is_to_scale(tenths: Int, real_millimetres: Int, scale: Scale) -> Bool {
  tenths * scale.ratio <= 10 * real_millimetres < (tenths + 1) * scale.ratio
}

// Every container is a real one at the chosen scale, to within a tenth of a millimetre.
pub proof fn a_container_is_to_scale(scale: Scale, box: Consignment) {
  spec solid = Piece.container(box).solid(scale)
  claim is_to_scale(solid.length, if box.place.span == :whole { 12_192 } else { 6058 }, scale)
  claim is_to_scale(solid.width, 2438, scale)
  claim is_to_scale(solid.height, if box.height == :high_cube { 2896 } else { 2591 }, scale)
}

// End to end, two short containers are within a millimetre of a long one, and never longer.
pub proof fn two_short_fit_under_a_long(scale: Scale, lower: Consignment, upper: Consignment) {
  require lower.place.span != :whole and upper.place.span == :whole

  spec short = Piece.container(lower).solid(scale)
  spec long = Piece.container(upper).solid(scale)
  claim long.length - 10 <= 2 * short.length <= long.length
  claim short.width == long.width
  claim (short.height == long.height) == (upper.height == :ordinary)
}

// A hold has room for a full load, with one to five millimetres to spare each way.
pub proof fn a_full_hold_takes_its_cargo(scale: Scale, hold: Hold, long: Consignment) {
  require long.place.span == :whole

  spec box = Piece.container(long).solid(scale)
  spec tray = Piece.hold(hold, long.height).solid(scale)
  claim 10 <= tray.length - box.length <= 50
  claim 10 <= tray.width - hold.rows * box.width <= 50
  claim 10 <= tray.height - hold.tiers * box.height <= 50
}

// No stack of a lesson's containers keeps a lid from shutting, whichever hold they're put in.
pub proof fn any_container_fits_under_any_lid(
  scale: Scale,
  stow: Stow,
  hold: Hold,
  box: Consignment,
) {
  require stow.consignments().has(box)

  spec tray = Piece.hold(hold, stow.tallest()).solid(scale)
  claim hold.tiers * Piece.container(box).solid(scale).height + 10 <= tray.height
}

// A lid is larger than its hold by one to two millimetres, and its skirt clears the table.
pub proof fn a_lid_covers_its_hold(scale: Scale, hold: Hold, tallest: Height) {
  spec tray = Piece.hold(hold, tallest).solid(scale)
  spec lid = Piece.lid(hold).solid(scale)
  claim 10 <= lid.length - tray.length <= 20 and 10 <= lid.width - tray.width <= 20
  claim lid.height < tray.height
}

// Tabs are tapered and walls are notched, but no corner that's drawn leaves its part's rectangle.
pub proof fn outlines_keep_to_their_rectangles(scale: Scale, piece: Piece) {
  spec flat = piece.net(scale)
  claim every part in flat.parts {
    every corner in part.outline(flat.form) { is_within(corner, part.area) }
  }
}

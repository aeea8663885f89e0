// Lays the pieces out on sheets. The largest go first, each in the first gap that takes it.
import ../rules/consignment { Consignment }
import ../rules/ship { Hold, is_hold_of }
import ../rules/stacking { Height }
import ../rules/stow { Stow }
import ./paper { Paper }
import ./pieces { Piece, pieces_of }
import ./scale { Scale }
import ./shapes { Area, area, is_inside, overlap }

// This leaves room for scissors between two pieces.
const gap = 20

// A piece that's turned lies a quarter turn clockwise.
pub data Placement { piece: Piece, area: Area, is_turned: Bool }
pub data Sheet { placements: List<Placement> }
pub data TooLarge { piece: Piece }

// The area is inside the margins, and is just the size of the piece's net at this scale.
spec fn is_well_placed(placed: Placement, scale: Scale, paper: Paper) -> Bool {
  bounds = placed.piece.bounds(scale)
  size = if placed.is_turned {
    (bounds.height, bounds.width)
  } else {
    (bounds.width, bounds.height)
  }

  (placed.area.width, placed.area.height) == size and is_inside(placed.area, paper.room())
}

spec fn is_tidy(sheet: Sheet, scale: Scale, paper: Paper) -> Bool {
  every later in 0..sheet.placements.size {
    is_well_placed(sheet.placements[later], scale, paper) and every earlier in 0..later {
      not overlap(sheet.placements[earlier].area, sheet.placements[later].area)
    }
  }
}

// One way round or the other, the net leaves a millimetre beside the margins, and 13 for a heading.
spec fn would_fit(piece: Piece, scale: Scale, paper: Paper) -> Bool {
  Area { width, height, .. } = piece.bounds(scale)
  (across, down) = (paper.width - 210, paper.height - 340)
  (width <= across and height <= down) or (height <= across and width <= down)
}

spec fn is_piece_of(stow: Stow, piece: Piece) -> Bool {
  match piece {
    :hold(hold, height) => is_hold_of(stow.bays, hold) and height == stow.tallest()
    :lid(hold) => is_hold_of(stow.bays, hold)
    :container(box) => stow.consignments().has(box)
  }
}

spec fn copies(sheets: [Sheet], piece: Piece) -> Int {
  sheets.sum(sheet => sheet.placements.count(placed => placed.piece == piece))
}

pub fn pack(stow: Stow, scale: Scale, paper: Paper) -> List<Sheet> {
  claim if succeeds {
    every sheet in result { is_tidy(sheet, scale, paper) }
  }

  // Each container is printed exactly once, with its port and weight, wherever it's loaded and even
  // if it's shut out. No other is.
  claim if succeeds {
    every box: Consignment {
      copies(result, :container(box)) == (if stow.consignments().has(box) { 1 } else { 0 })
    }
  }

  // Each of the ship's holds is printed exactly once, for the tallest container. No other is.
  claim if succeeds {
    every hold: Hold {
      every height: Height {
        copies(result, :hold(hold, height))
          == Int(is_hold_of(stow.bays, hold) and height == stow.tallest())
      }
    }
  }

  // Each hold comes with its lid.
  claim if succeeds {
    every hold: Hold {
      copies(result, :lid(hold)) == copies(result, :hold(hold, stow.tallest()))
    }
  }

  // Printing is refused only for a piece of this ship that's really too large.
  claim if fails TooLarge { piece } {
    is_piece_of(stow, piece) and not would_fit(piece, scale, paper)
  }

  // Any ship can be printed at the two smaller scales.
  claim if scale.ratio >= 150 { never fails }

  var sheets = List<Sheet>()
  queue =
    pieces_of(stow).sorted_by(piece => -piece.bounds(scale).width * piece.bounds(scale).height)
  for done, piece in queue {
    invariant every other: Piece {
      copies(sheets, other) == queue[..done].count(it => it == other)
    }

    add(edit sheets, piece, scale, paper)
  }

  prove every piece: Piece { copies(sheets, piece) == queue.count(it => it == piece) }
  sheets
}

fn add(edit sheets: List<Sheet>, piece: Piece, scale: Scale, paper: Paper) {
  proved require every sheet in sheets { is_tidy(sheet, scale, paper) }
  claim every sheet in sheets { is_tidy(sheet, scale, paper) }
  claim if succeeds {
    every other: Piece {
      copies(sheets, other) == copies(old sheets, other) + (if other == piece { 1 } else { 0 })
    }
  }

  claim if fails TooLarge { piece: named } { named == piece and not would_fit(piece, scale, paper) }
  claim if scale.ratio >= 150 { never fails }

  for at in 0..sheets.size {
    placed = find_gap(sheets[at], piece, scale, paper) else continue
    sheets[at].placements.push(placed)
    return
  }

  first = place_at(paper.room().x, paper.room().y, [], piece, scale, paper)
    else fail TooLarge { piece }
  sheets.push(Sheet { placements: [first] })
}

// Tries each corner that the pieces already on the sheet make, from the top and then from the left.
fn find_gap(sheet: Sheet, piece: Piece, scale: Scale, paper: Paper) -> Placement? {
  claim if result is some(placed) {
    placed.piece == piece and is_well_placed(placed, scale, paper)
  }

  claim if result is some(placed) {
    every other in sheet.placements { not overlap(other.area, placed.area) }
  }

  lefts = [paper.room().x] + sheet.placements.map(it => it.area.right() + gap).sorted()
  tops = [paper.room().y] + sheet.placements.map(it => it.area.bottom() + gap).sorted()
  for y in tops {
    for x in lefts {
      if place_at(x, y, sheet.placements, piece, scale, paper) is some(placed) { return placed }
    }
  }

  none
}

fn place_at(
  x: Int,
  y: Int,
  taken: [Placement],
  piece: Piece,
  scale: Scale,
  paper: Paper,
) -> Placement? {
  bounds = piece.bounds(scale)
  upright = area(x, y, bounds.width, bounds.height)
  turned = area(x, y, bounds.height, bounds.width)
  if is_free(upright, taken, paper.room()) {
    return Placement { piece, area: upright, is_turned: false }
  }

  if is_free(turned, taken, paper.room()) {
    return Placement { piece, area: turned, is_turned: true }
  }

  none
}

fn is_free(wanted: Area, taken: [Placement], room: Area) -> Bool {
  room.x <= wanted.x
    and wanted.right() <= room.right()
    and room.y <= wanted.y
    and wanted.bottom() <= room.bottom()
    and taken.all(other => is_before(other.area, wanted) or is_before(wanted, other.area))
}

fn is_before(a: Area, b: Area) -> Bool { a.right() + gap <= b.x or a.bottom() + gap <= b.y }

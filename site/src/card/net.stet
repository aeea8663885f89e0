// The flat shapes that fold up into pieces. Each is a cross of five panels, with a glue tab at each
// corner. A container has a sixth panel that closes it, and a hold has finger notches.
import ./scale { Solid, tab_depth }
import ./shapes { Area, Edge, Line, Point, area, is_inside, is_within, overlap }

// Panels are named for where they lie on the sheet.
pub type Face = middle | upper | lower | left | right | cover | tab

pub type Form = closed | open | notched

// A part folds along its own `edge`, where it meets the panel `parent`.
pub data Hinge { edge: Edge, parent: Face }

pub data Part { face: Face, area: Area, hinge: Hinge? }

pub data Net { form: Form, bounds: Area, parts: List<Part> }

fn hinged(face: Face, at: Area, edge: Edge, parent: Face) -> Part {
  Part { face, area: at, hinge: Hinge { edge, parent } }
}

pub fn bounds(solid: Solid, form: Form) -> Area {
  cover = if form == :closed { solid.width + tab_depth } else { 0 }
  area(0, 0, solid.length + 2 * solid.height, solid.width + 2 * solid.height + cover)
}

// The net has just one panel for this face, and it's of this size.
spec fn has_panel(flat: Net, face: Face, width: Int, height: Int) -> Bool {
  flat.parts.count(part => part.face == face) == 1 and every part in flat.parts {
    if part.face == face { part.area.width == width and part.area.height == height }
  }
}

// Each face of the solid has a panel of its size, but only a closed net has the sixth.
pub spec fn is_net_of(flat: Net, solid: Solid) -> Bool {
  Solid { length, width, height } = solid
  has_panel(flat, :middle, length, width)
    and has_panel(flat, :upper, length, height)
    and has_panel(flat, :lower, length, height)
    and has_panel(flat, :left, height, width)
    and has_panel(flat, :right, height, width)
    and if flat.form == :closed {
      has_panel(flat, :cover, length, width)
    } else {
      every part in flat.parts { part.face != :cover }
    }
}

// A net keeps to the room that it asks for, and no card is needed for two parts of it.
pub spec fn is_laid_flat(flat: Net) -> Bool {
  every later in 0..flat.parts.size {
    is_inside(flat.parts[later].area, flat.bounds) and every earlier in 0..later {
      not overlap(flat.parts[earlier].area, flat.parts[later].area)
    }
  }
}

pub fn unfold(solid: Solid, form: Form) -> Net {
  claim result.form == form and result.bounds == bounds(solid, form)
  claim is_net_of(result, solid)
  claim is_laid_flat(result)

  Solid { length, width, height } = solid
  middle = area(height, height, length, width)
  (right, bottom) = (middle.right(), middle.bottom())
  var parts: List<Part> = [
    Part { face: :middle, area: middle, hinge: none },
    hinged(:upper, area(height, 0, length, height), :bottom, :middle),
    hinged(:lower, area(height, bottom, length, height), :top, :middle),
    hinged(:left, area(0, height, height, width), :right, :middle),
    hinged(:right, area(right, height, height, width), :left, :middle),
    hinged(:tab, area(0, height - tab_depth, height, tab_depth), :bottom, :left),
    hinged(:tab, area(0, bottom, height, tab_depth), :top, :left),
    hinged(:tab, area(right, height - tab_depth, height, tab_depth), :bottom, :right),
    hinged(:tab, area(right, bottom, height, tab_depth), :top, :right),
  ]

  if form == :closed {
    cover = area(height, bottom + height, length, width)
    parts.extend([
      hinged(:cover, cover, :top, :lower),
      hinged(:tab, area(height - tab_depth, cover.y, tab_depth, width), :right, :cover),
      hinged(:tab, area(right, cover.y, tab_depth, width), :left, :cover),
      hinged(:tab, area(height, cover.bottom(), length, tab_depth), :top, :cover),
    ])
  }

  Net { form, bounds: bounds(solid, form), parts }
}

// The corners of a part, starting with the two on its hinge.
pub fn Part.outline(self, form: Form) -> List<Point> {
  spec least = if form == :notched and @face is :upper | :lower { sill } else { 0 }
  claim if @area.width >= least and @area.height >= least {
    every corner in result { is_within(corner, @area) }
  }

  edge = @hinge?.edge else :top
  (span, depth) = @area.measure_from(edge)
  taper = if @face == :tab { min(30, span / 4) } else { 0 }
  var corners: List<(Int, Int)> = [(0, 0), (span, 0), (span - taper, depth)]
  if form == :notched and @face is :upper | :lower { corners.append(notch(span, depth)) }
  corners.push((taper, depth))
  corners.map(((along, inward)) => @area.point_from(edge, along, inward))
}

// What's left of a hold's side under its notch.
pub const sill = 70

fn notch(span: Int, depth: Int) -> List<(Int, Int)> {
  (rim, base) = (span * 3 / 10, span * 7 / 20)
  [(span - rim, depth), (span - base, sill), (base, sill), (rim, depth)]
}

pub fn Part.fold(self) -> Line? {
  edge = try @hinge?.edge
  (span, _) = @area.measure_from(edge)
  Line { from: @area.point_from(edge, 0, 0), to: @area.point_from(edge, span, 0) }
}

// The sides of a part that are cut, which are all those that aren't folded.
pub fn Net.cuts(self, part: Part) -> List<Line> {
  folds = @parts.filter_map(other => other.fold())
  corners = part.outline(@form)
  List
    .filled_by(corners.size, i => Line { from: corners[i], to: corners[(i + 1) % corners.size] })
    .filter(side => not folds.has(side) and not folds.has(side.reversed()))
}

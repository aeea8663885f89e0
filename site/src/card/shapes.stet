// Plane figures on a sheet. As in SVG, y runs down the page.

pub data Point { x: Int, y: Int }
pub data Line { from: Point, to: Point }
pub data Area { x: Int, y: Int, width: Int, height: Int }

// These are in clockwise order.
pub type Edge = top | right | bottom | left

pub fn area(x: Int, y: Int, width: Int, height: Int) -> Area { Area { x, y, width, height } }

pub fn Area.right(self) -> Int { @x + @width }
pub fn Area.bottom(self) -> Int { @y + @height }
pub fn Area.centre(self) -> Point { Point { x: @x + @width / 2, y: @y + @height / 2 } }

pub spec fn is_inside(inner: Area, outer: Area) -> Bool {
  outer.x <= inner.x
    and inner.x + inner.width <= outer.x + outer.width
    and outer.y <= inner.y
    and inner.y + inner.height <= outer.y + outer.height
}

pub spec fn is_within(point: Point, outer: Area) -> Bool {
  outer.x <= point.x <= outer.x + outer.width and outer.y <= point.y <= outer.y + outer.height
}

pub spec fn overlap(a: Area, b: Area) -> Bool {
  a.x < b.x + b.width and b.x < a.x + a.width and a.y < b.y + b.height and b.y < a.y + a.height
}

// The length of an edge, and the distance from it to the opposite one.
pub fn Area.measure_from(self, edge: Edge) -> (Int, Int) {
  if edge is :top | :bottom { (@width, @height) } else { (@height, @width) }
}

// The point that's `along` an edge, going clockwise, and `inward` from it.
pub fn Area.point_from(self, edge: Edge, along: Int, inward: Int) -> Point {
  match edge {
    :top => Point { x: @x + along, y: @y + inward }
    :right => Point { x: @right() - inward, y: @y + along }
    :bottom => Point { x: @right() - along, y: @bottom() - inward }
    :left => Point { x: @x + inward, y: @bottom() - along }
  }
}

pub fn Line.reversed(self) -> Line { Line { from: @to, to: @from } }

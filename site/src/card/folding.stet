// Folds a net in space. The sheet lies at z = 0 with its print toward positive z, and every fold
// turns a part away from the reader, so that the print ends up outside.
import ./net { Net, Part }
import ./shapes { Edge, Point }

pub data Spot { x: F64, y: F64, z: F64 }

pub const right_angle = 1.5707963267948966

// Where a point of a part is, once every fold has been bent by `angle`.
pub fn folded(flat: Net, part: Part, point: Point, angle: F64) -> Spot {
  bend(flat, part, Spot { x: F64(point.x), y: F64(point.y), z: 0.0 }, angle)
}

fn bend(flat: Net, part: Part, spot: Spot, angle: F64) -> Spot {
  hinge = part.hinge else return spot
  parent = flat.parts.first_where(it => it.face == hinge.parent) else panic("a part is loose")
  bend(flat, parent, swing(spot, hinge.edge, part.area.point_from(hinge.edge, 0, 0), angle), angle)
}

fn swing(spot: Spot, edge: Edge, pivot: Point, angle: F64) -> Spot {
  turn = if edge is :top | :left { -angle } else { angle }
  if edge is :top | :bottom {
    (y, z) = rotate(spot.y - F64(pivot.y), spot.z, turn)
    Spot { x: spot.x, y: y + F64(pivot.y), z }
  } else {
    (x, z) = rotate(spot.x - F64(pivot.x), spot.z, turn)
    Spot { x: x + F64(pivot.x), y: spot.y, z }
  }
}

pub fn rotate(a: F64, b: F64, angle: F64) -> (F64, F64) {
  (a * angle.cos() - b * angle.sin(), a * angle.sin() + b * angle.cos())
}

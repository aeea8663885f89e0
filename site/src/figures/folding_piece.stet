// A piece part of the way through being folded. It's made from the same panels as are printed.
import ../card/folding { Spot, folded, right_angle, rotate }
import ../card/net { Net, Part }
import ../card/pieces { Piece }
import ../card/scale { Scale }
import ../card/shapes { Point }
import ../print/artwork { Artwork }
import ../print/panels { Panel, points_of }

// The piece is spun about its `centre`, and then tilted toward the reader.
data Camera { centre: Spot, spin: F64, tilt: F64 }

data Facet { key index: Int, part: Part, matrix: Text, shows_print: Bool, nearness: F64 }

fn camera_for(piece: Piece, scale: Scale, flat: Net, amount: F64) -> Camera {
  middle = flat.parts[0].area
  (flat_y, folded_y) = (F64(flat.bounds.height / 2), F64(middle.y + middle.height / 2))
  centre = Spot {
    x: F64(flat.bounds.width / 2),
    y: flat_y + (folded_y - flat_y) * amount,
    z: -F64(piece.solid(scale).height / 2) * amount,
  }

  // A hold is folded upside down, so it's turned over on the way.
  tilt = if piece is :hold(_, _) { 1.05 - 2.0 * right_angle } else { 1.05 }
  Camera {
    centre,
    spin: (if piece is :hold(_, _) { 0.6 } else { -0.6 }) * amount,
    tilt: tilt * amount,
  }
}

fn Camera.see(self, spot: Spot) -> Spot {
  (x, spun_y) = rotate(spot.x - @centre.x, spot.y - @centre.y, @spin)
  (y, z) = rotate(spun_y, spot.z - @centre.z, @tilt)
  Spot { x, y, z }
}

// The parts, in the order to paint them: the insides of panels, the tabs, and then the outsides.
fn facets(flat: Net, camera: Camera, amount: F64) -> List<Facet> {
  var found = List<Facet>()
  for index, part in flat.parts {
    // A flat part's whole picture follows from where its origin and its two axes go.
    samples = [Point { x: 0, y: 0 }, Point { x: 1, y: 0 }, Point { x: 0, y: 1 }, part.area.centre()]
    seen = samples.map(point => camera.see(folded(flat, part, point, amount * right_angle)))
    origin = seen[0]
    (a, b) = (seen[1].x - origin.x, seen[1].y - origin.y)
    (c, d) = (seen[2].x - origin.x, seen[2].y - origin.y)
    matrix = [a, b, c, d, origin.x, origin.y].map(it => it.to_fixed(4)).join(" ")
    found.push(Facet { index, part, matrix, shows_print: a * d > b * c, nearness: seen[3].z })
  }

  found.sorted_by(facet => (facet.layer(), facet.nearness.to_int_clamped(-9999, 9999)))
}

fn Facet.layer(self) -> Int {
  if @part.face == :tab { 1 } else if @shows_print { 2 } else { 0 }
}

// `amount` is 0 when the piece is flat, and 1 when it's finished.
pub view FoldingPiece(piece: Piece, scale: Scale, artwork: Artwork, amount: F64) {
  live flat = piece.net(scale)
  live side = max(@flat.bounds.width, @flat.bounds.height) + 40

  <svg
    class="folding"
    viewBox="{-@side / 2} {-@side / 2} {@side} {@side}"
    role="img"
    aria-label="{piece.label()} being folded"
  >
    for facet in facets(@flat, camera_for(piece, scale, @flat, amount), amount) {
      <g transform="matrix({facet.matrix})">
        if facet.shows_print {
          <Panel artwork={artwork} flat={@flat} part={facet.part}/>
        }
        <polygon
          class="edge"
          points={points_of(@flat, facet.part)}
          fill={if facet.shows_print { "none" } else { "#efe9da" }}
        />
      </g>
    }
  </svg>
}

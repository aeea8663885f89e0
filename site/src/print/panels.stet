// Draws the parts of a net, with their colour, their lettering and the lines to cut and fold.
import ../card/net { Face, Net, Part }
import ../card/shapes { Line, Point }
import ./artwork { Artwork, ContainerArt, HoldArt, LidArt }

// How far a panel's lettering is turned, to be upright on a piece whose middle panel is its top.
table turn_of(face: Face) -> Int {
  :left  => 90
  :upper => 180
  :right => 270
  else   => 0
}

table colour_of(artwork: Artwork, face: Face) -> Literal {
  _              | :tab or :cover => "#fff"
  :container(it) | _              => it.box.port.tint
  :lid(_)        | _              => "#dfc9a2"
  :hold(_)       | :middle        => "#fff"
  :hold(_)       | _              => "#dcdfdc"
}

fn path_of(lines: [Line]) -> Text {
  lines.map(it => "M{it.from.x} {it.from.y} {it.to.x} {it.to.y}").join("")
}

pub fn points_of(flat: Net, part: Part) -> Text {
  part.outline(flat.form).map(it => "{it.x},{it.y}").join(" ")
}

pub view Panel(artwork: Artwork, flat: Net, part: Part) {
  Point { x, y } = part.area.centre()
  is_sideways = part.hinge?.edge is some(:left | :right)
  (width, height) = part.area.measure_from(if is_sideways { :left } else { :top })

  // A hold's middle panel is its floor, so its walls go the other way up.
  turn = if part.face == :tab {
    if is_sideways { 90 } else { 0 }
  } else {
    turn_of(part.face) + (if artwork is :hold(_) and part.face != :middle { 180 } else { 0 })
  }

  <polygon points={points_of(flat, part)} fill={colour_of(artwork, part.face)}/>
  <g data-face={part.face.name} transform="translate({x} {y}) rotate({turn})" text-anchor="middle">
    if part.face == :tab {
      <text y="7" font-size="22" font-style="italic" opacity="0.6">"glue"</text>
    } else {
      match artwork {
        :container(it) => <ContainerArt
          addressed={it}
          face={part.face}
          width={width}
          height={height}
        />
        :lid(hold) => <LidArt hold={hold} face={part.face} width={width} height={height}/>
        :hold(hold) => <HoldArt hold={hold} face={part.face} width={width} height={height}/>
      }
    }
  </g>
}

pub view FlatPiece(artwork: Artwork, flat: Net) {
  for index, part in flat.parts key index {
    <Panel artwork={artwork} flat={flat} part={part}/>
  }
  <path class="fold" d={path_of(flat.parts.filter_map(part => part.fold()))}/>
  <path class="cut" d={path_of(flat.parts.flat_map(part => flat.cuts(part)))}/>
}

// Draws the parts of a net, with their colour, their lettering and the lines to cut and fold.
import ../card/net { Face, Net, Part }
import ../card/pieces { Piece }
import ../card/shapes { Line, Point }
import ./artwork { ContainerArt, HoldArt, LidArt, PortNames }

// How far a panel's lettering is turned, to be upright on a piece whose middle panel is its top.
table turn_of(face: Face) -> Int {
  :left  => 90
  :upper => 180
  :right => 270
  else   => 0
}

table colour_of(piece: Piece, face: Face) -> Literal {
  _               | :tab or :cover => "#fff"
  :container(box) | _              => box.port.tint
  :lid(_)         | _              => "#dfc9a2"
  :hold(_, _)     | :middle        => "#fff"
  :hold(_, _)     | _              => "#dcdfdc"
}

fn path_of(lines: [Line]) -> Text {
  lines.map(it => "M{it.from.x} {it.from.y} {it.to.x} {it.to.y}").join("")
}

pub fn points_of(flat: Net, part: Part) -> Text {
  part.outline(flat.form).map(it => "{it.x},{it.y}").join(" ")
}

pub view Panel(piece: Piece, flat: Net, part: Part, ports: PortNames) {
  Point { x, y } = part.area.centre()
  is_sideways = part.hinge?.edge is some(:left | :right)
  (width, height) = part.area.measure_from(if is_sideways { :left } else { :top })

  // A hold's middle panel is its floor, so its walls go the other way up.
  turn = if part.face == :tab {
    if is_sideways { 90 } else { 0 }
  } else {
    turn_of(part.face) + (if piece is :hold(_, _) and part.face != :middle { 180 } else { 0 })
  }

  <polygon points={points_of(flat, part)} fill={colour_of(piece, part.face)}/>
  <g data-face={part.face.name} transform="translate({x} {y}) rotate({turn})" text-anchor="middle">
    if part.face == :tab {
      <text y="7" font-size="22" font-style="italic" opacity="0.6">"glue"</text>
    } else {
      match piece {
        :container(box) => <ContainerArt
          box={box}
          ports={ports}
          face={part.face}
          width={width}
          height={height}
        />
        :lid(hold) => <LidArt hold={hold} face={part.face} width={width} height={height}/>
        :hold(hold, _) => <HoldArt hold={hold} face={part.face} width={width} height={height}/>
      }
    }
  </g>
}

pub view FlatPiece(piece: Piece, flat: Net, ports: PortNames) {
  for index, part in flat.parts key index {
    <Panel piece={piece} flat={flat} part={part} ports={ports}/>
  }
  <path class="fold" d={path_of(flat.parts.filter_map(part => part.fold()))}/>
  <path class="cut" d={path_of(flat.parts.flat_map(part => flat.cuts(part)))}/>
}

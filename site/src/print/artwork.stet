// What's printed on each panel. Every panel is drawn upright, and centred on the origin.
import ../card/net { Face, sill }
import ../card/pieces { Piece }
import ../figures/marks { Symbol }
import ../rules/consignment { Consignment }
import ../rules/direction
import ../rules/lesson { Lesson }
import ../rules/naming
import ../rules/ship { Hold }

// A piece, with all that's needed to letter it.
pub type Artwork = hold(Hold) | lid(Hold) | container(Addressed)

// Only a later container says where it's from. That's in words alone, since a drawn mark says where
// to land.
pub data Addressed { box: Consignment, to: Text, from: Text? }

pub fn artwork_for(piece: Piece, lesson: Lesson) -> Artwork {
  match piece {
    :hold(hold, _) => :hold(hold)
    :lid(hold) => :lid(hold)
    :container(box) => :container(Addressed {
      box,
      to: naming.beside_mark(lesson.port(box.port)),
      from: box.loading_port().map(mark => naming.in_words(lesson, mark)),
    })
  }
}

// This is drawn for a container that's 100 high, and then scaled.
pub view ContainerArt(addressed: Addressed, face: Face, width: Int, height: Int) {
  Addressed { box, to, from } = addressed
  room = 100 * width / height

  // A full stop tells 6 from 9 on a container that's lying loose on the table.
  number = if "{box.number}".bytes.all(digit => digit is '6' | '8' | '9') {
    "{box.number}."
  } else {
    "{box.number}"
  }

  <g transform="scale({F64(height) / 100.0})">
    if face is :left | :right {
      <Symbol mark={box.port} x={0} y={-21} size={38}/>
      <text y="38" font-size="42" font-weight="bold">{number}</text>
    } else if face == :cover {
      <text y={if from is none { 8 } else { -8 }} font-size="24" font-style="italic">
        "Base of No. {box.number}"
      </text>
      if from is some(name) { <FittedName name="Loaded at {name}" room={room - 20}/> }
    } else {
      // The ribs make way for a high cube's lettering.
      ribs_from = if box.height == :high_cube { 184 } else { 112 }
      <path
        d="M-112-16H{8 - room / 2}M{ribs_from}-16H{room / 2 - 8}"
        stroke={box.port.ink}
        stroke-width="46"
        stroke-dasharray="1.5 12"
      />
      <Symbol mark={box.port} x={-82} y={-16} size={42}/>
      <text x="-14" y="2" font-size="52" font-weight="bold">{number}</text>
      <text x="68" y="-2" font-size="38">"{box.tonnes} t"</text>
      if box.height == :high_cube {
        <text
          x="144"
          y="-2"
          font-size="38"
          font-weight="bold"
          textLength="56"
          lengthAdjust="spacingAndGlyphs"
        >
          "HC"
        </text>
      }
      <FittedName name={to} room={room - 20}/>
    }
  </g>
}

const name_size = 30

// Text can't be measured before it's drawn, so a name's width is a guess. A Chinese, Japanese or
// Korean letter is as wide as it's tall, and most others are a little over half as wide.
const wide_letter = name_size
const narrow_letter = 16

// Unicode has no wide letter before the Korean ones that start here. All that come after count as
// wide, which at worst stretches a name.
const first_wide_code = 0x1100

// The name is given an exact length, so that it stays on its panel whatever its letters or font.
view FittedName(name: Str, room: Int) {
  letters = name.chars.list().filter(it => not direction.is_isolate(it))
  natural = letters.sum(it => if Int(it) < first_wide_code { narrow_letter } else { wide_letter })

  <text
    y="36"
    font-size={name_size}
    textLength={min(natural, room)}
    lengthAdjust="spacingAndGlyphs"
  >
    {name}
  </text>
}

// A lid is seen from above with the bow to the left, so its first row is at the bottom.
pub view LidArt(hold: Hold, face: Face, width: Int, height: Int) {
  if face == :middle {
    for index in 0..hold.rows {
      bottom = height / 2 - index * height / hold.rows
      if index > 0 {
        <path d="M{30 - width / 2} {bottom}h{width - 60}" stroke="#fff" stroke-width="8"/>
      }
      <text y={bottom - height / hold.rows / 2 + 14} font-size="42">
        "← bow · Lid {hold.name()} · row {hold.first_row + index + 1}"
      </text>
    }
  } else {
    <text y="10" font-size="32">"Lid {hold.name()}"</text>
  }
}

// A hold is seen from below with the bow to the left, so its port side is the upper panel.
pub view HoldArt(hold: Hold, face: Face, width: Int, height: Int) {
  baseline = height / 2 - sill / 3

  match face {
    :upper | :lower => {
      <text y={baseline} font-size="38">
        if face == :upper {
          "← bow · Hold {hold.name()} · port side"
        } else {
          "starboard · Hold {hold.name()} · bow →"
        }
      </text>
    }
    :left | :right => {
      <text y="-12" font-size="36" font-weight="bold">
        "{hold.name()} {if face == :left { "fore" } else { "aft" }}"
      </text>
      for index in 0..hold.rows {
        // Someone who looks at the fore end has the port side on their right.
        from_port = (2 * index + 1) * width / (2 * hold.rows) - width / 2
        <text x={if face == :left { -from_port } else { from_port }} y={baseline} font-size="34">
          "row {hold.first_row + index + 1}"
        </text>
      }
    }
    else => <text y="14" font-size="44" font-style="italic">"Underside of hold {hold.name()}"</text>
  }
}

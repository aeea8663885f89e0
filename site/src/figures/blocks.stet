// The solid things in the picture of the ship. Each stands on the origin, by its near left corner.
import ../rules/ship { Hold }
import ../rules/stacking { Container }
import ./marks { Symbol }
import ./projection { drawn_height, drawn_length, lid_height, long_length, row_rise, row_run }

pub view Block(length: Int, height: Int, run: Int, rise: Int, colour: Literal) {
  <path d="M0 0v{-height}l{run} {-rise}h{length}v{height}l{-run} {rise}z" fill={colour}/>
  <path d="M0 {-height}l{run} {-rise}h{length}l{-run} {rise}z" fill="#fffaf0" fill-opacity="0.35"/>
  <path d="M{length} 0v{-height}l{run} {-rise}v{height}z" fill="url(#shade)"/>
}

pub view BoxBlock(box: Container) {
  (length, height) = (drawn_length(box.length()), drawn_height(box.height))

  <Block length={length} height={height} run={row_run} rise={row_rise} colour={box.port.tint}/>
  <path
    d="M56 {F64(-height) / 2.0}H{length - 4}"
    stroke={box.port.ink}
    stroke-width={height - 8}
    stroke-dasharray="0.6 4"
    stroke-linecap="butt"
  />
  <Symbol mark={box.port} x={14} y={-height / 2} size={15}/>
  <text x="38" y={5 - height / 2} font-size="16" font-weight="bold" text-anchor="middle">
    {box.number}
  </text>
}

pub view LidBlock(hold: Hold) {
  (run, rise) = (hold.rows * row_run - 2, hold.rows * row_rise - 1)

  <g transform="translate(-3 0)">
    <Block length={long_length + 6} height={lid_height} run={run} rise={rise} colour="#96744a"/>
  </g>
}

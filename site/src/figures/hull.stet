// The ship herself and the sea, in the manner of an engraving.
import ../rules/ship
import ./blocks { Block }
import ./projection { Hull, bay_pitch, long_length, row_rise, row_run }

const stern_length = 130

pub view Patterns() {
  <defs>
    <pattern id="shade" width="3" height="3" patternUnits="userSpaceOnUse">
      <path d="M1 0v3" stroke-width="0.7" opacity="0.6"/>
    </pattern>
    <pattern id="waves" width="96" height="14" patternUnits="userSpaceOnUse">
      <path
        d="M0 4q6-3 12 0t12 0 12 0 12 0 12 0M48 11q6-3 12 0t12 0 12 0 12 0M0 11q6-3 12 0"
        fill="none"
        stroke="#4d6b78"
        stroke-width="0.6"
      />
    </pattern>
  </defs>
}

pub view Sea(hull: Hull) {
  (left, horizon) = (hull.picture_left(), -hull.rise / 2)
  height = hull.depth + 28 - horizon

  <g stroke="none">
    <rect x={left} y={horizon} width="100%" height={height} fill="#dfe2cf"/>
    <rect x={left} y={horizon} width="100%" height={height} fill="url(#waves)"/>
  </g>
  <path d="M{left} {horizon}h{projection.picture_width}" stroke-width="0.5"/>
  <path d="M{left + 60} -118q7-7 13 1q6-8 13-3m14 22q5-5 9 1q5-6 10-2" fill="none"/>
}

// The floor and far walls of a bay, which show through her side and through an open hatch.
pub view Interior(hull: Hull, bay: Int) {
  (left, floor) = (bay * bay_pitch, hull.hold_depth(bay))
  (run, rise) = (hull.run, hull.rise)

  <path d="M{left} {floor}V0l{run} {-rise}h{bay_pitch}v{floor}l{-run} {rise}z" fill="#cbb98f"/>
  <path d="M{left} {floor}V0l{run} {-rise}v{floor}z" fill="url(#shade)"/>
  <path d="M{left} {floor}l{run} {-rise}h{bay_pitch}l{-run} {rise}z" fill="#e4d6b0"/>
}

fn hatchways(hull: Hull) -> Text {
  var path = ""
  for hold in ship.holds(hull.bays) {
    (corner, run, rise) = (hull.lid_corner(hold), hold.rows * row_run, hold.rows * row_rise)
    path.add("M{corner.x} {corner.y}l{run} {-rise}h{long_length}l{-run} {rise}z")
  }

  path
}

fn cutaways(hull: Hull) -> Text {
  var path = ""
  for bay in 0..hull.bays.size {
    path.add("M{bay * bay_pitch + 5} 4h138v{hull.hold_depth(bay) - 4}h-138z")
  }

  path
}

// The deck and the near side, with holes for the hatches and to show the holds.
pub view Plating(hull: Hull) {
  Hull { length, depth, run, rise, .. } = hull
  stern = length + stern_length
  stem = "{run / 2 - 150} {-rise / 2 - 14}"

  <path
    d="M{stem}Q-80 0 0 0H{stern}l{run} {-rise}H{run}Q{run - 90} {-rise} {stem}z{hatchways(hull)}"
    fill="#e9dab2"
    fill-rule="evenodd"
  />
  <path
    d="M{stem}Q-80 0 0 0H{stern}v26q-6 {depth - 36} -50 {depth - 36}H-62Q-78 10 {stem}z{cutaways(hull)}"
    fill="#39403f"
    fill-rule="evenodd"
  />
  <path
    d="M{stern} 0l{run} {-rise}v26q-2 14-14 24L{stern - 26} {depth - 17}Q{stern - 4} {depth / 2 + 8} {stern} 26z"
    fill="#282d2c"
  />
  <path d="M-62 {depth - 10}H{stern - 44}q-10 10-30 10H-66q-14-6 4-10z" fill="#9c4630"/>
  <path
    d="M-90 {depth - 3}q6-4 12 0{"t12 0".repeat((stern + 60) / 12)}v6H-90z"
    fill="#dfe2cf"
    stroke="none"
  />
  <path d="M-44 8v17m-5-12h10m-13 6q8 12 16 0" fill="none" stroke="#e9dab2" stroke-width="1.6"/>
  <path d="M{run / 2 - 64} {-rise / 2 - 2}v-66m-10 16h20m-10-14L{stem}" fill="none"/>
}

pub view Deckhouse(hull: Hull) {
  (run, rise) = (hull.run - 16, hull.rise - 11)

  <g transform="translate({hull.length + 24} -5)">
    <Block length={84} height={54} run={run} rise={rise} colour="#faf3df"/>
    <path d="M12-14h62M12-36h62" stroke-width="6" stroke-dasharray="0 15" stroke-linecap="round"/>
    <g transform="translate(-6 -54)">
      <Block length={58} height={22} run={run} rise={rise} colour="#faf3df"/>
      <path d="M5-12h49" stroke-width="8" stroke-dasharray="8 2" stroke-linecap="butt"/>
    </g>
    <g transform="translate({50 + run / 2} {-49 - rise / 2})">
      <Block length={22} height={40} run={14} rise={10} colour="#b5523a"/>
      <g transform="translate(0 -40)">
        <Block length={22} height={9} run={14} rise={10} colour="#39403f"/>
      </g>
      <path d="M20-62q4-12 20-12t26-6m-36 16q6-7 18-6t24-6" fill="none" stroke-width="0.6"/>
    </g>
  </g>
}

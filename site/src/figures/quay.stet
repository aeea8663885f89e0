// The quay in front of the ship, and the crane that works her.
import ../card/shapes { Point }
import ../rules/replay { Lift, Scene }
import ../rules/ship { Hold }
import ../rules/stacking { Container }
import ./blocks { BoxBlock, LidBlock }
import ./projection { Hull, drawn_height, drawn_length, picture_width }

const strip_height = 72

// New cargo has a strip of its own, in front of the rest. A pile of high cubes there mustn't hide
// the words behind it.
const front_strip_height = 90

pub fn quay_height(has_later_cargo: Bool) -> Int {
  if has_later_cargo { strip_height + front_strip_height } else { strip_height }
}

// Things ashore are drawn smaller, so that a whole port's cargo fits.
const ashore_scale = 0.62
const pile_height = 3
const yard_width = 270
const landed_left = 24
const waiting_left = 440
const lids_left = 850

data Pose { x: F64, y: F64, scale: F64 }

fn aboard(corner: Point) -> Pose { Pose { x: F64(corner.x), y: F64(corner.y), scale: 1.0 } }

fn stowed(hull: Hull, scene: Scene, box: Container) -> Pose {
  aboard(hull.slot_corner(scene.aboard, box.slot))
}

fn ashore(hull: Hull, x: Int, height: F64) -> Pose {
  Pose { x: F64(hull.picture_left() + x), y: F64(hull.depth + 76) - height, scale: ashore_scale }
}

// Piles close up, like a hand of cards, when there are many.
fn in_yard(hull: Hull, left: Int, yard: [Container], box: Container) -> Pose {
  index = yard.find_where(it => it.number == box.number) else panic("the container isn't ashore")
  piles = max(4, yard.size.ceil_div(pile_height))
  var under = 0
  for lower in index % piles..index by piles { under += drawn_height(yard[lower].height) }
  ashore(hull, left + index % piles * yard_width / (piles - 1), F64(under) * ashore_scale)
}

fn in_front(hull: Hull, yard: [Container], box: Container) -> Pose {
  // The first to be loaded are on top.
  behind = in_yard(hull, landed_left, yard.reversed(), box)
  Pose { ..behind, y: behind.y + F64(front_strip_height) }
}

fn on_lid_pile(hull: Hull, pile: [Hold], hold: Hold) -> Pose {
  ashore(hull, lids_left, 5.0 * F64(pile.find(hold) else panic("the lid isn't ashore")))
}

fn Pose.transform(self) -> Text { "translate({@x} {@y}) scale({@scale})" }

pub view Quay(hull: Hull, scene: Scene, has_later_cargo: Bool) {
  <g
    transform="translate({hull.picture_left()} {hull.depth + 28})"
    font-size="15"
    font-style="italic"
  >
    <rect
      x="-1"
      width={picture_width + 2}
      height={quay_height(has_later_cargo) + 1}
      fill="#e6d8b4"
    />
    <path d="M0 3h{picture_width}" stroke="#b39f72" stroke-width="5" stroke-dasharray="30 2"/>
    <text x={landed_left} y="65">"Landed: {scene.landed.size}"</text>
    <text x={waiting_left} y="65">"Set aside: {scene.waiting.size}"</text>
    <text x={lids_left} y="65">"Lids off: {scene.lids.size}"</text>
    if has_later_cargo {
      <text x={landed_left} y={65 + front_strip_height}>
        "New cargo on the quay: {scene.to_load.size}"
      </text>
    }
  </g>
  <Yard hull={hull} left={landed_left} yard={scene.landed}/>
  <Yard hull={hull} left={waiting_left} yard={scene.waiting}/>
  for hold in scene.lids key hold.name() {
    <g transform={on_lid_pile(hull, scene.lids, hold).transform()}><LidBlock hold={hold}/></g>
  }
  for box in scene.to_load.reversed() {
    <g class="new-cargo" transform={in_front(hull, scene.to_load, box).transform()}>
      <BoxBlock box={box}/>
    </g>
  }
}

view Yard(hull: Hull, left: Int, yard: [Container]) {
  for box in yard {
    <g class="ashore" transform={in_yard(hull, left, yard, box).transform()}>
      <BoxBlock box={box}/>
    </g>
  }
}

// Where a lift starts and ends.
fn journey(hull: Hull, before: Scene, lift: Lift) -> (Pose, Pose) {
  var after = copy before
  after.apply(lift)
  match lift {
    :land(box) => (stowed(hull, before, box), in_yard(hull, landed_left, after.landed, box))
    :shift(it) => (stowed(hull, before, it.box), in_yard(hull, waiting_left, after.waiting, it.box))
    :restow(box) | :move(box) =>
      (in_yard(hull, waiting_left, before.waiting, box), stowed(hull, before, box))
    :load(box) => (in_front(hull, before.to_load, box), stowed(hull, before, box))
    :open(hold) => (aboard(hull.lid_corner(hold)), on_lid_pile(hull, after.lids, hold))
    :shut(hold) => (on_lid_pile(hull, before.lids, hold), aboard(hull.lid_corner(hold)))
  }
}

// Goes smoothly from 0 to 1, as `progress` goes from `start` to `end`.
fn ease(progress: F64, start: F64, end: F64) -> F64 {
  t = ((progress - start) / (end - start)).clamp(0.0, 1.0)
  t * t * (3.0 - 2.0 * t)
}

// The load is hoisted, carried across and lowered.
fn hanging(from: Pose, to: Pose, top: F64, progress: F64) -> Pose {
  (up, across, down) =
    (ease(progress, 0.0, 0.35), ease(progress, 0.25, 0.7), ease(progress, 0.6, 1.0))
  Pose {
    x: from.x + (to.x - from.x) * across,
    y: from.y + (top - from.y) * up + (to.y - top) * down,
    scale: from.scale + (1.0 - from.scale) * up + (to.scale - 1.0) * down,
  }
}

pub view Crane(hull: Hull, before: Scene, lift: Lift, progress: F64) {
  live ends = journey(hull, before, lift)
  live top = -F64(hull.rise + 70)

  <g class="crane" transform={hanging(@ends.0, @ends.1, @top, progress).transform()}>
    match lift {
      :land(box) | :restow(box) | :move(box) | :load(box) => <SlungBox box={box}/>
      :shift(removal) => <SlungBox box={removal.box}/>
      :open(hold) | :shut(hold) => {
        <LidBlock hold={hold}/>
        <Sling length={projection.long_length} height={projection.lid_height}/>
      }
    }
  </g>
}

view SlungBox(box: Container) {
  <BoxBlock box={box}/>
  <Sling length={drawn_length(box.length())} height={drawn_height(box.height)}/>
}

view Sling(length: Int, height: Int) {
  <g transform="translate({length / 2 + 10} {-height - 24})">
    <path d="M{4 - length / 2} 17 0 0 {length / 2 - 4} 17M-2 0v-600M2 0v-600" fill="none"/>
    <circle r="4" fill="#8c2f1f"/>
  </g>
}

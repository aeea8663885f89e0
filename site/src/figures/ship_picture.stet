// The ship with her side cut away, and whatever she has aboard.
import ../rules/ship { Hold }
import ../rules/stacking { Container }
import ./blocks { BoxBlock, LidBlock }
import ./hull { Deckhouse, Interior, Patterns, Plating, Sea }
import ./projection { Hull, painting_order, picture_width }

// `children` are drawn in front of the ship, with `room_below` added to the picture for them.
pub view ShipPicture(
  hull: Hull,
  aboard: [Container],
  open: [Hold] = [],
  faded: [Container] = [],
  room_below: Int = 0,
  children: view(),
) {
  live boxes = aboard.sorted_by(box => painting_order(box.slot))
  live shut =
    ship.holds(hull.bays).filter(it => not open.has(it)).sorted_by(it => (it.bay, -it.first_row))
  live sky = hull.rise + 128

  <svg
    class="ship-picture"
    viewBox="{hull.picture_left()} {-@sky} {picture_width} {@sky + hull.depth + 28 + room_below}"
    role="img"
    aria-label="The ship, with {aboard.size.with_noun("container", "containers")} aboard"
  >
    <Patterns/>
    <Sea hull={hull}/>
    for bay in 0..hull.bays.size {
      <Interior hull={hull} bay={bay}/>
      <Cargo
        hull={hull}
        faded={faded}
        boxes={@boxes.filter(box => box.slot.level == :hold and box.slot.bay == bay)}
      />
    }
    <Plating hull={hull}/>
    for hold in @shut key hold.name() {
      corner = hull.lid_corner(hold)
      <g class="shut-lid" transform="translate({corner.x} {corner.y})"><LidBlock hold={hold}/></g>
    }
    <Cargo hull={hull} faded={faded} boxes={@boxes.filter(box => box.slot.level == :deck)}/>
    <Deckhouse hull={hull}/>
    children()
  </svg>
}

view Cargo(hull: Hull, faded: [Container], boxes: [Container]) {
  for box in boxes {
    corner = hull.slot_corner(boxes, box.slot)
    <g class="aboard" class.earlier={faded.has(box)} transform="translate({corner.x} {corner.y})">
      <BoxBlock box={box}/>
    </g>
  }
}

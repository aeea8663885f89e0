// The ship with her side cut away, and whatever she has aboard.
import ../rules/ship { Bay, Hold }
import ../rules/stacking { Container, Height }
import ./blocks { BoxBlock, LidBlock }
import ./hull { Deckhouse, Interior, Patterns, Plating, Sea }
import ./projection { Hull, hull_of, lid_corner, painting_order, picture_width, slot_corner }

// `children` are drawn in front of the ship, with `room_below` added to the picture for them.
pub view ShipPicture(
  bays: [Bay],
  tallest: Height,
  aboard: [Container],
  open: [Hold] = [],
  faded: [Container] = [],
  room_below: Int = 0,
  children: view(),
) {
  live shape = hull_of(bays, tallest)
  live boxes = aboard.sorted_by(box => painting_order(box.slot))
  live shut =
    ship.holds(bays).filter(it => not open.has(it)).sorted_by(it => (it.bay, -it.first_row))
  live sky = @shape.rise + 128

  <svg
    class="ship-picture"
    viewBox="{@shape.picture_left()} {-@sky} {picture_width} {@sky + @shape.depth + 28 + room_below}"
    role="img"
    aria-label="The ship, with {aboard.size.with_noun("container", "containers")} aboard"
  >
    <Patterns/>
    <Sea hull={@shape}/>
    for index, bay in bays key index {
      <Interior hull={@shape} index={index} bay={bay}/>
      <Cargo
        hull={@shape}
        bays={bays}
        faded={faded}
        boxes={@boxes.filter(box => box.slot.level == :hold and box.slot.bay == index)}
      />
    }
    <Plating hull={@shape} bays={bays}/>
    for hold in @shut key hold.name() {
      corner = lid_corner(bays, hold)
      <g class="shut-lid" transform="translate({corner.x} {corner.y})"><LidBlock hold={hold}/></g>
    }
    <Cargo
      hull={@shape}
      bays={bays}
      faded={faded}
      boxes={@boxes.filter(box => box.slot.level == :deck)}
    />
    <Deckhouse hull={@shape}/>
    children()
  </svg>
}

view Cargo(hull: Hull, bays: [Bay], faded: [Container], boxes: [Container]) {
  for box in boxes {
    corner = slot_corner(hull, bays, boxes, box.slot)
    <g class="aboard" class.earlier={faded.has(box)} transform="translate({corner.x} {corner.y})">
      <BoxBlock box={box}/>
    </g>
  }
}

// Containers, and how they may be stacked.
import json { Json }
import ./ports { Mark }
import ./ship { Bay, Length, Slot, Span }

pub const min_tonnes = 2
pub const max_tonnes = 32

pub type Tonnes = Int where min_tonnes <= it <= max_tonnes

// The end of a printed container has room for three digits.
pub type Number = Int where 1 <= it <= 999

// Whichever its height, a container takes one tier.
pub table Height | millimetres: Int {
  ordinary       | 2591
  high_cube      | 2896
}

pub data Container {
  key number: Number,
  port: Mark,
  tonnes: Tonnes,
  slot: Slot,
  height: Height = :ordinary,
} where height == :ordinary or slot.span == :whole

// An ordinary height isn't written, so a lesson with no high cube keeps its edition code.
Container is Json { omits_defaults = true }

pub fn Container.length(self) -> Length { @slot.span.length }

// Whether these are one container, wherever each is stowed. It keeps to its own end of a bay.
pub spec fn is_same(a: Container, b: Container) -> Bool {
  a.number == b.number
    and a.port == b.port
    and a.tonnes == b.tonnes
    and a.height == b.height
    and a.slot.span == b.slot.span
}

pub spec fn times_in(boxes: [Container], box: Container) -> Int {
  boxes.count(other => is_same(other, box))
}

// Whether both slots can be filled. They mustn't overlap, and a short container can't be over a
// long one, which has no corner posts in its middle.
pub fn are_compatible(a: Slot, b: Slot) -> Bool {
  if not a.is_in_line(b) { return true }
  if a.tier == b.tier { return false }
  (upper, lower) = if a.tier > b.tier { (a, b) } else { (b, a) }
  upper.span == :whole or lower.span != :whole
}

// Whether all of the slot rests on the floor, on a lid or on containers.
pub fn is_supported(slot: Slot, boxes: [Container]) -> Bool {
  if slot.tier == 0 { return true }
  has_fore = boxes.any(box => is_next_below(box.slot, slot) and box.slot.span != :aft)
  has_aft = boxes.any(box => is_next_below(box.slot, slot) and box.slot.span != :fore)
  (has_fore or slot.span == :aft) and (has_aft or slot.span == :fore)
}

fn is_next_below(lower: Slot, upper: Slot) -> Bool {
  lower.shares_stack(upper) and lower.tier + 1 == upper.tier
}

pub fn is_over(upper: Slot, lower: Slot) -> Bool {
  upper.is_in_line(lower) and upper.tier > lower.tier
}

// Whether one more container could be put in this slot.
pub fn is_open(slot: Slot, bays: [Bay], boxes: [Container]) -> Bool {
  slot.is_within(bays)
    and boxes.all(box => are_compatible(box.slot, slot))
    and is_supported(slot, boxes)
}

pub fn open_slots(bays: [Bay], boxes: [Container], length: Length) -> List<Slot> {
  ship.slots(bays).filter(slot => slot.span.length == length and is_open(slot, bays, boxes))
}

// Whether the cargo could be built in card: every container is in the ship and supported, has a
// number of its own, and is out of the way of the others.
pub fn is_sound(bays: [Bay], boxes: [Container]) -> Bool {
  boxes.all(box => box.slot.is_within(bays))
    and boxes.all(box => is_supported(box.slot, boxes))
    and boxes.all(a => boxes.count(b => b.number == a.number) == 1)
    and boxes.all(a => boxes.all(b => a == b or are_compatible(a.slot, b.slot)))
}

// The code and its claims both use `is_sound`, so the lemmas below say what it means without it.
// They cut each tier of a stack into a fore half and an aft half.
spec fn fills(slot: Slot, half: Slot) -> Bool {
  (slot.bay, slot.row, slot.level, slot.tier) == (half.bay, half.row, half.level, half.tier)
    and half.span != :whole
    and (slot.span == :whole or slot.span == half.span)
}

pub proof fn sound_cargo_is_in_the_ship(bays: [Bay], boxes: [Container], box: Container) {
  require is_sound(bays, boxes) and boxes.has(box)
  claim bays.get(box.slot.bay) is some(bay)
    and box.slot.row < bay.rows
    and box.slot.tier < (if box.slot.level == :hold { bay.hold_tiers } else { bay.deck_tiers })
}

pub proof fn sound_cargo_shares_no_place_or_number(
  bays: [Bay],
  boxes: [Container],
  i: Size,
  j: Size,
) {
  require is_sound(bays, boxes) and i < j < boxes.size
  claim boxes[i].number != boxes[j].number
  claim every half: Slot {
    not (fills(boxes[i].slot, half) and fills(boxes[j].slot, half))
  }
}

// Nothing floats or overhangs, and a short container never stands on a long one.
pub proof fn sound_cargo_is_held_up(bays: [Bay], boxes: [Container], upper: Container, half: Slot) {
  require is_sound(bays, boxes) and boxes.has(upper) and fills(upper.slot, half) and half.tier > 0
  claim any lower in boxes {
    fills(lower.slot, Slot { ..half, tier: half.tier - 1 })
      and (upper.slot.span == :whole or lower.slot.span != :whole)
  }
}

// Nor is too much refused: a long container can go on any stack that's level and has room.
pub proof fn a_level_stack_takes_a_long(bays: [Bay], boxes: [Container], slot: Slot) {
  require slot.span == :whole and slot.bay < bays.size

  spec bay = bays[slot.bay]
  spec has_room = slot.row < bay.rows
    and slot.tier < (if slot.level == :hold { bay.hold_tiers } else { bay.deck_tiers })
  spec is_on_top = every box in boxes {
    if (box.slot.bay, box.slot.row, box.slot.level) == (slot.bay, slot.row, slot.level) {
      box.slot.tier < slot.tier
    }
  }

  spec is_level = slot.tier == 0 or every span in [Span.fore, Span.aft] {
    any box in boxes { fills(box.slot, Slot { ..slot, tier: slot.tier - 1, span }) }
  }

  claim if has_room and is_on_top and is_level { is_open(slot, bays, boxes) }
}

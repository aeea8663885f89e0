// Containers, and how they may be stacked.
import json { Json }
import ./ports { Mark }
import ./ship { Bay, Length, Slot }

pub const min_tonnes = 2
pub const max_tonnes = 32

pub type Tonnes = Int where min_tonnes <= it <= max_tonnes

// The end of a printed container has room for three digits.
pub type Number = Int where 1 <= it <= 999

pub data Container { key number: Number, port: Mark, tonnes: Tonnes, slot: Slot }

Container is Json

pub fn Container.length(self) -> Length { @slot.span.length }

// Whether these are one container, wherever each is stowed. It keeps to its own end of a bay.
pub spec fn is_same(a: Container, b: Container) -> Bool {
  a.number == b.number and a.port == b.port and a.tonnes == b.tonnes and a.slot.span == b.slot.span
}

pub spec fn times_in(boxes: [Container], box: Container) -> Int {
  boxes.count(other => is_same(other, box))
}

// Whether both slots can be filled. They mustn't overlap, and a short container can't be over a
// long one, which has no corner posts in its middle.
pub fn are_compatible(a: Slot, b: Slot) -> Bool {
  if not a.is_in_line(b) { return true }
  if a.tier == b.tier { return false }
  (upper, lower) = if a.tier > b.tier { (a, b) } else { (b, a) }
  upper.span == :whole or lower.span != :whole
}

// Whether all of the slot rests on the floor, on a lid or on containers.
pub fn is_supported(slot: Slot, boxes: [Container]) -> Bool {
  if slot.tier == 0 { return true }
  has_fore = boxes.any(box => is_next_below(box.slot, slot) and box.slot.span != :aft)
  has_aft = boxes.any(box => is_next_below(box.slot, slot) and box.slot.span != :fore)
  (has_fore or slot.span == :aft) and (has_aft or slot.span == :fore)
}

fn is_next_below(lower: Slot, upper: Slot) -> Bool {
  lower.shares_stack(upper) and lower.tier + 1 == upper.tier
}

pub fn is_over(upper: Slot, lower: Slot) -> Bool {
  upper.is_in_line(lower) and upper.tier > lower.tier
}

// Whether one more container could be put in this slot.
pub fn is_open(slot: Slot, bays: [Bay], boxes: [Container]) -> Bool {
  slot.is_within(bays)
    and boxes.all(box => are_compatible(box.slot, slot))
    and is_supported(slot, boxes)
}

// Whether the cargo could be built in card: every container is in the ship and supported, has a
// number of its own, and is out of the way of the others.
pub fn is_sound(bays: [Bay], boxes: [Container]) -> Bool {
  boxes.all(box => box.slot.is_within(bays))
    and boxes.all(box => is_supported(box.slot, boxes))
    and boxes.all(a => boxes.count(b => b.number == a.number) == 1)
    and boxes.all(a => boxes.all(b => a == b or are_compatible(a.slot, b.slot)))
}

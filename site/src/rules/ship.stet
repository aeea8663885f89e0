// The shape of the ship, and the places in it where a container can stand. Bays count from the
// bow, rows from the port side and tiers from the bottom. All start at 0, and are shown from 1.
import json { Json }

pub const max_bays = 4
pub const max_rows = 4
pub const max_tiers = 3

pub type Rows = Int where 1 <= it <= max_rows
pub type Tiers = Int where 1 <= it <= max_tiers

// A bay is as long as one long container. If `split` isn't 0, that many rows make a port hold and
// the rest a starboard hold, each with a lid of its own.
pub data Bay { rows: Rows, hold_tiers: Tiers, deck_tiers: Tiers, split: Int = 0 }
  where 0 <= split < rows

pub type Level = hold | deck
pub type Length = short | long

// The part of a bay's length that a container takes up.
pub table Span | length: Length {
  fore         | :short
  aft          | :short
  whole        | :long
}

pub table Side | letter: Str {
  both         | ""
  port         | "P"
  starboard    | "S"
}

pub type BayIndex = Int where 0 <= it < max_bays
pub type RowIndex = Int where 0 <= it < max_rows
pub type TierIndex = Int where 0 <= it < max_tiers

pub data Slot { bay: BayIndex, row: RowIndex, level: Level, tier: TierIndex, span: Span }

// A stack, and the end of it that a container takes, at whatever tier.
pub data Place { bay: BayIndex, row: RowIndex, level: Level, span: Span }

// The space under one lid.
pub data Hold { bay: Int, side: Side, first_row: RowIndex, rows: Rows, tiers: Tiers }

Bay is Json
Slot is Json
Place is Json

pub fn Bay.tiers(self, level: Level) -> Tiers {
  if level == :hold { @hold_tiers } else { @deck_tiers }
}

pub fn Bay.side_of(self, row: Int) -> Side {
  if @split == 0 { :both } else if row < @split { :port } else { :starboard }
}

pub fn Bay.holds(self, bay: Int) -> List<Hold> {
  // Each row is under exactly one lid, and that's the one that `side_of` names.
  claim every row in 0..@rows { result.count(hold => hold.has_row(row)) == 1 }
  claim every hold in result {
    every row in 0..@rows { hold.has_row(row) == (hold.side == @side_of(row)) }
  }

  claim every hold in result { hold.bay == bay and hold.tiers == @hold_tiers }

  whole = Hold { bay, side: :both, first_row: 0, rows: @rows, tiers: @hold_tiers }
  if @split == 0 { return [whole] }

  [
    Hold { ..whole, side: :port, rows: @split },
    Hold { ..whole, side: :starboard, first_row: @split, rows: @rows - @split },
  ]
}

// A hold is a whole bay, or what's on one side of the bay's split.
pub spec fn is_hold_of(bays: [Bay], hold: Hold) -> Bool {
  bay = bays.get(hold.bay) else return false
  (from, to) = (hold.first_row, hold.first_row + hold.rows)
  hold.tiers == bay.hold_tiers and match hold.side {
    :both => bay.split == 0 and from == 0 and to == bay.rows
    :port => bay.split > 0 and from == 0 and to == bay.split
    :starboard => bay.split > 0 and from == bay.split and to == bay.rows
  }
}

pub fn holds(bays: [Bay]) -> List<Hold> {
  claim every hold: Hold {
    result.count(it => it == hold) == Int(is_hold_of(bays, hold))
  }

  claim every slot: Slot {
    if slot.is_within(bays) {
      any hold in result { hold.serves(slot) }
    }
  }

  var found = List<Hold>()
  for index, bay in bays {
    invariant every hold: Hold {
      found.count(it => it == hold) == Int(hold.bay < index and is_hold_of(bays, hold))
    }

    invariant every slot: Slot {
      if slot.is_within(bays) and slot.bay < index {
        any hold in found { hold.serves(slot) }
      }
    }

    found.append(bay.holds(index))
  }

  found
}

pub fn Hold.has_row(self, row: Int) -> Bool { @first_row <= row < @first_row + @rows }

// Whether the slot is in this hold or on its lid.
pub fn Hold.serves(self, slot: Slot) -> Bool { slot.bay == @bay and @has_row(slot.row) }

pub fn Hold.name(self) -> Text { "{@bay + 1}{@side.letter}" }

pub fn Slot.is_within(self, bays: [Bay]) -> Bool {
  @bay < bays.size and @row < bays[@bay].rows and @tier < bays[@bay].tiers(@level)
}

pub fn Slot.shares_stack(self, other: Slot) -> Bool {
  @bay == other.bay and @row == other.row and @level == other.level
}

// Whether the slots are in one stack, and not at opposite ends of it.
pub fn Slot.is_in_line(self, other: Slot) -> Bool {
  @shares_stack(other) and (@span == other.span or @span == :whole or other.span == :whole)
}

pub fn Slot.place(self) -> Place {
  // The card goes by a container's place and the voyage by its slot, so the two have to agree.
  claim (result.bay, result.row, result.level, result.span) == (@bay, @row, @level, @span)

  Place { bay: @bay, row: @row, level: @level, span: @span }
}

pub fn Place.at(self, tier: TierIndex) -> Slot {
  Slot { bay: @bay, row: @row, level: @level, tier, span: @span }
}

pub fn Place.floor(self) -> Slot { @at(0) }

pub fn Place.describe(self, tier: TierIndex? = none) -> Text {
  at_tier = if tier is some(index) { " tier {index + 1}" } else { "" }
  end = if @span == :whole { "" } else { ", {@span.name}" }
  "bay {@bay + 1}, row {@row + 1}, {@level.name}{at_tier}{end}"
}

pub fn Slot.describe(self) -> Text { @place().describe(@tier) }

// Whether the slot comes before this row, going by bay and then by row.
pub spec fn is_ahead(slot: Slot, bay: Int, row: Int) -> Bool {
  slot.bay < bay or (slot.bay == bay and slot.row < row)
}

pub spec fn is_from_the_bow(listed: [Slot]) -> Bool {
  every later in 0..listed.size {
    every earlier in 0..later {
      not is_ahead(listed[later], listed[earlier].bay, listed[earlier].row)
    }
  }
}

// Every slot of the ship: from the bow, then from the port side, then from the bottom.
pub fn slots(bays: [Bay]) -> List<Slot> {
  claim every slot: Slot {
    if slot.is_within(bays) { result.has(slot) }
  }

  claim is_from_the_bow(result)

  var found = List<Slot>()
  for index, bay in bays {
    for row in 0..bay.rows {
      invariant every slot: Slot {
        if slot.is_within(bays) and is_ahead(slot, index, row) { found.has(slot) }
      }

      invariant is_from_the_bow(found) and every slot in found { is_ahead(slot, index, row) }

      found.append(stack(index, row, :hold, bay.hold_tiers))
      found.append(stack(index, row, :deck, bay.deck_tiers))
    }
  }

  found
}

fn stack(bay: BayIndex, row: RowIndex, level: Level, tiers: Tiers) -> List<Slot> {
  claim every slot: Slot {
    result.has(slot)
      == (slot.bay == bay and slot.row == row and slot.level == level and slot.tier < tiers)
  }

  var found = List<Slot>()
  for tier in 0..tiers {
    found.append(Span.all.map(span => Slot { bay, row, level, tier, span }))
  }

  found
}

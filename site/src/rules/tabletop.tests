// A plain model of a student at the table, who follows the printed rules. It knows nothing of what
// blocks what: it has piles of card, and can only take the top off one or add to it.
import ./booking { Booking }
import ./ports { Mark }
import ./ship { Level, Slot }
import ./stacking { Container }
import ./stow { Stow }

// A long container is in the piles at both ends.
data Stack { bay: Int, row: Int, level: Level, lid: Int, height: Int, ends: List<List<Container>> }

pub data Tabletop { stacks: List<Stack>, later: List<Booking> }

pub data Worked {
  discharged: List<Int> = [],
  shifted: List<Int> = [],
  loaded: List<Int> = [],
  shut_out: List<(Int, Text)> = [],
  lids: Int = 0,
  extra_lifts: Int = 0,
}

fn ends_of(box: Container) -> List<Int> {
  match box.slot.span {
    :fore => [0]
    :aft => [1]
    :whole => [0, 1]
  }
}

fn Stack.put(edit self, box: Container) -> Bool {
  ends = ends_of(box)
  tier = @ends[ends[0]].size
  if tier >= @height or ends.any(end => @ends[end].size != tier) { return false }
  slot = Slot { bay: @bay, row: @row, level: @level, tier, span: box.slot.span }
  for end in ends { @ends[end].push(Container { ..box, slot }) }
  true
}

fn Stack.objection_to(self, box: Container) -> Text? {
  piles = ends_of(box).map(end => @ends[end])
  if piles.all(pile => pile.size == @height) { return "full" }
  if piles.any(pile => pile.size != piles[0].size) { return "uneven" }
  if piles.size == 1 and piles[0].last() is some(top) and top.slot.span == :whole {
    return "on_long"
  }

  none
}

fn Stack.new_cargo(self, later: [Booking], port: Mark) -> List<Container> {
  var found = List<Container>()
  for it in later.sorted_by(other => other.turn) {
    if it.from == port and (it.place.bay, it.place.row, it.place.level) == (@bay, @row, @level) {
      slot = Slot { bay: @bay, row: @row, level: @level, tier: 0, span: it.place.span }
      found.push(Container {
        number: it.number,
        port: it.port,
        tonnes: it.tonnes,
        slot,
        height: it.height,
      })
    }
  }

  found
}

fn Stack.dig_for(edit self, is_wanted: fn(Container) -> Bool) -> List<Container> {
  var dug = List<Container>()
  for end in 0..2 {
    while @ends[end].any(box => is_wanted(box)) {
      top = copy @ends[end][@ends[end].size - 1]
      for other in ends_of(top) { expect @ends[other].pop() == top }
      dug.push(top)
    }
  }

  dug
}

pub fn Tabletop.new(cargo: Stow) -> Tabletop {
  var model = Tabletop { stacks: [], later: cargo.later_cargo }
  for bay, shape in cargo.bays {
    for row in 0..shape.rows {
      lid = 2 * bay + (if row < shape.split { 0 } else { 1 })
      for (level, height) in [(Level.hold, shape.hold_tiers), (Level.deck, shape.deck_tiers)] {
        model.stacks.push(Stack { bay, row, level, lid, height, ends: [[], []] })
      }
    }
  }

  for box in cargo.home_cargo.sorted_by(it => it.slot.tier) { expect model.put_back(box) }
  model
}

fn Tabletop.put_back(edit self, box: Container) -> Bool {
  for edit stack in @stacks {
    if stack.bay == box.slot.bay and stack.row == box.slot.row and stack.level == box.slot.level {
      return stack.put(box)
    }
  }

  false
}

fn Tabletop.put_elsewhere(edit self, box: Container, open_lids: Set<Int>) -> Bool {
  for edit stack in @stacks {
    if stack.level == :deck and stack.put(box) { return true }
  }

  for edit stack in @stacks {
    if stack.level == :hold and open_lids.has(stack.lid) and stack.put(box) { return true }
  }

  false
}

// Returns those that are still on the quay, in the order that they were in.
fn Tabletop.find_places(edit self, quay: [Container], open_lids: Set<Int>) -> List<Container> {
  var tilting = List<Container>()
  for box in quay {
    if not @put_back(box) { tilting.push(box) }
  }

  for box in tilting.sorted_by(it => it.number) {
    if @put_elsewhere(box, open_lids) { tilting.retain(it => it != box) }
  }

  tilting
}

pub fn Tabletop.work(edit self, port: Mark) -> Worked {
  var lids = Set<Int>(), quay = List<Container>(), shifted = List<Container>()
  for stack in @stacks {
    has_due = stack.ends.any(pile => pile.any(box => box.port == port))
    if stack.level == :hold and (has_due or not stack.new_cargo(@later, port).is_empty()) {
      lids.add(stack.lid)
    }
  }

  for edit stack in @stacks {
    must_clear = stack.level == :deck and lids.has(stack.lid)
    quay.append(stack.dig_for(box => must_clear or box.port == port))
  }

  var worked = Worked { lids: lids.size }
  for box in reverse quay {
    if box.port == port {
      worked.discharged.push(box.number)
      continue
    }

    worked.shifted.push(box.number)
    shifted.push(box)
  }

  placeless = @find_places(shifted, lids)
  for edit stack in @stacks {
    for box in stack.new_cargo(@later, port) {
      if stack.objection_to(box) is some(why) {
        worked.shut_out.push((box.number, why))
      } else {
        expect stack.put(box)
        worked.loaded.push(box.number)
      }
    }
  }

  worked.extra_lifts = 2 * shifted.size - @find_places(placeless, lids).size
  worked
}

pub fn Tabletop.boxes(self) -> List<Container> {
  @stacks
    .flat_map(stack => stack.ends[0] + stack.ends[1].filter(box => box.slot.span == :aft))
    .sorted_by(box => box.number)
}

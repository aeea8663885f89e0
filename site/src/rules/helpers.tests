// Short ways to write ships and cargo in tests.
import random
import ./booking
import ./lesson { Lesson }
import ./ports { Mark, Port }
import ./ship { Bay, Level, Place, Slot, Span }
import ./stow { Stow }

pub const roomy = Bay { rows: 3, hold_tiers: 3, deck_tiers: 3 }

pub fn at(level: Level, row: Int, tier: Int, span: Span, bay: Int = 0) -> Slot {
  Slot { bay, row, level, tier, span }
}

// The containers are numbered from 1, in the order that they're given.
pub fn stow_of(bays: [Bay], cargo: [(Slot, Mark)]) -> Stow {
  var built = Stow(roomy)
  expect built.rearrange(bays, [], [])
  for (slot, port) in cargo { expect built.place(slot, port, 10) }
  built
}

// A route through the first four marks, which are all that the random cargoes use.
pub const four_ports: List<Port> = Mark.all[..4].map(mark => Port { mark, name: "" })

fn random_bays(edit rng: random.Rng) -> List<Bay> {
  var bays = List<Bay>()
  for _ in 0..=rng.below(3) {
    rows = 1 + rng.below(4)
    (hold_tiers, deck_tiers) = (1 + rng.below(3), 1 + rng.below(3))
    bays.push(Bay { rows, hold_tiers, deck_tiers, split: rng.below(rows) })
  }

  bays
}

// A ship of any shape, with up to `attempts` containers for the first four marks.
pub fn random_stow(seed: u32, attempts: Int) -> Stow {
  var rng = random.new(seed)
  var built = stow_of(random_bays(edit rng), [])
  for _ in 0..attempts {
    open = built.open_slots(if rng.below(3) == 0 { :long } else { :short })
    if open.is_empty() { continue }
    expect built.place(open[rng.below(open.size)], Mark.all[rng.below(4)], 2 + rng.below(31))
  }

  built
}

// Long containers stand on pairs of short ones, and the deck is nearly full. So at each port
// several may lose their footing, and compete for the places that are left.
pub fn crowded_stow(seed: u32) -> Stow {
  var rng = random.new(seed)
  var built = stow_of(random_bays(edit rng), [])
  for slot in ship.slots(built.bays) {
    if (slot.span == :whole) == (slot.tier > 0) and rng.below(8) > 0 {
      built.place(slot, Mark.all[rng.below(4)], 10)
    }
  }

  var numbers = built.home_cargo.map(box => box.number), boxes = copy built.home_cargo
  rng.shuffle(edit numbers)
  for index, number in numbers { boxes[index].number = number }
  expect built.rearrange(built.bays, boxes, [])
  built
}

// Adds later cargo for `four_ports`, with no regard for whether it will fit. Half of it takes
// the place of a container that's landed there, as she'd plan it.
pub fn with_later_cargo(take built: Stow, seed: u32) -> Stow {
  var rng = random.new(seed)
  slots = ship.slots(built.bays)
  for _ in 0..rng.below(24) {
    from = rng.below(3)
    vacated = built.home_cargo.filter(box => box.port == Mark.all[from]).map(box => box.slot)
    choices = if vacated.is_empty() or rng.below(2) == 0 { slots } else { vacated }
    (place, port) = (choices[rng.below(choices.size)].place(), from + 1 + rng.below(3 - from))
    expect built.book(Mark.all[from], place, Mark.all[port], 2 + rng.below(31))
  }

  var queue = copy built.later_cargo
  rng.shuffle(edit queue)
  expect built.rearrange(built.bays, built.home_cargo, booking.with_turns(queue))
  built
}

// Makes about half of the long containers high cubes, wherever they're loaded.
pub fn with_high_cubes(take built: Stow, seed: u32) -> Stow {
  var rng = random.new(seed)
  for box in built.consignments() {
    if box.length() == :long and rng.below(2) == 0 {
      expect built.set_height(box.number, :high_cube)
    }
  }

  built
}

// The same lesson, with these containers as high cubes.
pub fn heightened(take shown: Lesson, numbers: [Int]) -> Lesson {
  for number in numbers { shown.change_stow(it => it.set_height(number, :high_cube)) }
  expect high_cubes(shown.stow) == numbers
  shown
}

pub fn high_cubes(cargo: Stow) -> List<Int> {
  cargo.consignments().filter(box => box.height == :high_cube).map(box => Int(box.number)).sorted()
}

// Its ports are named after their marks, as in "disc town", and come in any order.
pub fn random_lesson(seed: u32, attempts: Int) -> Lesson {
  var rng = random.new(seed)
  var route = Mark.all[..4].map(mark => Port { mark, name: "{mark.name} town" })
  rng.shuffle(edit route)
  Lesson.of("Week 3", "", "Leith", route, random_stow(seed, attempts))
    else panic("a port is missing")
}

// Oslo has the disc, and Riga the triangle.
pub fn oslo_then_riga(bays: [Bay], cargo: [(Slot, Mark)]) -> Lesson {
  route = [Port { mark: :disc, name: "Oslo" }, Port { mark: :triangle, name: "Riga" }]
  Lesson.of("Week 3", "", "Leith", route, stow_of(bays, cargo)) else panic("a port is missing")
}

pub const low_deck = Bay { rows: 2, hold_tiers: 2, deck_tiers: 1 }

// No. 3 loses its footing at the first port, and Nos. 4 and 5 fill the deck of `low_deck`.
pub const tilting_cargo: List<(Slot, Mark)> = [
  (at(:hold, 0, 0, :fore), :disc),
  (at(:hold, 0, 0, :aft), :triangle),
  (at(:hold, 0, 1, :whole), :triangle),
  (at(:deck, 0, 0, :whole), :triangle),
  (at(:deck, 1, 0, :whole), :triangle),
]

pub const oslo = Mark.disc
pub const riga = Mark.triangle
pub const kiel = Mark.square
pub const one_row = Bay { rows: 1, hold_tiers: 2, deck_tiers: 2 }

pub fn stack(level: Level, row: Int, span: Span, bay: Int = 0) -> Place {
  Place { bay, row, level, span }
}

// She sails from Leith to Oslo, Riga and Kiel. Each of `later` has its loading port, its place and
// its own port, and they're numbered after `cargo`.
pub fn baltic(bays: [Bay], cargo: [(Slot, Mark)], later: [(Mark, Place, Mark)]) -> Lesson {
  var built = stow_of(bays, cargo)
  for (from, place, port) in later { expect built.book(from, place, port, 10) }
  route =
    [(oslo, "Oslo"), (riga, "Riga"), (kiel, "Kiel")].map(((mark, name)) => Port { mark, name })
  Lesson.of("Week 5", "", "Leith", route, built) else panic("a port is out of order")
}

// Oslo loads No. 2, for Kiel, over No. 1, for Riga.
pub fn buried_at_oslo() -> Lesson {
  baltic([one_row], [(at(:hold, 0, 0, :whole), riga)], [(oslo, stack(:hold, 0, :whole), kiel)])
}

// Oslo has to shift No. 3 and No. 2, and loads No. 4 in the hold and No. 5 on deck.
pub fn busy_oslo() -> Lesson {
  baltic(
    [one_row],
    [
      (at(:hold, 0, 0, :whole), oslo),
      (at(:hold, 0, 1, :whole), riga),
      (at(:deck, 0, 0, :whole), kiel),
    ],
    [(oslo, stack(:hold, 0, :whole), kiel), (oslo, stack(:deck, 0, :whole), riga)],
  )
}

// No. 3 loses its footing at Oslo, and takes the place that was meant for No. 7.
pub fn shut_out_at_oslo() -> Lesson {
  cargo = tilting_cargo + [(at(:hold, 1, 0, :whole), riga)]
  baltic([Bay { ..low_deck, split: 1 }], cargo, [(oslo, stack(:hold, 1, :whole), riga)])
}

// No. 3 loses its footing at Oslo, and gets it back when No. 5 is loaded.
pub fn levelled_at_oslo() -> Lesson {
  baltic([Bay { ..one_row, deck_tiers: 1 }], tilting_cargo[..4], [
    (oslo, stack(:hold, 0, :fore), riga),
  ])
}

// The lessons that come with the page.
import ./lesson { Brief, Lesson, Title }
import ./ports { Mark, Name, Port }
import ./ship { Bay, Level, Place, Span }
import ./stacking { Tonnes }
import ./stow { Stow }

data Item { span: Span, port: Mark, tonnes: Tonnes }

// One stack, from the bottom up. Bays and rows count from 1 here, as they do on the loading plan.
data Pile { bay: Int, row: Int, level: Level, items: List<Item> }

// `call` is 1 for the first port of the route, and so on.
fn long(call: Int, tonnes: Tonnes) -> Item {
  Item { span: :whole, port: Mark.all[call - 1], tonnes }
}

fn fore(call: Int, tonnes: Tonnes) -> Item { Item { ..long(call, tonnes), span: :fore } }
fn aft(call: Int, tonnes: Tonnes) -> Item { Item { ..long(call, tonnes), span: :aft } }

fn hold(bay: Int, row: Int, items: [Item]) -> Pile { Pile { bay, row, level: :hold, items } }
fn deck(bay: Int, row: Int, items: [Item]) -> Pile { Pile { bay, row, level: :deck, items } }

// The first of `places` is her home. Each of the `later` piles is loaded at the call beside it.
fn sample(
  title: Title,
  brief: Brief,
  places: [Name],
  bays: [Bay],
  piles: [Pile],
  later: [(Int, Pile)] = [],
) -> Lesson {
  var stow = Stow(bays[0])
  stow.rearrange(bays, [], [])
  for pile in piles {
    for item in pile.items {
      slot = stow.open_slots(item.span.length).first_where(
        it => it.bay + 1 == pile.bay
          and it.row + 1 == pile.row
          and it.level == pile.level
          and it.span == item.span
      )
      stow.place(slot else panic("a sample's pile can't be stacked"), item.port, item.tonnes)
    }
  }

  for (call, pile) in later {
    for item in pile.items {
      place = Place { bay: pile.bay - 1, row: pile.row - 1, level: pile.level, span: item.span }
      stow.book(Mark.all[call - 1], place, item.port, item.tonnes)
    }
  }

  route = List.filled_by(places.size - 1, i => Port { mark: Mark.all[i], name: places[i + 1] })
  Lesson.of(title, brief, places[0], route, stow) else panic("a sample has cargo for no port")
}

pub const buried_box = sample(
  "The Buried Box",
  "One container was loaded out of turn. Find it on the plan, then unload the model and see what it costs.",
  ["Aberdeen", "Kirkwall", "Lerwick"],
  [Bay { rows: 2, hold_tiers: 3, deck_tiers: 1 }],
  [
    hold(1, 1, [long(1, 28), long(2, 19), long(2, 11)]),
    hold(1, 2, [fore(2, 21), aft(2, 20), long(1, 14)]),
    deck(1, 2, [long(1, 8)]),
  ],
)

pub const under_the_hatch = sample(
  "Under the Hatch",
  "Every stack on deck is in good order, yet the crane at Rotterdam is kept busy. Unload the ship port by port, and explain why.",
  ["Felixstowe", "Rotterdam", "Lisbon", "Genoa", "Piraeus"],
  [
    Bay { rows: 2, hold_tiers: 2, deck_tiers: 2 },
    Bay { rows: 3, hold_tiers: 2, deck_tiers: 2, split: 2 },
    Bay { rows: 3, hold_tiers: 2, deck_tiers: 2 },
  ],
  [
    hold(1, 1, [fore(4, 22), aft(4, 21), long(3, 18)]),
    hold(1, 2, [long(4, 28), long(3, 20)]),
    deck(1, 1, [long(2, 14)]),
    deck(1, 2, [long(2, 16), long(1, 7)]),
    hold(2, 1, [fore(3, 24), aft(3, 23), long(1, 19)]),
    hold(2, 2, [long(4, 30)]),
    hold(2, 3, [long(4, 29), long(3, 22)]),
    deck(2, 1, [fore(2, 9), aft(3, 11)]),
    deck(2, 2, [long(3, 15), long(2, 8)]),
    deck(2, 3, [long(2, 17)]),
    hold(3, 1, [long(2, 27), long(4, 13)]),
    hold(3, 3, [fore(3, 20), aft(3, 18)]),
    deck(3, 1, [fore(1, 6), aft(1, 10)]),
  ],
)

pub const odd_pair = sample(
  "The Odd Pair",
  "Two short containers carry a long one, but they leave at different ports. Follow the long one: where does it go, and what does it block there?",
  ["Singapore", "Colombo", "Mombasa", "Durban"],
  [Bay { rows: 2, hold_tiers: 2, deck_tiers: 1 }, Bay { rows: 2, hold_tiers: 2, deck_tiers: 1 }],
  [
    hold(1, 1, [long(3, 26), long(2, 17)]),
    hold(1, 2, [fore(3, 19), aft(3, 22)]),
    deck(1, 2, [long(1, 9)]),
    hold(2, 1, [fore(1, 23), aft(2, 21), long(3, 15)]),
    hold(2, 2, [long(2, 25)]),
    deck(2, 1, [fore(1, 7), aft(1, 8)]),
  ],
)

pub const clean_stow = sample(
  "A Clean Stow",
  "Each port has a hatch of its own. Show that no lift is wasted, then swap two containers to do as much harm as you can.",
  ["Halifax", "Boston", "Norfolk", "Savannah"],
  [
    Bay { rows: 2, hold_tiers: 2, deck_tiers: 2, split: 1 },
    Bay { rows: 2, hold_tiers: 2, deck_tiers: 2 },
  ],
  [
    hold(1, 1, [fore(1, 22), aft(1, 20), long(1, 16)]),
    hold(1, 2, [long(2, 27), long(2, 18)]),
    deck(1, 2, [long(2, 12)]),
    hold(2, 1, [long(3, 29), long(3, 21)]),
    hold(2, 2, [fore(3, 24), aft(3, 23)]),
    deck(2, 1, [long(2, 13), long(1, 6)]),
  ],
)

pub const new_over_old = sample(
  "New over Old",
  "She leaves Hull with nothing in the way, but she loads as she goes. Which new containers cost extra lifts, and where would you have put them?",
  ["Hull", "Antwerp", "Bilbao", "Porto"],
  [Bay { rows: 2, hold_tiers: 2, deck_tiers: 2 }; 2],
  [
    hold(1, 1, [long(2, 27)]),
    hold(1, 2, [fore(2, 21), aft(2, 19)]),
    deck(1, 2, [long(1, 10)]),
    hold(2, 1, [long(3, 29), long(3, 17)]),
    deck(2, 1, [long(2, 12)]),
  ],
  later: [
    (1, hold(1, 1, [long(3, 20)])),
    (1, hold(2, 2, [fore(3, 23), aft(3, 22)])),
    (2, deck(2, 2, [long(3, 8)])),
  ],
)

pub const empty_ship = sample(
  "An Empty Ship",
  "",
  ["Leith", "Bergen", "Reykjavik"],
  [Bay { rows: 3, hold_tiers: 2, deck_tiers: 2 }; 2],
  [],
)

pub const all: List<Lesson> = [
  buried_box,
  under_the_hatch,
  odd_pair,
  clean_stow,
  new_over_old,
  empty_ship,
]

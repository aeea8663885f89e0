import test_tabs { BrowserTab, css }
import ../page_helpers { open_lesson }
import ../rules/edition { edition_of }
import ../rules/helpers {
  at, baltic, buried_at_oslo, busy_oslo, heightened, kiel, low_deck, oslo, oslo_then_riga,
  random_lesson, riga, roomy, shut_out_at_oslo, stack, stow_of, tilting_cargo,
}
import ../rules/samples
import ../rules/ship { Bay, Span }
import ../rules/lesson
import ../rules/tabletop { Tabletop }

with test_tabs

test "the loading plan lists the cargo, and gives nothing away" {
  tab = open_lesson(samples.buried_box, "V. The Papers")
  expect tab.is_visible("From Aberdeen → Kirkwall → Lerwick")
  expect tab.is_visible("Cargo: 7 containers, 121 tonnes")
  expect tab.texts(css(".cargo-list tr:nth-child(5) td"))
    == ["5", "Lerwick", "short", "20 t", "bay 1, row 2, hold tier 1, aft"]
  expect tab.texts(css(".tile b")) == ["7", "3", "2", "1", "6", "4", "5"]
  expect tab.count(css(".flagged, .extra, .verdict")) == 0
}

test "the answer sheet tells overstows from containers moved just for a lid" {
  tab = open_lesson(samples.under_the_hatch, "V. The Papers")
  tab.click("Answer sheet")
  expect tab.texts(css(".summary td")).chunks(6).map(row => row.join(" | ")) == [
    "Rotterdam | 8, 11, 24, 25 | 2P | none | 15, 16, 17, 18 | 8",
    "Lisbon | 6, 7, 15, 18, 19, 20 | 3 | 21 | none | 2",
    "Genoa | 3, 5, 9, 10, 14, 16, 17, 22, 23 | 1, 2P, 2S, 3 | none | none | 0",
    "Piraeus | 1, 2, 4, 12, 13, 21 | 1, 2P, 2S, 3 | none | none | 0",
  ]
  expect tab.texts(css(".verdict")) == ["The voyage costs 10 extra lifts."]
    and tab.count(css(".extra")) == 10
}

test "the answer sheet follows a long container to its new place" {
  tab = open_lesson(samples.odd_pair, "V. The Papers")
  tab.click("Answer sheet")
  expect tab.texts(css(".extra")) == [
    "Lift No. 8 off: it stands over No. 6.",
    "Move No. 8 to bay 1, row 1, deck tier 1, as its own stack is no longer level.",
    "Lift No. 8 off: it is on lid 1, which must come off for No. 2.",
    "Put No. 8 back, in bay 1, row 1, deck tier 1.",
  ]
}

test "the answer sheet and the voyage load an open hold before its lid goes back" {
  tab = open_lesson(oslo_then_riga([low_deck], tilting_cargo), "V. The Papers")
  reloading: List<Text> = [
    "Move No. 3 to bay 1, row 2, hold tier 1, as its own stack is no longer level.",
    "Put lid 1 back.",
    "Put No. 5 back, in bay 1, row 2, deck tier 1.",
    "Put No. 4 back, in bay 1, row 1, deck tier 1.",
  ]
  tab.click("Answer sheet")
  expect tab.texts(css(".verdict")) == ["The voyage costs 6 extra lifts."]
  expect tab.texts(css(".handout section:first-of-type li"))[5..] == reloading
  tab.click("III. The Voyage")
  expect tab.texts(css(".lifts li"))[5..] == reloading
  tab.click(reloading[0])
  expect tab.is_visible("Lid 1 off") and tab.texts(css(".remaining .tile b")) == ["2", "3"]
}

test "a container that's left ashore is reported, both in the answers and while loading" {
  cargo = stow_of(
    [Bay { rows: 1, hold_tiers: 1, deck_tiers: 2 }],
    [
      (at(:deck, 0, 0, :fore), :disc),
      (at(:deck, 0, 0, :aft), :triangle),
      (at(:deck, 0, 1, :whole), :triangle),
    ],
  )
  var stranding = copy samples.buried_box
  stranding.change_stow(it => it = copy cargo)
  tab = open_lesson(stranding, "V. The Papers")
  for place in ["Answer sheet", "II. The Cargo"] {
    tab.click(place)
    expect tab.is_visible("The voyage costs 1 extra lift, and No. 3 never reaches its port.")
    expect tab.is_visible("No. 3 then has no level place, and is left on the quay.")
  }
}

fn expect_cost(shown: lesson.Lesson, sentence: Str) {
  tab = open_lesson(shown, "V. The Papers")
  tab.click("Answer sheet")
  expect tab.texts(css(".verdict")) == [sentence]
  tab.click("II. The Cargo")
  expect tab.texts(css(".traps [role=status]")) == [sentence]
}

test "the voyage's cost names a container that's left beside a shut hold" {
  expect_cost(
    oslo_then_riga([Bay { ..low_deck, split: 1 }], tilting_cargo),
    "The voyage costs 3 extra lifts, and No. 3 never reaches its port.",
  )
}

test "the voyage's cost names those left ashore at every port, by number" {
  // Nos. 6 and 7 are left at the first port, and No. 3 at the second.
  cargo = stow_of(
    [Bay { rows: 1, hold_tiers: 1, deck_tiers: 2 }, Bay { rows: 1, hold_tiers: 1, deck_tiers: 3 }],
    [
      (at(:deck, 0, 0, :fore), :triangle),
      (at(:deck, 0, 0, :aft), :square),
      (at(:deck, 0, 1, :whole), :square),
      (at(:deck, 0, 0, :fore, bay: 1), :disc),
      (at(:deck, 0, 0, :aft, bay: 1), :square),
      (at(:deck, 0, 1, :whole, bay: 1), :square),
      (at(:deck, 0, 2, :whole, bay: 1), :triangle),
    ],
  )
  var shown = copy samples.odd_pair
  shown.change_stow(it => it = copy cargo)
  expect_cost(
    shown,
    "The voyage costs 3 extra lifts, and No. 3, No. 6 and No. 7 never reach their ports.",
  )
}

test "the title and the edition are the same on all three printouts" {
  tab = open_lesson(samples.buried_box, "V. The Papers")
  tab.type("Title", "Week 3")
  for place in ["Loading plan", "Answer sheet", "IV. The Model"] {
    tab.click(place)
    printed = tab.texts(css(".handout header, .card-sheet"))
    expect not printed.is_empty()
    expect printed.all(
      it => it.contains("Week 3") and it.contains("Edition {edition_of(samples.buried_box)}")
    )
  }
}

test "a blank title and a blank home port have stand-ins, and don't change the edition" {
  tab = open_lesson(samples.buried_box)
  tab.type("Title", "  ")
  tab.type("She is loaded at", "")
  tab.click("V. The Papers")
  expect tab.texts(css(".handout header > *"))
    == ["An Untitled Lesson", "Loading plan · Edition B934B6"]
  expect tab.texts(css(".rotation")) == ["From the home port → Kirkwall → Lerwick"]
  tab.click("IV. The Model")
  heading = tab.texts(css(".sheets > :first-child svg > :not([data-piece]) > text"))
  expect heading[0] == "An Untitled Lesson" and heading[1].contains("Edition B934B6")
  tab.click("Save a copy")
  expect tab.downloads()[0].name == "An Untitled Lesson.json"
}

// At its first port this needs every rule. Five long containers lose their footing, in an order
// that isn't that of their numbers. The deck has room for three, and the open holds for one. Hold
// 3P is empty, but shut.
fn every_rule() -> lesson.Lesson {
  cargo = stow_of(
    [
      Bay { rows: 2, hold_tiers: 3, deck_tiers: 1 },
      Bay { rows: 1, hold_tiers: 3, deck_tiers: 2 },
      Bay { rows: 2, hold_tiers: 1, deck_tiers: 2, split: 1 },
    ],
    [
      (at(:hold, 0, 0, :fore), :disc),
      (at(:hold, 0, 0, :aft), :triangle),
      (at(:hold, 0, 1, :whole), :triangle),
      (at(:hold, 0, 2, :whole), :triangle),
      (at(:hold, 0, 0, :fore, bay: 1), :disc),
      (at(:hold, 0, 0, :aft, bay: 1), :triangle),
      (at(:hold, 0, 1, :whole, bay: 1), :triangle),
      (at(:hold, 0, 2, :whole, bay: 1), :triangle),
      (at(:hold, 1, 0, :aft), :disc),
      (at(:hold, 1, 1, :aft), :triangle),
      (at(:hold, 1, 2, :aft), :triangle),
      (at(:deck, 0, 0, :whole, bay: 1), :triangle),
      (at(:deck, 0, 0, :fore, bay: 2), :disc),
      (at(:deck, 0, 0, :aft, bay: 2), :triangle),
      (at(:deck, 0, 1, :whole, bay: 2), :triangle),
      (at(:hold, 1, 0, :whole, bay: 2), :disc),
      (at(:deck, 1, 0, :fore, bay: 2), :triangle),
    ],
  )
  var shown = copy samples.buried_box
  shown.change_stow(it => it = copy cargo)
  shown
}

// No proof can read English. So if you reword a rule, work this lesson again by the new words.
test "the printed rules, followed by hand, give the printed answers" {
  tab = open_lesson(every_rule(), "V. The Papers")
  expect tab.texts(css(".handout ol > li")) == [
    "Land every container that bears the port’s mark. Nothing can be lifted from under another.",
    "To reach a hold, first clear everything from its lid. Move nothing that you needn’t.",
    "Put the others back in their own stacks, at the same end and in the same order, as low as they’ll go.",
    "If a long one wouldn’t sit level, let the others have their places first. Then, lowest "
      + "number first, it goes on the first deck stack that is level and has room, going by bay and "
      + "then by row. Failing that, it goes in the first such stack of a hold opened at this port. "
      + "No lid comes off just to make room. If there is still no place, it stays ashore.",
    "Settle where those long ones will go before you put the lids back, and load any that go in "
      + "a hold while it is open.",
    "Each lift of another port’s container, off or on, is one extra lift. Lids don’t count.",
  ]

  tab.click("Answer sheet")
  expect tab.texts(css(".handout section:first-of-type :is(h3, li, p)")) == [
    "Kirkwall: 17 extra lifts",
    "Lift No. 12 off: it is on lid 2, which must come off for No. 5.",
    "Lift No. 15 off: it stands over No. 13.",
    "Land No. 13, from bay 3, row 1, deck tier 1, fore.",
    "Lift No. 17 off: it is on lid 3S, which must come off for No. 16.",
    "Take off lid 1.",
    "Take off lid 2.",
    "Take off lid 3S.",
    "Lift No. 4 off: it stands over No. 1.",
    "Lift No. 11 off: it stands over No. 9.",
    "Lift No. 3 off: it stands over No. 1.",
    "Lift No. 10 off: it stands over No. 9.",
    "Land No. 1, from bay 1, row 1, hold tier 1, fore.",
    "Land No. 9, from bay 1, row 2, hold tier 1, aft.",
    "Lift No. 8 off: it stands over No. 5.",
    "Lift No. 7 off: it stands over No. 5.",
    "Land No. 5, from bay 2, row 1, hold tier 1, fore.",
    "Land No. 16, from bay 3, row 2, hold tier 1.",
    "Put No. 10 back, in bay 1, row 2, hold tier 1, aft.",
    "Put No. 11 back, in bay 1, row 2, hold tier 2, aft.",
    "Move No. 8 to bay 3, row 2, hold tier 1, as its own stack is no longer level.",
    "Put lid 3S back.",
    "Put lid 2 back.",
    "Put lid 1 back.",
    "Put No. 17 back, in bay 3, row 2, deck tier 1, fore.",
    "Put No. 12 back, in bay 2, row 1, deck tier 1.",
    "Move No. 3 to bay 1, row 1, deck tier 1, as its own stack is no longer level.",
    "Move No. 4 to bay 1, row 2, deck tier 1, as its own stack is no longer level.",
    "Move No. 7 to bay 2, row 1, deck tier 2, as its own stack is no longer level.",
    "No. 15 then has no level place, and is left on the quay.",
  ]
}

fn numbers_in(cell: Str) -> List<Int> {
  cell.split(',').list().filter_map(it => it.trim().to_int())
}

test "the plan lists all of the cargo, and the answer sheet agrees with a student who unloads it" {
  shown = random_lesson(each(1, 2, 3, 4, 5, 6), 30)
  tab = open_lesson(shown, "V. The Papers")
  expect tab.texts(css(".rotation .port-name")) == shown.route.map(port => "{port.name}")
  listed = tab.texts(css(".cargo-list tbody tr"))
  expect listed.size == shown.stow.home_cargo.size
  for box in shown.stow.home_cargo {
    slot = box.slot
    (length, end) = if slot.span == :whole { ("long", "") } else { ("short", ", {slot.span.name}") }
    place = "bay {slot.bay + 1}, row {slot.row + 1}, {slot.level.name} tier {slot.tier + 1}{end}"
    expect listed[box.number - 1]
      == "{box.number} {box.port.name} town {length} {box.tonnes} t {place}"
  }

  tab.click("Answer sheet")
  var student = Tabletop(shown.stow)
  for index, port in shown.route {
    worked = student.work(port.mark)
    [name, landed, lids, on_top, on_lid, extra] =
      tab.texts(css(".summary tr:nth-child({index + 1}) td")) else panic("a row has six cells")
    expect name == port.name and numbers_in(landed) == worked.discharged.sorted()
    expect (if lids == "none" { 0 } else { lids.words().list().size }) == worked.lids
    expect (numbers_in(on_top) + numbers_in(on_lid)).sorted() == worked.shifted.sorted()
    expect extra == "{worked.extra_lifts}"
    expect tab.count(css(".handout section:nth-of-type({index + 1}) .extra")) == worked.extra_lifts
  }
}

fn summary(tab: BrowserTab) -> List<Text> {
  tab.texts(css(".summary :is(th, td)")).chunks(8).map(row => row.join(" | "))
}

test "the answer sheet adds what's loaded at each port" {
  tab = open_lesson(busy_oslo(), "V. The Papers")
  tab.click("Answer sheet")
  expect summary(tab) == [
    "Port | Landed | Lids opened | Shifted from on top | Shifted just to open a lid | Loaded | Shut out | Extra lifts",
    "Oslo | 1 | 1 | 2 | 3 | 4, 5 | none | 4",
    "Riga | 2, 5 | 1 | 4 | 3 | none | none | 4",
    "Kiel | 3, 4 | 1 | none | none | none | none | 0",
  ]
  expect tab.count(css(".extra")) == 8
}

test "the answers, the traps and the voyage say why each container is shut out" {
  spans: List<Span> = [:fore, :whole, :aft, :whole, :aft, :whole, :whole]
  tab = open_lesson(
    baltic([roomy], [], spans.map(span => (oslo, stack(:deck, 0, span), kiel))),
    "V. The Papers",
  )
  tab.click("Answer sheet")
  expect summary(tab)[1] == "Oslo | none | none | none | none | 1, 3, 4, 6 | 2, 5, 7 | 0"
  for place in ["Answer sheet", "II. The Cargo", "III. The Voyage"] {
    tab.click(place)
    expect tab.is_visible("No. 2 is shut out: its stack is uneven when its turn comes.")
    expect tab.is_visible("No. 5 is shut out: it is short, and would stand on a long one.")
    expect tab.is_visible("No. 7 is shut out: its stack is full.")
  }
}

test "the voyage's cost names a container that's shut out" {
  expect_cost(
    shut_out_at_oslo(),
    "The voyage costs 6 extra lifts, and No. 7 never reaches its port.",
  )
}

test "the loading plan gives a later container's stack, but no tier, picture or answer" {
  (shown, at_home, row) = each(
    (buried_at_oslo(), 1, "2 Kiel long 10 t bay 1, row 1, hold"),
    (shut_out_at_oslo(), 6, "7 Riga long 10 t bay 1, row 2, hold"),
  )
  tab = open_lesson(shown, "V. The Papers")
  expect tab.texts(css(".cargo-list tbody tr"))[at_home..] == [row]
  expect tab.count(css(".aboard")) == at_home and tab.count(css(".tile")) == at_home
  expect tab.count(css(".flagged, .extra, .verdict")) == 0
    and not tab.has_text(css(".handout"), "No. 7")
}

test "the loading plan lists each port's cargo in loading order" {
  tab = open_lesson(
    baltic(
      [roomy],
      [(at(:deck, 0, 0, :whole), oslo), (at(:hold, 1, 0, :whole), oslo)],
      [
        (riga, stack(:hold, 0, :whole), kiel),
        (oslo, stack(:deck, 0, :whole), riga),
        (oslo, stack(:hold, 2, :aft), kiel),
        (oslo, stack(:hold, 2, :fore), kiel),
      ],
    ),
    "V. The Papers",
  )
  expect tab.texts(css(".cargo-list :is(h3, tbody tr)")) == [
    "Cargo from Leith, in loading order: 2 containers, 20 tonnes",
    "2 Oslo long 10 t bay 1, row 2, hold tier 1",
    "1 Oslo long 10 t bay 1, row 1, deck tier 1",
    "Cargo from Oslo, in loading order: 3 containers, 30 tonnes",
    "5 Kiel short 10 t bay 1, row 3, hold, aft",
    "6 Kiel short 10 t bay 1, row 3, hold, fore",
    "4 Riga long 10 t bay 1, row 1, deck",
    "Cargo from Riga, in loading order: 1 container, 10 tonnes",
    "3 Kiel long 10 t bay 1, row 1, hold",
  ]
}

test "the loading plan gives the rules for new cargo" {
  expect open_lesson(buried_at_oslo(), "V. The Papers").texts(css(".new-cargo-rules li")) == [
    "Unload as above. A lid also comes off if this port has cargo listed for its hold, so clear that lid too.",
    "Shifted containers get their places first, by the rules above. A hold opened for loading counts as opened.",
    "Put the new cargo in its stacks, in the order listed, each as low as it will go. That is never an extra lift.",
    "One is shut out if its stack is full, if it is long and wouldn’t sit level, or if it is short "
      + "and would stand on a long one. It stays on the quay at no lift, though its lid has come "
      + "off. Still try the rest.",
    "A shifted long one that found no place now tries again by the rules above: its own stack, "
      + "then the deck, then an opened hold. Only then does it stay ashore.",
    "Settle all these places first, and finish each hold before its lid goes back.",
  ]
}

fn tally(shown: lesson.Lesson, columns: Size) -> List<Text> {
  open_lesson(shown, "V. The Papers")
    .texts(css(".worksheet :is(th, td)"))
    .chunks(columns)
    .map(row => row.join("|"))
}

test "with later cargo, the tally has a blank column for what's shut out, even if nothing is" {
  heading: Text = "Port|Lids opened|Containers shifted|Shut out|Extra lifts"
  expect tally(samples.new_over_old, 5) == [heading, "Antwerp||||", "Bilbao||||", "Porto||||"]
  expect tally(shut_out_at_oslo(), 5) == [heading, "Oslo||||", "Riga||||", "Kiel||||"]
  expect tally(samples.under_the_hatch, 4)[..2]
    == ["Port|Lids opened|Containers shifted|Extra lifts", "Rotterdam|||"]
}

test "the plans and the lists say which containers are high cubes, wherever they're loaded" {
  tab = open_lesson(heightened(busy_oslo(), [2, 5]), "V. The Papers")
  expect tab.texts(css(".cargo-list td:nth-child(3)"))
    == ["long", "long, HC", "long", "long", "long, HC"]
  expect tab.texts(css(".tile :is(b, .high-cube)")) == ["3", "2", "HC", "1"]
  tab.click("II. The Cargo")
  tab.type("Loading at", "Oslo")
  expect tab.texts(css(".manifest td")).filter(it => it.starts_with("long"))
    == ["long", "long, HC", "long", "long", "long, HC"]
  expect tab.texts(css(".tile :is(b, .high-cube)")) == ["5", "HC", "3", "4", "2", "HC"]
}

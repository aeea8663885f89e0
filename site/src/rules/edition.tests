import random
import ./helpers {
  at, baltic, kiel, low_deck, oslo, oslo_then_riga, random_lesson, roomy, stack, stow_of,
  tilting_cargo,
}
import ./ports { Port }
import ./samples
import ./ship { Slot }
import ./voyage

test "the edition follows the cargo and the route, but not the title" {
  var changed = copy samples.buried_box
  changed.title = "Another"
  expect edition_of(changed) == edition_of(samples.buried_box)
  changed.change_route(route => route.reverse())
  reversed = edition_of(changed)
  changed.change_stow(stow => stow.remove(7))
  expect Set.of([edition_of(samples.buried_box), reversed, edition_of(changed)]).size == 3
}

test "a container that's taken off and loaded again leaves the edition as it was" {
  var changed = copy samples.under_the_hatch
  changed.change_stow(stow => stow.remove(3))
  changed.change_stow(stow => stow.place(at(:hold, 0, 1, :whole), :square, 18))
  expect edition_of(changed) == "7296EF" and edition_of(samples.under_the_hatch) == "7296EF"
}

test "the edition is the same for the same cargo, whichever stack was loaded last" (seed: u32) {
  original = random_lesson(seed, 12)
  for chosen in original.stow.home_cargo {
    stack = original.stow.home_cargo.filter(box => box.slot.shares_stack(chosen.slot))
    var changed = copy original
    for box in reverse stack { changed.change_stow(stow => stow.remove(box.number)) }
    expect changed.stow.home_cargo.size == original.stow.home_cargo.size - stack.size
    for box in stack {
      changed.change_stow(stow => stow.place(box.slot, box.port, box.tonnes))
    }

    expect Set.of(changed.stow.home_cargo) == Set.of(original.stow.home_cargo)
    expect edition_of(changed) == edition_of(original)
  }
}

// Opens a saved copy whose containers are listed like this.
fn relisted(original: Lesson, boxes: List<Container>) -> Lesson {
  file = json.encode(original).replace(json.encode(original.stow.home_cargo), json.encode(boxes))
  expect file.contains(json.encode(boxes))
  json.decode<Lesson>(file)
}

test "a file that lists its containers backwards has the same edition" {
  original = oslo_then_riga([low_deck], tilting_cargo)
  expect edition_of(original) == "83F5DC"
  expect edition_of(relisted(original, original.stow.home_cargo.reversed())) == "83F5DC"
}

test "however a file lists its containers, it has the same edition and tallies" (seed: u32) {
  original = random_lesson(seed, 20)
  var rng = random.new(seed), boxes = copy original.stow.home_cargo
  rng.shuffle(edit boxes)
  opened = relisted(original, boxes)
  expect edition_of(opened) == edition_of(original)

  expected = voyage.sail(original.stow, original.route)
  for index, call in voyage.sail(opened.stow, opened.route) {
    expect call.extra_lifts() == expected[index].extra_lifts()
    expect Set.of(call.departing) == Set.of(expected[index].departing)
  }
}

fn code_for(route: [Port], bays: [Bay], boxes: [Container]) -> Text {
  var cargo = stow_of(bays, [])
  expect cargo.rearrange(bays, boxes, [])
  edition_of(Lesson.of("", "", "", route, cargo) else panic("a port is missing"))
}

test "changing any one thing about a bay, a container or a port of call changes the edition" {
  (oban, wick) = (Port { mark: :disc, name: "Oban" }, Port { mark: :star, name: "Wick" })
  bay = Bay { rows: 3, hold_tiers: 2, deck_tiers: 2 }
  box = Container { number: 1, port: :disc, tonnes: 10, slot: at(:hold, 0, 0, :whole) }
  var codes = List<Text>()
  codes.push(code_for([oban, wick], [bay, bay], [box]))
  codes.push(code_for([oban, wick], [bay, bay, bay], [box]))
  for other in [
    Bay { ..bay, split: 1 },
    Bay { ..bay, split: 2 },
    Bay { ..bay, rows: 4 },
    Bay { ..bay, hold_tiers: 3 },
    Bay { ..bay, deck_tiers: 3 },
  ] {
    codes.push(code_for([oban, wick], [other, bay], [box]))
    codes.push(code_for([oban, wick], [bay, other], [box]))
  }

  for other in [
    Container { ..box, number: 2 },
    Container { ..box, port: :star },
    Container { ..box, tonnes: 11 },
    Container { ..box, height: :high_cube },
    Container { ..box, slot: Slot { ..box.slot, bay: 1 } },
    Container { ..box, slot: Slot { ..box.slot, row: 1 } },
    Container { ..box, slot: Slot { ..box.slot, level: :deck } },
    Container { ..box, slot: Slot { ..box.slot, span: :fore } },
    Container { ..box, slot: Slot { ..box.slot, span: :aft } },
  ] {
    codes.push(code_for([oban, wick], [bay, bay], [other]))
  }

  upper = Container { ..box, number: 2, slot: Slot { ..box.slot, tier: 1 } }
  swapped = [Container { ..box, slot: upper.slot }, Container { ..upper, slot: box.slot }]
  codes.push(code_for([oban, wick], [bay, bay], [box, upper]))
  codes.push(code_for([oban, wick], [bay, bay], swapped))
  codes.push(code_for([oban], [bay, bay], [box]))
  codes.push(code_for([wick, oban], [bay, bay], [box]))
  codes.push(code_for([oban, Port { ..wick, name: "Ayr" }], [bay, bay], [box]))
  codes.push(code_for([oban, Port { ..wick, mark: :cross }], [bay, bay], [box]))
  expect Set.of(codes).size == codes.size
}

// If this fails, card that's already been printed no longer matches a new answer sheet.
test "a saved lesson keeps its edition" {
  saved = """
    \{"title":"","brief":"","home":"Leith","route":[\{"mark":"disc","name":"Oban"}],
    "stow":\{"bays":[\{"rows":2,"hold_tiers":1,"deck_tiers":1,"split":1}],
    "boxes":[\{"number":1,"port":"disc","tonnes":9,
    "slot":\{"bay":0,"row":1,"level":"hold","tier":0,"span":"aft"}}]}}
    """
  expect edition_of(json.decode<Lesson>(saved)) == "E49FD9"
}

test "changing any one thing about a later container changes the edition" {
  original = baltic([roomy, roomy], [], [(oslo, stack(:hold, 0, :fore), kiel)])
  var codes = Set.of([edition_of(original), edition_of(baltic([roomy, roomy], [], []))])
  for (before, after) in [
    (`"number":1`, `"number":2`),
    (`"from":"disc"`, `"from":"triangle"`),
    (`"port":"square"`, `"port":"triangle"`),
    (`"tonnes":10`, `"tonnes":11`),
    (`"bay":0`, `"bay":1`),
    (`"row":0`, `"row":1`),
    (`"hold"`, `"deck"`),
    (`"fore"`, `"aft"`),
    (`"fore"`, `"whole"`),
    (`"fore"}`, `"whole"},"height":"high_cube"`),
  ] {
    expect codes.add(edition_of(json.decode<Lesson>(json.encode(original).replace(before, after))))
  }
}

test "the edition follows the order of turns in a stack, but not how a file lists or numbers them" {
  original = baltic([roomy], [], [(oslo, stack(:hold, 0, :whole), kiel); 3])
  (text, later) = (json.encode(original), original.stow.later_cargo)
  backwards = text.replace(json.encode(later), json.encode(later.reversed()))
  for file in [
    backwards,
    backwards.replace(`"turn":2`, `"turn":1`),
    text.replace(`"turn":2`, `"turn":9`),
  ] {
    opened = json.decode<Lesson>(file)
    expect opened != original and edition_of(opened) == edition_of(original)
    expect opened.stow.new_cargo_at(oslo) == original.stow.new_cargo_at(oslo)
  }

  expect edition_of(json.decode<Lesson>(text.replace(`"turn":1`, `"turn":9`)))
    != edition_of(original)
}

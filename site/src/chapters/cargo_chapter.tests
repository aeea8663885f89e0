import test_tabs { BrowserTab, css, open_tab }
import ../page_helpers { choose_file, open_copy_elsewhere, open_lesson }
import ../rules/helpers {
  baltic, buried_at_oslo, busy_oslo, levelled_at_oslo, shut_out_at_oslo, kiel, one_row, oslo, riga,
  stack, at,
}
import ../rules/lesson { Lesson }
import ../rules/samples
import ../rules/ship { Bay }

with test_tabs

fn open_cargo() -> BrowserTab {
  tab = open_tab("/")
  tab.click("II. The Cargo")
  tab
}

test "the traps are listed, and their containers are flagged" {
  tab = open_cargo()
  expect tab.is_visible("The voyage costs 10 extra lifts.")
  expect tab.texts(css(".flagged b")) == ["15", "16", "18", "17", "21"]
  expect tab.texts(css(".traps h3")) == ["Rotterdam", "Lisbon"]
  expect tab.texts(css(".traps li"))[3..]
    == ["No. 17 is on lid 2P, which must come off for No. 11.", "No. 21 stands over No. 20."]
}

test "a container is loaded as chosen, and is counted at each port that opens its lid" {
  tab = open_cargo()
  tab.click("Short, 20 ft")
  tab.click("Piraeus")
  tab.type("Weight in tonnes", "5")
  expect not tab.is_visible("Load bay 1, row 1, deck tier 2, aft")
  tab.click("Load bay 3, row 2, deck tier 1, aft")
  expect tab.attribute("No. 26, for Piraeus", "title")
    == "5 tonnes, in bay 3, row 2, deck tier 1, aft"
  expect tab.is_visible("The voyage costs 14 extra lifts.")
  expect tab.is_visible("Fig. 3. She leaves Felixstowe with 26 containers, weighing 452 tonnes.")
}

test "giving a buried container another port springs its trap" {
  tab = open_cargo()
  tab.click("No. 20, for Lisbon")
  expect tab.is_disabled("Take it off")
  tab.click("Piraeus")
  expect tab.is_visible("The voyage costs 8 extra lifts.")
}

test "a selected container tells its story, and can be moved, swapped and taken off" {
  tab = open_cargo()
  tab.click("No. 21, for Piraeus")
  expect tab.texts(css(".story li"))
    == ["Loaded at Felixstowe.", "Shifted at Lisbon: it stands over No. 20.", "Landed at Piraeus."]
  tab.type("Swap with", "No. 20, for Lisbon")
  tab.click("Swap")
  expect tab.texts(css(".story li")) == ["Loaded at Felixstowe.", "Landed at Piraeus."]
    and tab.value("Swap with") == ""
  tab.click("No. 11, for Rotterdam")
  tab.click("Move to bay 3, row 2, deck tier 1")
  expect tab.is_visible("The voyage costs no extra lifts.")
  tab.click("No. 11, for Rotterdam")
  tab.click("Take it off")
  expect tab.count(css(".aboard")) == 24 and tab.is_visible("The Next Container")
}

test "arrowing down the list of containers to swap with doesn't swap with the first" {
  tab = open_cargo()
  tab.click("No. 21, for Piraeus")
  tab.press_in("Swap with", "down")
  tab.press("down")
  expect tab.attribute("No. 21, for Piraeus", "title") == "13 tonnes, in bay 3, row 1, hold tier 2"
  expect tab.value("Swap with") == "4"
}

test "if the chosen port is removed, containers are loaded for the first one" {
  tab = open_cargo()
  tab.click("Genoa")
  tab.click("I. The Ship")
  tab.click("Remove Genoa")
  tab.click("II. The Cargo")
  tab.click("Load bay 3, row 2, deck tier 1")
  expect tab.is_visible("No. 26, for Rotterdam")
}

test "dragging moves or swaps a container, but never pulls one from under another" {
  tab = open_cargo()
  tab.resize(1360, 900)
  tab.drag("No. 20, for Lisbon", "Load bay 3, row 2, hold tier 1")
  expect tab.is_disabled("Undo") and tab.is_visible("Container No. 20")
  tab.drag("No. 20, for Lisbon", "No. 21, for Piraeus")
  expect tab.is_visible("The voyage costs 8 extra lifts.")
  tab.click("Done")
  tab.drag("No. 11, for Rotterdam", "Load bay 3, row 2, deck tier 1")
  expect tab.is_visible("The voyage costs no extra lifts.") and tab.count(css(".aboard")) == 25
}

test "in a narrow window, a container that's only nudged stays where it is" {
  tab = open_cargo()
  tab.resize(800, 1200)
  tab.point_at("No. 20, for Lisbon", 20.0, 25.0)
  tab.pointer_down()
  tab.point_at("No. 20, for Lisbon", 30.0, 25.0)
  tab.pointer_up()
  expect tab.attribute("No. 20, for Lisbon", "title") == "27 tonnes, in bay 3, row 1, hold tier 1"
}

test "at any width, the plan keeps still while a container is carried" {
  set_time_limit(2m)
  tab = open_cargo()
  tab.resize(each(390, 800, 1360), 2400)
  for pressed in ["No. 8, for Rotterdam", "No. 17, for Genoa", "Long, 40 ft"] {
    for carried in ["No. 16, for Genoa", "No. 20, for Lisbon"] {
      tab.click(pressed)
      before = tab.bounding_boxes(css(".tier"))
      tab.point_at(carried, 10.0, 10.0)
      tab.pointer_down()
      tab.point_at(carried, 25.0, 10.0)
      expect tab.count(css(".carried")) == 1 and tab.bounding_boxes(css(".tier")) == before
      tab.pointer_up()
      tab.press("escape")
    }
  }

  expect tab.is_disabled("Undo")
}

test "Escape calls off a drag" {
  tab = open_cargo()
  tab.resize(1360, 900)
  tab.point_at("No. 11, for Rotterdam", 10.0, 10.0)
  tab.pointer_down()
  tab.point_at("Load bay 3, row 2, deck tier 1", 10.0, 10.0)
  expect tab.count(css(".carried")) == 1
  tab.press("escape")
  tab.pointer_up()
  expect tab.count(css(".carried")) == 0 and tab.is_disabled("Undo")
}

test "the manifest can be sorted by weight" {
  tab = open_cargo()
  tab.click(css(".manifest th button", text: "Tonnes"))
  cells = tab.texts(css(".manifest td")).filter(it => it != "")
  expect cells[..21].chunks(7).map(row => row.join(" | ")) == [
    "24 | Rotterdam | short | 6 | Felixstowe | bay 3, row 1, deck tier 1, fore | 0",
    "8 | Rotterdam | long | 7 | Felixstowe | bay 1, row 2, deck tier 2 | 0",
    "18 | Lisbon | long | 8 | Felixstowe | bay 2, row 2, deck tier 2 | 1",
  ]
}

test "the manifest lists later cargo with its loading port, even if it's shut out" {
  tab = open_lesson(
    baltic(
      [one_row],
      [(at(:hold, 0, 0, :whole), riga)],
      [(oslo, stack(:hold, 0, :aft), kiel), (riga, stack(:deck, 0, :whole), kiel)],
    ),
    "II. The Cargo",
  )
  expect tab.texts(css(".manifest td")).filter(it => it != "").chunks(7).map(row => row.join(" | "))
    == [
      "1 | Riga | long | 10 | Leith | bay 1, row 1, hold tier 1 | 0",
      "2 | Kiel | short | 10 | Oslo (shut out) | bay 1, row 1, hold, aft | 0",
      "3 | Kiel | long | 10 | Riga | bay 1, row 1, deck | 0",
    ]
}

fn open_at_oslo(shown: Lesson) -> BrowserTab {
  tab = open_lesson(shown, "II. The Cargo")
  tab.type("Loading at", "Oslo")
  tab
}

test "at a port of call she's shown as she sails, and only its own cargo can be pressed" {
  tab = open_at_oslo(busy_oslo())
  expect tab.texts(css(".margin option")) == ["Leith", "Oslo", "Riga"]
  expect tab.texts(css("[aria-label=Port] button")) == ["Riga", "Kiel"]
  expect tab.is_visible("Fig. 3. She leaves Oslo with 4 containers, weighing 40 tonnes.")
  expect tab.texts(css(".tile b")) == ["5", "3", "4", "2"]
  expect tab.texts(css("button.tile b")) == ["5", "4"]
    and tab.texts(css(".flagged b")) == ["3", "4"]
  expect tab.texts(css(".tile.earlier b")) == ["3", "2"]
    and tab.texts(css(".aboard.earlier")) == ["2", "3"]
  tab.type("Loading at", "Leith")
  expect tab.texts(css("button.tile b")) == ["3", "2", "1"] and tab.count(css(".earlier")) == 0
}

test "a port's cargo is placed, changed, moved and taken off, and each can be undone" {
  tab = open_at_oslo(baltic([one_row], [(at(:hold, 0, 0, :whole), riga)], []))
  tab.click("Load bay 1, row 1, hold tier 2")
  tab.click("No. 2, for Riga")
  tab.click(css("button", text: "Kiel"))
  tab.type("Weight in tonnes", "7")
  expect tab.texts(css(".story li"))
    == ["Loaded at Oslo.", "Shifted at Riga: it stands over No. 1.", "Landed at Kiel."]
  tab.click("Move to bay 1, row 1, deck tier 1")
  expect tab.attribute("No. 2, for Kiel", "title") == "7 tonnes, in bay 1, row 1, deck tier 1"
  tab.click("No. 2, for Kiel")
  tab.click("Take it off")
  expect tab.texts(css(".tile b")) == ["1"]
  for _ in 0..4 { tab.click("Undo") }
  expect tab.attribute("No. 2, for Riga", "title") == "18 tonnes, in bay 1, row 1, hold tier 2"
}

// The cost, the edition and the loading plan's numbers.
fn printed(tab: BrowserTab) -> (List<Text>, List<Text>, List<Text>) {
  tab.click("II. The Cargo")
  cost = tab.texts(css(".traps [role=status] b"))
  tab.click("V. The Papers")
  (cost, tab.texts(css(".handout header p")), tab.texts(css(".cargo-list td:first-child")))
}

test "a swap changes the loading order, the cost and the edition, and all three are kept" {
  tab = open_at_oslo(
    baltic([one_row], [], [riga, kiel].map(port => (oslo, stack(:hold, 0, :whole), port)))
  )
  before = printed(tab)
  expect before.0 == ["2 extra lifts"] and before.2 == ["1", "2"]
  tab.click("II. The Cargo")
  tab.click("No. 1, for Riga")
  expect tab.is_disabled("Take it off") and tab.count(css(".open-slot")) == 0
  tab.press("delete")
  tab.type("Swap with", "No. 2, for Kiel")
  tab.click("Swap")
  after = printed(tab)
  expect after.0 == ["no extra lifts"] and after.1 != before.1 and after.2 == ["2", "1"]

  college = open_copy_elsewhere(tab)
  tab.reload()
  expect printed(tab) == after and printed(college) == after
}

test "a change to earlier cargo can shut a container out, and changing it back loads it again" {
  var shown = shut_out_at_oslo()
  shown.change_stow(it => it.relabel(1, riga, 10))
  tab = open_lesson(shown, "II. The Cargo")
  expect tab.is_visible("The voyage costs 2 extra lifts.")
  for (port, cost, story) in [
    (
      "Oslo",
      "6 extra lifts, and No. 7 never reaches its port",
      "To be loaded at Oslo, but shut out: its stack is full.",
    ),
    ("Riga", "2 extra lifts", "Loaded at Oslo. Landed at Riga."),
  ] {
    tab.type("Loading at", "Leith")
    tab.click(css("[aria-label^='No. 1,']"))
    tab.click(css("button", text: port))
    expect tab.is_visible("The voyage costs {cost}.")
    tab.type("Loading at", "Oslo")
    tab.click("No. 7, for Riga")
    expect tab.texts(css(".story li")).join(" ") == story
  }
}

test "a container that's shut out can be changed, swapped, moved and taken off" {
  var shown = buried_at_oslo()
  shown.change_stow(it => it.book(oslo, stack(:hold, 0, :whole), kiel, 10))
  tab = open_at_oslo(shown)
  tab.resize(1360, 1200)
  tab.click("No. 3, for Kiel")
  tab.click(css("button", text: "Riga"))
  expect tab.attribute("No. 3, for Riga", "title") == "10 tonnes, shut out"
  tab.drag("No. 2, for Kiel", "No. 3, for Riga")
  expect tab.texts(css(".shut-out :is(b, i)")) == ["2", "bay 1, row 1, hold"]
  tab.drag("No. 2, for Kiel", "Move to bay 1, row 1, deck tier 1")
  expect tab.texts(css(".bay-plans .tile b")) == ["2", "3", "1"]
    and tab.count(css(".shut-out")) == 0
  tab.click("Undo")
  tab.click("No. 2, for Kiel")
  tab.click("Take it off")
  expect tab.texts(css(".tile b")) == ["3", "1"]
}

test "a short container can be loaded under a long one that's ashore, and taken off again" {
  tab = open_at_oslo(levelled_at_oslo())
  tab.click("No. 5, for Riga")
  tab.click("Take it off")
  expect tab.is_visible("The voyage costs 3 extra lifts, and No. 3 never reaches its port.")
  tab.click("Short, 20 ft")
  tab.click("Load bay 1, row 1, hold tier 1, fore")
  expect tab.is_visible("The voyage costs 4 extra lifts.")
    and tab.texts(css(".tile b")) == ["4", "3", "5", "2"]
}

test "if the loading port is removed or becomes the last, she's loaded at home" {
  tab = open_lesson(buried_at_oslo(), "II. The Cargo")
  tab.type("Loading at", "Riga")
  for button in ["I. The Ship", each("Remove Riga", "Remove Kiel"), "II. The Cargo"] {
    tab.click(button)
  }

  expect tab.is_visible("Fig. 3. She leaves Leith with 1 container, weighing 10 tonnes.")
  tab.click("Undo")
  expect tab.has_text(css(".plates"), "She leaves Riga") and tab.value("Loading at") == "2"
  tab.click("Redo")
  expect tab.has_text(css(".plates"), "She leaves Leith") and tab.value("Loading at") == "0"
}

test "the largest lesson prints its 300 containers once each, and says why it takes no more" {
  set_time_limit(5m)
  bays = [Bay { rows: 4, hold_tiers: 3, deck_tiers: 3 }; 4]
  shorts = ship.slots(bays).filter(slot => slot.span != :whole)
  tab = open_lesson(
    baltic(
      bays,
      shorts.map(slot => (slot, oslo)),
      shorts[..107].map(slot => (oslo, slot.place(), riga)),
    ),
    "II. The Cargo",
  )
  tab.type("Loading at", "Oslo")
  tab.click("Short, 20 ft")
  tab.click("Load bay 3, row 1, deck tier 3, aft")
  for port in ["Leith", "Oslo", "Riga"] {
    tab.type("Loading at", port)
    expect tab.has_text(css(".margin"), "A lesson has 300 containers at most.")
    expect tab.count(css(".open-slot")) == 0
  }

  tab.click("IV. The Model")
  expect tab.texts(css(".sheets [data-face=cover] text:first-child")).sorted()
    == List.filled_by(300, i => "Base of No. {i + 1}").sorted()
}

test "a container whose own lid lets a shifted one take its place is kept, and shown as shut out" {
  var shown = shut_out_at_oslo()
  shown.change_stow(it => it.remove(7))
  tab = open_at_oslo(shown)
  tab.click("Load bay 1, row 2, hold tier 2")
  expect tab.texts(css(".shut-out b")) == ["7"]
  tab.press("ctrl+z")
  expect tab.count(css(".shut-out")) == 0
}

// The numbers on the tiles that say "HC".
fn high_cube_tiles(tab: BrowserTab) -> List<Text> { tab.texts(css(".tile:has(.high-cube) b")) }

test "a high cube changes the edition but not the cost, and is kept by a reload and in a file" {
  tab = open_cargo()
  before = printed(tab)
  tab.click("II. The Cargo")
  tab.click("No. 8, for Rotterdam")
  tab.click("High cube")
  after = printed(tab)
  expect after.0 == ["10 extra lifts"] and after.1 != before.1

  college = open_copy_elsewhere(tab)
  tab.reload()
  for it in [tab, college] {
    expect printed(it) == after and high_cube_tiles(it) == ["8"]
    expect it.texts(css(".cargo-list tr:nth-child(8) td"))
      == ["8", "Rotterdam", "long, HC", "7 t", "bay 1, row 2, deck tier 2"]
  }
}

test "one Undo, or turning the choice off, gives back the edition and the card" {
  tab = open_cargo()
  tab.click("No. 8, for Rotterdam")
  tab.click("High cube")
  expect tab.is_checked("High cube") and high_cube_tiles(tab) == ["8"]
  way = each("Undo", "High cube", "ctrl+z")
  if way == "ctrl+z" { tab.press(way) } else { tab.click(way) }
  expect not tab.is_checked("High cube") and high_cube_tiles(tab).is_empty()
  tab.click("IV. The Model")
  expect tab.has_text(css(".sheets"), "Sheet 7 of 7 · Scale 1:150 · A4 · Edition 7296EF")
}

test "a buried container can be made a high cube, and is still the only one after a swap" {
  tab = open_cargo()
  tab.click("No. 7, for Lisbon")
  tab.click("High cube")
  tab.type("Swap with", "No. 8, for Rotterdam")
  tab.click("Swap")
  expect tab.attribute("No. 7, for Lisbon", "title") == "16 tonnes, in bay 1, row 2, deck tier 2"
  expect high_cube_tiles(tab) == ["7"]
  tab.click("No. 8, for Rotterdam")
  expect not tab.is_checked("High cube")
  tab.click("Done")
  expect not tab.is_checked("High cube")
}

test "a container that's shut out can be made a high cube" {
  tab = open_at_oslo(shut_out_at_oslo())
  tab.click("No. 7, for Riga")
  tab.click("High cube")
  expect tab.texts(css(".shut-out :is(b, .high-cube)")) == ["7", "HC"]
}

test "at home, the next container is a high cube just while that's chosen" {
  tab = open_lesson(baltic([one_row], [], []), "II. The Cargo")
  for place in ["hold tier 1", "hold tier 2", "deck tier 1"] {
    tab.click("Load bay 1, row 1, {place}")
    tab.click("High cube")
  }

  expect high_cube_tiles(tab) == ["2"]
}

test "a port of call can load a high cube, but a short container is never one" {
  set_time_limit(2m)
  tab = open_lesson(samples.new_over_old, "II. The Cargo")
  tab.type("Loading at", "Bilbao")
  tab.click("High cube")
  tab.click("Load bay 1, row 1, deck tier 1")
  tab.click("Short, 20 ft")
  expect not tab.is_visible("High cube")
  tab.click("Load bay 1, row 2, deck tier 1, fore")
  expect high_cube_tiles(tab) == ["12"] and tab.is_visible("The voyage costs 4 extra lifts.")
  tab.click("No. 12, for Porto")
  expect tab.is_visible("High cube") and tab.is_checked("High cube")
  tab.click("No. 13, for Porto")
  expect not tab.is_visible("High cube")

  tab.click("IV. The Model")
  for number in [12, 13] {
    expect tab.texts(css(".sheets [data-piece='No. {number}'] [data-face=cover] text"))
      == ["Base of No. {number}", "Loaded at Bilbao"]
  }

  tab.click("Save a copy")
  hers = tab.downloads()[0].text()
  edited = hers.replace(`"number":13,`, `"number":13,"height":"high_cube",`)
  choose_file(tab, edited)
  expect tab.is_visible("That file isn’t a lesson that this page can build.")
  expect tab.stored(:unsent, "lesson") == hers and not tab.is_visible("Replace")
}

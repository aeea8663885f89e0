import test_tabs { BrowserTab, css, wait }
import ../page_helpers { open_lesson }
import ../rules/helpers { at, baltic, heightened, oslo, oslo_then_riga, riga, roomy, stack }
import ../rules/lesson { Lesson }
import ../rules/samples
import ../rules/ship { Level }

with test_tabs

// The picture is large enough to measure, and the crane swings in few frames.
fn open_wide(shown: Lesson, chapter: Str) -> BrowserTab {
  tab = open_lesson(shown, chapter)
  tab.resize(1360, 1200)
  tab.set_frame_rate(4)
  tab
}

// How far down the screen a container's near side begins and ends, in pixels.
data Wall { top: F64, foot: F64 }

fn Wall.height(self) -> F64 { @foot - @top }

fn is_near(a: F64, b: F64) -> Bool { (a - b).abs() < 0.1 }

// A block is drawn as its outline and then its top.
fn wall_of(tab: BrowserTab, among: Str, number: Int) -> Wall {
  index = tab.texts(css(among)).find("{number}") else panic("it isn't drawn there")
  outline = tab.bounding_boxes(css("{among} > :first-child"))[index]
  top = tab.bounding_boxes(css("{among} > :nth-child(2)"))[index]
  Wall { top: top.y + top.height, foot: outline.y + outline.height }
}

test "a high cube is drawn taller, and what stands on it rests on its top" {
  tab = open_wide(heightened(samples.under_the_hatch, [7]), each("II. The Cargo", "V. The Papers"))
  (lower, upper) = (wall_of(tab, ".aboard", 7), wall_of(tab, ".aboard", 8))
  expect 1.09 < lower.height() / upper.height() < 1.13
  expect is_near(upper.foot, lower.top)
}

test "the crane lifts a container from the top of high cubes, and it comes to rest on them again" {
  set_time_limit(2m)
  level = each(Level.hold, Level.deck)
  cargo = [
    (at(level, 0, 0, :whole), riga),
    (at(level, 0, 1, :whole), oslo),
    (at(level, 0, 2, :whole), riga),
  ]
  tab = open_wide(heightened(oslo_then_riga([roomy], cargo), [1, 2, 3]), "III. The Voyage")
  if level == :hold { tab.click("Take off lid 1.") }
  tab.click("Next lift")
  expect is_near(wall_of(tab, ".crane", 3).foot, wall_of(tab, ".aboard", 2).top)
  tab.click("Put No. 3 back, in bay 1, row 1, {level.name} tier 2.")
  wait(2s)
  expect is_near(wall_of(tab, ".aboard", 3).foot, wall_of(tab, ".aboard", 1).top)
}

test "on the quay, a container rests on the top of a high cube too" {
  cargo = [0, 1, 2].flat_map(row => [0, 1].map(tier => (at(:deck, row, tier, :whole), oslo)))
  tab = open_wide(heightened(oslo_then_riga([roomy], cargo), [2]), "III. The Voyage")
  tab.click("Land No. 5, from bay 1, row 3, deck tier 1.")
  wait(2s)

  // They make four piles, so the fifth stands on the first, and the sixth on the second.
  expect tab.texts(css(".ashore")) == ["2", "4", "6", "1", "3", "5"]
  expect wall_of(tab, ".ashore", 2).height() > wall_of(tab, ".ashore", 4).height() + 1.0
  expect is_near(wall_of(tab, ".ashore", 3).foot, wall_of(tab, ".ashore", 2).top)
  expect is_near(wall_of(tab, ".ashore", 5).foot, wall_of(tab, ".ashore", 4).top)
}

test "a hold that's full of high cubes has as much room over them as one with none" {
  plain = oslo_then_riga([roomy], [0, 1, 2].map(tier => (at(:hold, 0, tier, :whole), oslo)))
  var headroom = List<F64>()
  for shown in [plain, heightened(plain, [1, 2, 3])] {
    tab = open_wide(shown, "I. The Ship")
    headroom.push(wall_of(tab, ".aboard", 3).top - tab.bounding_box(css(".shut-lid")).y)
  }

  expect is_near(headroom[0], headroom[1])
}

// In Under the Hatch, No. 1 is on the floor of hold 1, and No. 6 is on its lid. Each picture has a
// scale of its own, so this measures by the height of No. 1.
fn depths_of_hold(tab: BrowserTab) -> List<F64> {
  var depths = List<F64>()
  for chapter in ["I. The Ship", "II. The Cargo", "III. The Voyage", "V. The Papers"] {
    tab.click(chapter)
    (on_floor, on_lid) = (wall_of(tab, ".aboard", 1), wall_of(tab, ".aboard", 6))
    depths.push((on_floor.foot - on_lid.foot) / on_floor.height())
  }

  depths
}

test "one high cube on deck deepens the holds, and equally so in all four pictures" {
  set_time_limit(2m)
  tab = open_wide(samples.under_the_hatch, "I. The Ship")
  ordinary = depths_of_hold(tab)
  for button in ["II. The Cargo", "No. 8, for Rotterdam", "High cube"] { tab.click(button) }
  deepened = depths_of_hold(tab)

  // The hold has two tiers, and a high cube is about a tenth taller.
  for index, depth in deepened {
    expect 0.18 < depth - ordinary[index] < 0.26 and (depth - deepened[0]).abs() < 0.01
  }
}

test "piles of new high cubes don't hide the count of what's landed" {
  shown = baltic([roomy], [], [(oslo, stack(:hold, 0, :whole), riga); 12])
  tab = open_wide(heightened(shown, List.filled_by(12, i => i + 1)), "III. The Voyage")
  words = tab.bounding_box(css(".ship-picture text", text: "Landed: 0"))
  piled = tab.bounding_boxes(css(".new-cargo"))
  expect piled.size == 12 and not piled.any(it => it.overlaps(words))
}

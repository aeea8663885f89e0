import json
import test_tabs { BrowserTab, css }
import ../page_helpers { open_lesson }
import ../rules/helpers {
  at, buried_at_oslo, heightened, levelled_at_oslo, low_deck, oslo, oslo_then_riga, random_lesson,
  shut_out_at_oslo,
}
import ../rules/ports { Mark, Name }
import ../rules/samples
import ../rules/ship { Bay }

with test_tabs

const pixels_per_mm = 96.0 / 25.4

fn print_card(shown: Lesson, ratio: Int, paper_name: Str) -> BrowserTab {
  tab = open_lesson(shown, "IV. The Model")
  tab.resize(1360, 900)
  tab.type("Scale", "1:{ratio}")
  tab.type("Paper", paper_name)
  tab.set_printing(true)
  tab
}

fn tenths(pixels: F64) -> Int {
  (pixels / pixels_per_mm * 10.0).round().to_int() else panic("not a number")
}

// A piece may be turned, so the shorter side comes first.
fn sides(a: Int, b: Int) -> (Int, Int) { (min(a, b), max(a, b)) }

// A bounding box includes the thickness of its lines, so this measures the panels, which have none.
fn expect_size(tab: BrowserTab, piece: Str, size: (Int, Int, Int)) {
  (l, w, h) = size
  var expected: List<(Int, Int)> = [sides(l, w), sides(l, h), sides(l, h), sides(w, h), sides(w, h)]
  if piece.starts_with("No.") { expected.push(sides(l, w)) }
  panels =
    tab.bounding_boxes(css(".sheets [data-piece='{piece}'] > polygon:has(+ :not([data-face=tab]))"))
  expect panels.map(it => sides(tenths(it.width), tenths(it.height))) == expected
}

test "at each scale, every kind of piece is printed at its size, and the bar at 50 mm" {
  // In tenths of a millimetre, worked by hand. Hold 1 has two rows and three tiers.
  (ratio, short, long, hold, lid) = each(
    (100, (605, 243, 259), (1219, 243, 259), (1239, 516, 817), (1249, 526, 60)),
    (125, (484, 195, 207), (975, 195, 207), (995, 420, 661), (1005, 430, 60)),
    (150, (403, 162, 172), (812, 162, 172), (832, 354, 556), (842, 364, 60)),
    (200, (302, 121, 129), (609, 121, 129), (629, 272, 427), (639, 282, 60)),
  )
  tab = print_card(samples.buried_box, ratio, "A3")
  for number in 1..=7 {
    expect_size(tab, "No. {number}", if number is 4 | 5 { short } else { long })
  }

  expect_size(tab, "Hold 1", hold)
  expect_size(tab, "Lid 1", lid)
  for sheet in tab.texts(css(".sheets svg")) {
    expect sheet.contains("Scale 1:{ratio} ") and sheet.contains("This bar must measure 50 mm")
  }

  for bar in tab.bounding_boxes(css(".sheets .ruler")) { expect tenths(bar.width) == 500 }
}

test "at each scale, a high cube is printed taller, and every hold is deep enough for them" {
  // In tenths of a millimetre, worked by hand. Hold 1 has two rows and two tiers.
  (ratio, long, high_cube, hold, lid) = each(
    (100, (1219, 243, 259), (1219, 243, 289), (1239, 516, 593), (1249, 526, 60)),
    (125, (975, 195, 207), (975, 195, 231), (995, 420, 477), (1005, 430, 60)),
    (150, (812, 162, 172), (812, 162, 193), (832, 354, 401), (842, 364, 60)),
    (200, (609, 121, 129), (609, 121, 144), (629, 272, 303), (639, 282, 60)),
  )
  tab = print_card(heightened(samples.under_the_hatch, [8]), ratio, "A3")
  expect_size(tab, "No. 7", long)
  expect_size(tab, "No. 8", high_cube)
  expect_size(tab, "Hold 1", hold)
  expect_size(tab, "Lid 1", lid)
}

test "even a high cube that's loaded later and shut out is printed, and deepens the holds" {
  shown = heightened(shut_out_at_oslo(), [7])
  expect open_lesson(shown, "IV. The Model").has_text(
    css(".margin"),
    "A long one folds to 81 × 16 × 17 mm. A high cube is 19 mm tall, so every hold is made deeper.",
  )
  tab = print_card(shown, 150, "A4")
  expect_size(tab, "No. 7", (812, 162, 193))
  expect_size(tab, "Hold 1P", (832, 182, 401))
}

// Everything is at least 10 mm from the edges of paper of this size. The pieces and the bar are
// clear of each other and of the heading.
fn expect_tidy(tab: BrowserTab, width: Int, height: Int) {
  for index, page in tab.bounding_boxes(css(".sheets svg")) {
    on_page = ".sheets > :nth-child({index + 1})"
    expect tab.count(css("{on_page} [data-piece]")) > 0
    heading = tab.bounding_boxes(css("{on_page} svg > :not([data-piece]) text"))
    drawn = tab.bounding_boxes(css("{on_page} :is([data-piece], .ruler)"))
    for it in drawn + heading {
      expect tenths(it.x - page.x) >= 100 and tenths(it.x + it.width - page.x) <= width - 100
      expect tenths(it.y - page.y) >= 100 and tenths(it.y + it.height - page.y) <= height - 100
    }

    for it in drawn {
      expect (drawn + heading).filter(other => other.overlaps(it)) == [it]
    }
  }
}

test "at each scale and on each paper, nothing overlaps or crosses a margin" {
  set_time_limit(5m)
  (name, width, height) = each(("A4", 2100, 2970), ("US Letter", 2159, 2794), ("A3", 2970, 4200))
  tab = print_card(samples.clean_stow, each(100, 125, 150, 200), name)
  expect tab.count(css(".sheets [data-piece]")) == 12 + 3 + 3
  expect_tidy(tab, width, height)
}

test "in print, the pieces are true to scale, apart, and inside the margins" {
  (name, width, height) = each(("A4", 2100, 2970), ("US Letter", 2159, 2794))
  tab = print_card(samples.under_the_hatch, 150, name)
  expect_size(tab, "No. 1", (403, 162, 172))
  expect_size(tab, "No. 3", (812, 162, 172))
  expect_size(tab, "Hold 1", (832, 354, 374))
  expect_size(tab, "Lid 1", (842, 364, 60))
  expect_tidy(tab, width, height)
}

test "the largest hold for high cubes keeps inside the margins of A4 at 1:150" {
  largest = Bay { rows: 4, hold_tiers: 3, deck_tiers: 1 }
  shown = heightened(oslo_then_riga([largest], [(at(:hold, 0, 0, :whole), oslo)]), [1])
  tab = print_card(shown, 150, "A4")
  expect_size(tab, "Hold 1", (832, 698, 599))
  expect_tidy(tab, 2100, 2970)
}

test "the widest title keeps clear of the bar" {
  var shown = copy samples.buried_box
  shown.title = each("W", "船", "g", "Ẳ").repeat(each(30, 48))
  expect_tidy(print_card(shown, 150, "A4"), 2100, 2970)
}

test "a sheet says which paper it was laid out for" {
  tab = open_lesson(samples.buried_box, "IV. The Model")
  tab.type("Paper", "US Letter")
  expect tab.has_text(css(".sheets > :nth-child(3)"), "Sheet 3 of 3 · Scale 1:150 · US Letter")
}

test "sheets that have the same heading have the same pieces, at any scale and on any paper" {
  set_time_limit(2m)
  tab = open_lesson(samples.buried_box, "IV. The Model")
  var printed = Map<List<Text>, List<Text>>()
  for scale in Scale.all {
    for size in Paper.all {
      tab.type("Scale", "1:{scale.ratio}")
      tab.type("Paper", size.label)
      for number in 1..=tab.count(css(".sheets svg")) {
        sheet = ".sheets > :nth-child({number}) svg"
        heading = tab.texts(css("{sheet} > :not([data-piece])"))
        drawn = tab.texts(css("{sheet} [data-face=middle]"))
        expect printed.get_or_insert(heading, drawn) == drawn
      }
    }
  }

  expect printed.size > 12
}

test "each container bears its own number, port and weight, on every side" {
  shown = random_lesson(each(1, 2, 3, 4), 12)
  tab = open_lesson(shown, "IV. The Model")
  expect tab.count(css(".sheets [data-piece^='No.']")) == shown.stow.home_cargo.size
  for box in shown.stow.home_cargo {
    piece = ".sheets [data-piece='No. {box.number}']"
    number = if box.number is 6 | 8 | 9 { "{box.number}." } else { "{box.number}" }
    side: List<Text> = [number, "{box.tonnes} t", "{box.port.name} town"]
    expect tab.texts(css("{piece} > :not([data-face=tab]) text"))
      == side + side + side + [number, number, "Base of No. {box.number}"]
    expect tab.count(css("{piece} [data-mark={box.port.name}]")) == 5
  }
}

test "a high cube prints once, and only its top and its sides say HC" {
  tab = open_lesson(heightened(samples.under_the_hatch, [8]), "IV. The Model")
  side: List<Text> = ["8.", "7 t", "HC", "Rotterdam"]
  expect tab.texts(css(".sheets [data-piece='No. 8'] > :not([data-face=tab]) text"))
    == side + side + side + ["8.", "8.", "Base of No. 8"]
  expect tab.texts(css(".sheets text")).count(it => it.contains("HC")) == 3
}

test "HC is on its panel and clear of the widest lettering, at any scale" {
  set_time_limit(2m)
  var widest = heightened(oslo_then_riga([low_deck], [(at(:hold, 0, 0, :whole), oslo)]), [1])
  widest.rename_port(oslo, "W".repeat(18))
  widest.change_stow(it => it.relabel(1, oslo, 32))
  file = json.encode(widest).replace(`"number":1,`, `"number":888,`)
  tab = print_card(json.decode<Lesson>(file), each(100, 125, 150, 200), "A3")
  for face in ["middle", "upper", "lower"] {
    piece = ".sheets [data-piece='No. 888']"
    panel = tab.bounding_box(css("{piece} > :has(+ [data-face={face}])"))
    letters = tab.bounding_box(css("{piece} > [data-face={face}] text", text: "HC"))
    printed = tab.bounding_boxes(css("{piece} > [data-face={face}] :is(text, [data-mark])"))
    expect printed.size == 5 and printed.filter(it => it.overlaps(letters)) == [letters]
    expect panel.x < letters.x and letters.x + letters.width < panel.x + panel.width
    expect panel.y < letters.y and letters.y + letters.height < panel.y + panel.height
  }
}

test "the widest name stays on its panel at the smallest scale" {
  var shown = copy samples.under_the_hatch
  shown.rename_port(:diamond, "W".repeat(18))
  tab = print_card(shown, 200, "A4")
  name = tab.bounding_box(css(".sheets [data-piece='No. 1'] [data-face=middle] text:last-child"))
  expect_size(tab, "No. 1", (302, 121, 129))
  expect tenths(max(name.width, name.height)) < 302
}

test "a later container prints once, even if it's shut out, and its base names its loading port" {
  (shown, count) = each((buried_at_oslo(), 2), (shut_out_at_oslo(), 7))
  tab = open_lesson(shown, "IV. The Model")
  expect tab.texts(css(".sheets [data-face=cover] text")).sorted()
    == List.filled_by(count, i => "Base of No. {i + 1}") + ["Loaded at Oslo"]
  expect tab.has_text(css(".sheets [data-piece='No. {count}'] [data-face=cover]"), "Loaded at Oslo")
  expect tab.has_text(css(".margin"), "and {count} containers.")
}

fn expect_on_base(tab: BrowserTab, piece: Str) {
  base = tab.bounding_box(css(".sheets [data-piece='{piece}'] > :has(+ [data-face=cover])"))
  words = tab.bounding_box(css(".sheets [data-piece='{piece}'] > [data-face=cover]"))
  expect base.x < words.x and words.x + words.width < base.x + base.width
  expect base.y < words.y and words.y + words.height < base.y + base.height
}

test "the widest loading port stays on a short container's base" {
  var shown = levelled_at_oslo()
  shown.rename_port(oslo, "W".repeat(18))
  expect_on_base(print_card(shown, 200, "A4"), "No. 5")
}

test "a long name and its mark in words stay on a short container's base" {
  var shown = copy samples.new_over_old
  name: Name = each("Wilhelmshaven West", "WWWWWWWWWWWWWWWWWW")
  for mark in [Mark.disc, Mark.triangle] { shown.rename_port(mark, name) }
  tab = print_card(shown, 200, "A4")
  expect tab.has_text(css(".sheets [data-piece='No. 9']"), "Loaded at {name} (disc)")
  expect_on_base(tab, "No. 9")
}

// A line is written as its two ends, such as "0,60 60,60", whichever way it was drawn.
fn line(from: Text, to: Text) -> Text { [from, to].sorted().join(" ") }

fn lines_of(tab: BrowserTab, path: Str) -> List<Text> {
  var found = List<Text>()
  for stroke in (tab.attribute(css(path), "d") else panic("no path")).split('M') {
    [x1, y1, x2, y2] = stroke.words().list() else continue
    found.push(line("{x1},{y1}", "{x2},{y2}"))
  }

  found.sorted()
}

test "a piece is folded where two parts meet, and cut along every other side" {
  tab = open_lesson(samples.buried_box, "IV. The Model")
  piece = ".sheets [data-piece='{each("No. 1", "No. 4", "Hold 1", "Lid 1")}']"
  var edges = List<Text>()
  for part in 1..=tab.count(css("{piece} > polygon")) {
    points =
      tab.attribute(css("{piece} > polygon:nth-of-type({part})"), "points") else panic("no points")
    corners = points.words().list()
    for i, corner in corners { edges.push(line(corner, corners[(i + 1) % corners.size])) }
  }

  (cuts, folds) = (lines_of(tab, "{piece} .cut"), lines_of(tab, "{piece} .fold"))
  expect cuts == edges.filter(edge => edges.count(it => it == edge) == 1).sorted()
  expect (cuts + folds + folds).sorted() == edges.sorted() and folds.size >= 8
}

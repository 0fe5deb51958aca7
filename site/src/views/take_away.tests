import test_tabs { BrowserTab, css, open_tab, wait }
import ../helpers { fill, open_can }
import ../rules/geometry { Bounds }
import ../svg_reader { cut_lines, download_svg, scribed_lines }

with test_tabs

test "the file has every line to cut, in true millimeters" {
  tab = open_can()
  fill(tab, [("Sheet length", "210"), ("Sheet width", "200")])
  file = download_svg(tab)
  (width, height) = (file.width.replace("mm", ""), file.height.replace("mm", ""))
  expect file.width == "{width}mm" and file.height == "{height}mm"
  expect file.view_box == "0 0 {width} {height}" and file.fill == "none"

  boxes = cut_lines(file).map(Bounds.of)
  expect boxes.map(box => words.size(box.width(), box.height())) == [
    "167.1 × 208.0 mm", "28.4 × 39.6 mm", "167.1 × 208.0 mm", "112.0 × 112.0 mm", "98.0 × 100.0 mm",
  ]
  expect boxes.all(box => box.left > 0.0 and box.right < helpers.number(width))
  expect boxes.all(box => box.bottom > 0.0 and box.top < helpers.number(height))
}

test "the file has each finished outline to scribe, and a straight pot's is a rectangle" {
  tab = open_can()
  fill(tab, [("Sheet length", "210"), ("Sheet width", "200")])
  scribed = scribed_lines(download_svg(tab))
  expect scribed.map(Bounds.of).map(box => words.size(box.width(), box.height()))
    == ["157.1 × 200.0 mm", "157.1 × 200.0 mm", "100.0 × 100.0 mm", "88.0 × 94.0 mm"]
  for panel in scribed[..2] {
    expect panel.size == 4 and panel[0].y == panel[1].y and panel[2].y == panel[3].y
    expect panel[1].x == panel[2].x and panel[3].x == panel[0].x
  }
}

test "there's no file for a plan that can't be cut" {
  tab = open_can()
  tab.type("Above base", "1")
  expect tab.is_disabled("Full-size SVG")
}

test "there's no file for a body that fits no sheet, until the sheet is larger" {
  tab = open_can()
  fill(tab, [("Sheet length", "140"), ("Sheet width", "140")])
  expect helpers.figures(tab)[2] == "Won't fit" and tab.is_disabled("Full-size SVG")
  tab.type("Sheet length", "208")
  tab.click("Full-size SVG")
  expect tab.downloads().size == 1
}

test "a base that needs a larger sheet is still in the file" {
  tab = open_can()
  fill(tab, [("Sheet length", "208"), ("Sheet width", "110")])
  expect helpers.warnings(tab)[0] == "The base won't fit this sheet, so it needs a larger one."
  expect cut_lines(download_svg(tab), id: "base").size == 1
}

test "a spout that needs a larger sheet has no layout, but is still in the file" {
  tab = open_tab("/")
  fill(tab, [("Spout length", "900"), ("Sheet length", "500")])
  expect helpers.warnings(tab) == ["The spout won't fit this sheet, so it needs a larger one."]
  expect helpers.figures(tab)[3] == "No layout"
  [blank] = cut_lines(download_svg(tab), id: "spout") else panic("the file has one spout")
  expect Bounds.of(blank).height() > 900.0
}

test "each file is named for what it has" {
  tab = open_tab("/")
  tab.click("Kazan · cauldron")
  for button in ["Full-size SVG", "SVG of sheet 1", "SVG of sheets 2 to 5"] { tab.click(button) }
  expect tab.downloads().map(file => copy file.name)
    == ["pot-pattern.svg", "sheet-1.svg", "sheets-2-to-5.svg"]
}

test "a printout has the order in words, in place of the form" {
  set_time_limit(120s)
  tab = open_can()
  expect tab.is_visible(css(".order")) and not tab.is_visible(css(".printed-order"))
  tab.set_printing(true)
  expect not tab.is_visible(css(".order"))
  expect tab.texts(css(".printed-order")) == [
    "Pot of 1.540 L and 200.0 mm high, with a base of 99.0 mm and a mouth of 99.0 mm, all inside. Copper 1 mm thick. Spout 80.0 mm long, with a bore from 27.0 mm to 27.0 mm, cut at 45° and set 100.0 mm above the base.",
  ]
}

test "a printout gives a tapered spout's bores from root to tip" {
  set_time_limit(120s)
  tab = open_tab("/")
  tab.set_printing(true)
  expect tab.has_text(css(".printed-order"), "with a bore from 38.0 mm to 14.0 mm")
}

test "a printout gives the pot's diameters while its picture is unrolled" {
  set_time_limit(120s)
  tab = open_tab("/")
  tab.type("How far it's unrolled", "100")
  tab.set_printing(true)
  expect tab.screen().contains("a base of 160.0 mm and a mouth of 100.0 mm")
}

// This pot holds 1.788 L, and its spout spills. No two of its numbers are alike.
test "a printout has every number that the pot is made from, whatever the page was showing" {
  set_time_limit(120s)
  entries: List<(Str, Str)> = [
    ("Height", "201.3"), ("Base", "113.7"), ("Mouth", "98.8"), ("Thickness", "1.25"),
    ("Bore at root", "29.4"), ("Bore at tip", "21.6"), ("Spout length", "83.9"),
    ("Above base", "77.2"), ("Cut angle", "41.5"), ("Sheet length", "987"), ("Sheet width", "654"),
    ("Seam", "4.3"), ("Flange", "6.7"), ("Rim", "8.9"),
  ]
  tab = open_can()
  fill(tab, entries)
  for (unknown, unrolled) in [
    ("capacity", "0"), ("height", "0"), ("base", "50"), ("mouth", "100"),
  ] {
    tab.click("Find {unknown}")
    tab.type("How far it's unrolled", unrolled)
    tab.set_printing(true)
    printed = tab.screen()
    expect entries.filter(((_, number)) => not printed.contains(number)).is_empty()
    expect printed.contains("1.788 L")
    tab.set_printing(false)
  }
}

// Where each drawing is on the printout, and how large, in whole pixels.
fn printed_drawings(tab: BrowserTab) -> List<List<F64>> {
  tab.set_printing(true)
  page = tab.bounding_box(css(".page"))
  boxes = tab.bounding_boxes(css("svg[role='img']"))
  tab.set_printing(false)
  boxes.map(
    box => [box.x - page.x, box.y - page.y, box.width, box.height].map(size => size.round())
  )
}

test "zooming and moving any drawing changes no drawing on the printout" {
  set_time_limit(120s)
  tab = open_tab("/")
  tab.type("Pots", "6")
  whole = printed_drawings(tab)
  frames = [".pieces", ".alike[aria-label='Sheet 1']", ".alike[aria-label='Sheet 2']"]
  expect tab.count(css(".zoomable-frame")) == frames.size
  for frame in frames {
    for key in ["+", "+", "left", "up"] { tab.press_in(css("{frame} .zoomable-frame"), key) }
    wait(1s)
    expect tab.bounding_box(css("{frame} svg[role='img']")).width
      > 1.5 * tab.bounding_box(css(frame)).width
    expect printed_drawings(tab) == whole
  }
}

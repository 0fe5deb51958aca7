import random
import test_tabs { BrowserTab, css, open_tab, wait }
import ../drawing/template
import ../examples { Example }
import ../helpers {
  corners, figures, fill, open_straight_pot, rows, setting_names, settings, warnings,
}
import ../rules/cutting { Spot }
import ../rules/geometry { Bounds, Point }
import ../rules/helpers as orders
import ../rules/outline
import ../rules/piece { Piece }
import ../rules/plan { Part }
import ../svg_reader { Svg, cut_lines, download_svg, read_svg, scribed_lines }

with test_tabs

fn sheets_shown(tab: BrowserTab) -> Int { figures(tab)[3].to_int() else panic("there's no layout") }

fn length_used(tab: BrowserTab) -> F64 {
  helpers.number(
    tab.texts(css(".remnant"))[0].replace(" mm of the last sheet's length is used.", "")
  )
}

test "the ewer takes part of one sheet" {
  tab = open_tab("/")
  expect tab.texts(css(".figures dt"))[3] == "Sheets" and sheets_shown(tab) == 1
  expect tab.texts(css("h2"))[..2] == ["Cut list", "Sheets to buy"]
  expect setting_names(tab, "sheets") == ["Pots", "To buy", "In the pots", "Offcuts"]
  expect settings(tab, "sheets") == ["1", "3.58 kg", "734 g", "2.85 kg · 80%"]
  expect length_used(tab) <= 390.0
  tab.type("Gap", "1,5")
  expect tab.is_visible("1 sheet of 1000 × 500 mm, with a gap of 1.5 mm between pieces.")
}

test "six ewers take two sheets, and all else is still for one" {
  set_time_limit(120s)
  tab = open_tab("/")
  cut_list = rows(tab, "cut-list", "Pieces")
  tab.click("Full-size SVG")
  tab.type("Pots", "6")
  expect figures(tab) == ["148.1 mm", "734 g", "One piece", "2"]
  expect settings(tab, "sheets") == ["6", "7.17 kg", "4.40 kg", "2.76 kg · 39%"]
  expect rows(tab, "cut-list", "Pieces") == cut_list
  tab.click("Full-size SVG")
  expect tab.downloads()[1].text() == tab.downloads()[0].text()
}

test "the kazan takes one long sheet" {
  tab = open_tab("/")
  tab.click("Kazan · cauldron")
  fill(tab, [("Sheet length", "2400"), ("Sheet width", "512")])
  expect figures(tab)[2..] == ["5 panels", "1"] and settings(tab, "sheets")[1] == "22.02 kg"
}

// Two bodies and the gap between them are exactly as wide as the sheet.
test "exactly the gap is enough, and a wider one divides no body" {
  set_time_limit(120s)
  tab = open_straight_pot("100", "100")
  fill(tab, [("Flange", "0"), ("Sheet length", "430"), ("Sheet width", "218"), ("Pots", "2")])
  expect rows(tab, "cut-list", "Pieces")
    == ["Body | 1 | 326.7 × 108.0 mm | 253 g", "Base | 1 | Ø 100.8 mm | 57 g"]
  expect sheets_shown(tab) == 1 and length_used(tab) == 430.0
  expect settings(tab, "sheets") == ["2", "672 g", "620 g", "52 g · 8%"]
  tab.type("Gap", "2.1")
  expect sheets_shown(tab) == 2
  tab.type("Gap", "20")
  expect figures(tab)[2] == "One piece"
}

fn expect_no_layout(tab: BrowserTab, reason: Str) {
  expect figures(tab)[3] == "No layout"
  expect tab.texts(css("#sheets > *")) == ["Sheets to buy", reason]
  expect tab.count(css("#sheets button")) == 0
}

test "a batch of over 500 pieces has no layout" {
  tab = open_tab("/")
  tab.click("Kazan · cauldron")
  tab.type("Pots", "83")
  expect sheets_shown(tab) <= 415
  tab.type("Pots", "84")
  expect_no_layout(
    tab,
    "This batch has 504 pieces, and at most 500 can be laid out. Split it into smaller batches.",
  )
}

test "there's no layout while a piece can't be cut" {
  reason = "There's no layout until every piece can be cut from this sheet."
  tab = open_tab("/")
  tab.type("Above base", "126")
  expect_no_layout(tab, reason)

  tab.click("Kazan · cauldron")
  tab.type("Sheet width", "450")
  expect warnings(tab) == ["The base won't fit this sheet, so it needs a larger one."]
  expect_no_layout(tab, reason)
  tab.click("Full-size SVG")
  expect tab.downloads().size == 1
  tab.type("Pots", "84")
  expect_no_layout(tab, reason)
}

// What the card shows for some sheets that are alike. `at` is its selector.
data Shown { name: Text, at: Text, sheets: Int, table: List<List<Text>> }

fn drawings(tab: BrowserTab) -> List<Shown> {
  tab.texts(css(".alike h3")).map(name => {
    at = ".alike[aria-label='{name}']"
    count = tab.texts(css("{at} .count"))[0].replace("Cut ", "").replace(" alike", "")
    table = tab.texts(css("{at} tbody td")).filter(cell => not cell.is_empty()).chunks(9)
    Shown {
      name,
      at,
      sheets: count.to_int() else panic("it has no count"),
      table: table.map(row => row.map(cell => cell)),
    }
  })
}

// Points of a drawing, in millimeters from its sheet's lower left corner.
fn on_sheet(tab: BrowserTab, shown: Shown, points: [Point]) -> List<Point> {
  stock = Bounds.of(corners(tab, "{shown.at} .sheet"))
  scale = helpers.number(tab.value("Sheet length")) / stock.width()
  points.map(p => Point { x: p.x - stock.left, y: stock.top - p.y }.times(scale))
}

fn drawn(tab: BrowserTab, shown: Shown, number: Str, line: Str) -> List<Point> {
  on_sheet(tab, shown, corners(tab, "{shown.at} [data-number='{number}'] .{line}"))
}

fn point_in(cells: [Text]) -> Point {
  Point { x: helpers.number(cells[0]), y: helpers.number(cells[1]) }
}

test "the ewer's table has a body with the hole, a base and a spout" {
  table = drawings(open_tab("/"))[0].table
  expect table.map(row => "{row[..4].join(" ")} {row[6]}")
    == ["1 Body Yes Base edge Mouth", "2 Base No Center –", "3 Spout No Root Tip"]
  expect point_in(table[0][4..]).distance_to(point_in(table[0][7..])).is_near(151.1, 0.15)
}

fn open_small_sheets() -> BrowserTab {
  tab = open_tab("/")
  fill(tab, [("Sheet length", "250"), ("Sheet width", "200"), ("Pots", "3")])
  tab
}

test "the tables have every piece of the batch, if each counts as often as it's cut" {
  tab = open_small_sheets()
  all = drawings(tab)
  expect figures(tab)[2] == "2 panels" and sheets_shown(tab) <= 12
  expect all.sum(shown => shown.sheets) == sheets_shown(tab)
  expect all[all.size - 1].name.ends_with(" {sheets_shown(tab)}")
  counts = ["Body", "Yes", "Base", "Spout"].map(word => {
    all.sum(shown => shown.sheets * shown.table.count(row => row.has(word)))
  })

  expect counts == [6, 3, 3, 3]
}

test "sheets that are alike are shown once" {
  tab = open_tab("/")
  tab.click("Kazan · cauldron")
  tab.type("Pots", "83")
  expect drawings(tab)
      .map(shown => "{shown.name}: {shown.sheets} of {shown.table.map(row => row[1]).join(", ")}")
    == ["Sheets 1 to 83: 83 of Body, Base", "Sheets 84 to 415: 332 of Body"]
}

test "each row of a table locates the piece that's drawn with its number" {
  set_time_limit(120s)
  tab = open_tab("/")
  fill(tab, [("Sheet length", "450"), ("Sheet width", "330"), ("Pots", "3")])
  expect_tables_match_drawings(tab)
}

// A finished outline starts with its base edge or its root, and the two sides of it match.
fn expect_tables_match_drawings(tab: BrowserTab) {
  var reach = 0.0
  for shown in drawings(tab) {
    reach = 0.0
    for row in shown.table {
      (net, first) = (drawn(tab, shown, row[0], "net"), point_in(row[4..]))
      if row[1] == "Base" {
        expect Bounds.of(net).center().distance_to(first) < 0.1
      } else {
        foot = net.find_where(point => point.distance_to(first) < 0.09)
          else panic("it's off the outline")
        expect net[(2 * foot + net.size) / 2].distance_to(point_in(row[7..])) < 0.2
      }

      label = css("{shown.at} text.number", text: row[0])
      place = point_in(["x", "y"].map(name => tab.attribute(label, name) else ""))
      expect outline.contains(net, on_sheet(tab, shown, [place])[0], 0.0)
      expect (tab.count(css("{shown.at} [data-number='{row[0]}'] .hole")) == 1) == (row[2] == "Yes")
      reach = max(reach, Bounds.of(drawn(tab, shown, row[0], "blank")).right)
    }
  }

  expect reach - 0.01 <= length_used(tab) < reach + 1.01
}

test "a sheet's file is exactly as large as the sheet" {
  tab = open_tab("/")
  for (length, width) in [("1000", "500"), ("914.4", "609.65")] {
    fill(tab, [("Sheet length", length), ("Sheet width", width)])
    file = file_for(tab, drawings(tab)[0])
    expect [file.width, file.height, file.view_box]
      == ["{length}mm", "{width}mm", "0 0 {length} {width}"]
  }
}

fn file_for(tab: BrowserTab, shown: Shown) -> Svg {
  download_svg(tab, button: "SVG of {shown.name.lower_ascii()}")
}

test "each file has just its sheet's pieces, point for point as they're drawn" {
  set_time_limit(120s)
  expect_files_match_drawings(open_small_sheets())
}

fn expect_files_match_drawings(tab: BrowserTab) {
  top = helpers.number(tab.value("Sheet width"))
  for shown in drawings(tab) {
    groups = file_for(tab, shown).groups
    expect groups.map(group => group.id)
      == shown.table.map(row => "{row[1].lower_ascii()}-{row[0]}")
    for position, row in shown.table {
      var lines: List<(Str, Str)> = [("net", "blue"), ("blank", "black")]
      if row[2] != "No" { lines.push(("hole", "black")) }
      expect groups[position].polygons.size == lines.size
      for at, polygon in groups[position].polygons {
        (line, color) = lines[at]
        wanted = drawn(tab, shown, row[0], line)
        expect polygon.color == color and polygon.points.size == wanted.size

        // The file's y runs down.
        for i, point in polygon.points {
          expect Point { x: point.x, y: top - point.y }.distance_to(wanted[i]) < 0.02
        }
      }
    }
  }
}

test "the card follows an order that loses its spout, and then some sheets" {
  tab = open_small_sheets()
  tab.click("Has a spout")
  expect drawings(tab).all(shown => shown.table.all(row => row[1] != "Spout" and row[2] == "No"))
  fill(tab, [("Sheet length", "1000"), ("Sheet width", "500")])
  expect drawings(tab).map(shown => shown.table.size) == [6]
}

test "the card is printed, without its buttons" {
  set_time_limit(120s)
  tab = open_tab("/")
  expect tab.is_visible("SVG of sheet 1")
  tab.set_printing(true)
  expect not tab.is_visible("SVG of sheet 1")
  for part in [".settings", ".remnant", "svg[role='img']", "table"] {
    expect tab.is_visible(css("#sheets {part}"))
  }
}

test "a printout has the whole of a sheet that's zoomed in, and all of a long table" {
  set_time_limit(120s)
  tab = open_tab("/")
  fill(tab, [("Sheet length", "3000"), ("Sheet width", "2000"), ("Pots", "30")])
  tab.click(css("#sheets [aria-label='Zoom in']"))
  wait(1s)
  (card, picture) = (css("#sheets"), css("#sheets .sheet"))
  expect tab.bounding_box(picture).width > tab.bounding_box(card).width

  tab.set_printing(true)
  outer = tab.bounding_box(card)
  for inner in [tab.bounding_box(picture), tab.bounding_box(css("#sheets tbody"))] {
    expect outer.x <= inner.x and inner.x + inner.width <= outer.x + outer.width
    expect outer.y <= inner.y and inner.y + inner.height <= outer.y + outer.height
  }
}

test "an order has the same layout, however it was arrived at" {
  tab = open_tab("/")
  fill(tab, [("Gap", "9"), ("Pots", "4"), ("Gap", "2")])
  before = drawings(tab)
  tab.reload()
  expect drawings(tab) == before
}

// The figure Sheets, which has to be the same with the sheet's sides swapped. It leaves them as
// given.
fn sheets_both_ways(tab: BrowserTab, length: Str, width: Str) -> Text {
  fill(tab, [("Sheet length", width), ("Sheet width", length)])
  swapped = figures(tab)[3]
  fill(tab, [("Sheet length", length), ("Sheet width", width)])
  expect figures(tab)[3] == swapped
  swapped
}

test "the kazan takes one large sheet both ways, and it's shown as it was typed" {
  set_time_limit(120s)
  tab = open_tab("/")
  tab.click("Kazan · cauldron")
  expect sheets_both_ways(tab, "2000", "1000") == "1"
  expect settings(tab, "sheets") == ["1", "35.84 kg", "19.13 kg", "16.71 kg · 47%"]
  shown = drawings(tab)[0]
  expect shown.table.map(row => row[1]) == ["Body", "Base"]
  file = file_for(tab, shown)
  expect file.width == "2000mm" and file.height == "1000mm"
}

test "exactly the gap is enough both ways" {
  set_time_limit(120s)
  tab = open_straight_pot("100", "100")
  fill(tab, [("Flange", "0"), ("Pots", "2")])
  expect sheets_both_ways(tab, "218", "430") == "1"
  expect settings(tab, "sheets")[1] == "672 g" and length_used(tab) == 218.0
  tab.type("Gap", "2.1")
  expect sheets_both_ways(tab, "218", "430") == "2"
}

test "the kazan takes one long sheet both ways, and has no layout on a narrow one" {
  set_time_limit(120s)
  tab = open_tab("/")
  tab.click("Kazan · cauldron")
  expect sheets_both_ways(tab, "512", "2400") == "1" and figures(tab)[2] == "5 panels"
  expect sheets_both_ways(tab, "450", "1000") == "No layout"
}

// Filled along their length, these sheets would hold one bucket each.
test "the tables and the files match the drawings of sheets that are laid across" {
  set_time_limit(120s)
  tab = open_tab("/")
  tab.click("Find capacity")
  fill(tab, [("Height", "220"), ("Base", "185"), ("Mouth", "220"), ("Pots", "8")])
  expect sheets_shown(tab) <= 5
  expect drawings(tab).sum(shown => shown.sheets * shown.table.count(row => row[2] == "Yes")) == 8
  expect_tables_match_drawings(tab)
  expect_files_match_drawings(tab)
}

// The kazan's arcs are drawn in steps of under 8 mm, and a snip of 20 is about 20√2 long.
fn snips_in(blank: [Point]) -> Int {
  List
    .filled_by(blank.size, i => blank[i].distance_to(blank[(i + 1) % blank.size]))
    .count(edge => edge.is_near(28.3, 0.2))
}

test "every panel of a batch is snipped, in the weights, the drawings and the files" {
  set_time_limit(120s)
  tab = open_tab("/")
  tab.click("Kazan · cauldron")
  fill(tab, [("Seam", "10"), ("Rim", "15")])
  expect rows(tab, "cut-list", "Pieces")[0].starts_with("Body | 5 | 438.4 × 517.9 mm")
  tab.type("Snip", "20")
  expect rows(tab, "cut-list", "Pieces")[0] == "Body | 5 | 433.4 × 517.9 mm | 17.01 kg"
  expect figures(tab)[1] == "20.17 kg"

  tab.type("Pots", "3")
  expect settings(tab, "sheets")[2] == "60.52 kg"
  var panels = 0
  for shown in drawings(tab) {
    for row in shown.table {
      expect snips_in(drawn(tab, shown, row[0], "blank")) == if row[1] == "Body" { 2 } else { 0 }
      if row[1] == "Body" { panels += shown.sheets }
    }
  }

  expect panels == 15
  expect_files_match_drawings(tab)
}

test "with no snip, four ewers take one sheet and the start of another" {
  tab = open_tab("/")
  fill(tab, [("Snip", "0"), ("Pots", "4")])
  expect sheets_shown(tab) == 2 and length_used(tab) == 188.0
}

// Finds a point on a template by its name, as the smith would. Every template is symmetric.
fn find_on(part: Part, name: Str) -> Point {
  Piece { net, foot_size, blank } = part.piece
  match name {
    "Center" => Bounds.of(net).center()
    "Base edge" | "Root" => middle_of(net[..foot_size])
    "Mouth" | "Tip" => middle_of(net[foot_size..])
    "Left corner" => Point { ..blank[0], x: -blank[0].x.abs() }
    "Right corner" => Point { ..blank[0], x: blank[0].x.abs() }
    "Rim's middle" => top_middle_of(blank)
    else => panic("the card doesn't say where that is")
  }
}

fn middle_of(edge: [Point]) -> Point {
  edge[(edge.size - 1) / 2].plus(edge[edge.size / 2]).times(0.5)
}

// The highest place where the outline crosses the center line.
fn top_middle_of(blank: [Point]) -> Point {
  var y = 0.0
  for i in 1..blank.size {
    (a, b) = (blank[i - 1], blank[i])
    if b.x <= 0.0 < a.x { y = max(y, a.y + (b.y - a.y) * a.x / (a.x - b.x)) }
  }

  Point { x: 0.0, y }
}

// A point of a template, and where its row says to put it.
data Pin { on_template: Point, on_sheet: Point }

fn pins_in(row: [Text], part: Part) -> List<Pin> {
  row[3..].chunks(3)
    .filter(cells => cells[0] != "–")
    .map(cells => Pin { on_template: find_on(part, cells[0]), on_sheet: point_in(cells[1..]) })
}

fn bearing(from: Point, to: Point) -> F64 { (to.y - from.y).atan2(to.x - from.x) }

// Puts each of a row's points on its mark in turn, with the other in line, and compares both of the
// template's outlines with the file's. A base is the same at any angle.
fn expect_table_places_templates(ordered: Plan, table: [List<Text>], file: Svg) {
  parts = ordered.parts()
  for row in table {
    part = parts.first_where(one => one.kind.label == row[1]) else panic("there's no such piece")
    id = "{part.kind.name}-{row[0]}"
    wanted = (scribed_lines(file, id: id)[0] + cut_lines(file, id: id)[0]).map(point => Point {
      x: point.x,
      y: ordered.order.sheet.width - point.y,
    })

    pins = pins_in(row, part)
    angle = match pins {
      [a, b] => bearing(a.on_sheet, b.on_sheet) - bearing(a.on_template, b.on_template)
      else => bearing(wanted[part.piece.net.size / 2], wanted[0])
    }

    for pin in pins {
      held = geometry.moved(part.piece.net + part.piece.blank, pin.on_template.times(-1.0))
      for i, point in geometry.moved(geometry.turned(held, angle), pin.on_sheet) {
        expect point.distance_to(wanted[i]) <= 0.5
      }
    }
  }
}

fn pan(pots: Str) -> Plan {
  orders.plain_pot([
    (:height, "30"), (:base, "350"), (:mouth, "360"),
    (:sheet_length, "2000"), (:sheet_width, "1000"), (:pots, pots),
  ])
}

test "a long, low panel that's laid by its row is where the file has it" {
  set_time_limit(120s)
  tab = open_tab("/")
  for ordered in [pan("1"), pan("6")] {
    helpers.load(tab, ordered.order)
    for shown in drawings(tab) {
      expect_table_places_templates(ordered, shown.table, file_for(tab, shown))
    }
  }
}

test "the examples' tables give center lines" {
  set_time_limit(120s)
  tab = open_tab("/")
  for example in Example.all {
    tab.click(example.label)
    expect tab.count(css(".other-points")) == 0
    for row in drawings(tab).flat_map(shown => shown.table) {
      expect ["Base edge to Mouth", "Center to –", "Root to Tip"].has("{row[3]} to {row[6]}")
    }
  }
}

// A layout mostly has its pieces square to the sheet, where rounding does the least harm. So this
// puts several of each anywhere, at any angle.
fn expect_placed_anywhere(ordered: Plan, seed: u32, copies: Int) {
  var rng = random.new(seed)
  kinds = ordered.parts().size
  spots = List.filled_by(copies * kinds, i => Spot {
    part: i % kinds,
    angle: 6.3 * rng.float(),
    shift: Point { x: 100.0 * rng.float(), y: 100.0 * rng.float() },
  })

  cut = Cutting { sheets: 1, spots }
  file = read_svg(template.sheet_svg(ordered, cut))
  expect_table_places_templates(ordered, places(ordered, cut), file)
}

test "any template that's laid by its row is within 0.5 mm of the file, allowances and all" (
  seed: u32,
) {
  set_time_limit(120s)
  ordered = orders.plan_from(seed)
  if ordered.division is not none { expect_placed_anywhere(ordered, seed, 4) }
}

// Its corners all but meet.
fn ring() -> Plan {
  orders.plain_pot([(:height, "10"), (:base, "300"), (:mouth, "400")])
}

// Its rim is far longer than its wall, and its panels are too narrow to be placed by their corners.
fn sliver() -> Plan {
  orders.plain_pot([
    (:height, "10"), (:base, "40"), (:mouth, "40"), (:seam, "0"), (:flange, "0"), (:rim, "50"),
    (:sheet_length, "50"), (:sheet_width, "50"),
  ])
}

fn stubby_spout() -> Plan {
  orders.ordered(
    :ewer,
    [
      (:height, "150"), (:spout_root, "60"), (:spout_tip, "60"), (:spout_length, "10"),
      (:cut_angle, "0"),
    ],
    unknown: :capacity,
  )
}

test "so is a ring, a sliver or a stubby spout" {
  set_time_limit(120s)
  for ordered in [ring(), sliver(), stubby_spout()] {
    expect ordered.is_whole()
    expect_placed_anywhere(ordered, 1, 40)
  }
}

test "the card says which points a table gives in place of a center line" {
  set_time_limit(120s)
  tab = open_tab("/")
  panel = "This panel's center line is too short to place it by. Instead, use"
  rest =
    "on the cut outline, allowances included. Left is as you look along the center line from the"
  for (ordered, kind, names, advice) in [
    (
      pan("1"),
      "Body",
      "Left corner, Right corner",
      "{panel} the two corners at its base edge, {rest} base edge to the rim.",
    ),
    (
      ring(),
      "Body",
      "Left corner, Rim's middle",
      "{panel} the left corner at its base edge and the middle of its rim, {rest} base edge to the rim.",
    ),
    (
      stubby_spout(),
      "Spout",
      "Left corner, Right corner",
      "{panel.replace("panel", "spout")} the two corners at its root, {rest} root to the tip.",
    ),
  ] {
    helpers.load(tab, ordered.order)
    expect drawings(tab)
        .flat_map(shown => shown.table)
        .filter(row => row[1] == kind)
        .map(row => "{row[3]}, {row[6]}")
      == [names]
    expect tab.texts(css(".other-points")) == [advice]
  }
}

fn says_may_not_be_fewest(tab: BrowserTab) -> Bool {
  tab.texts(css("#sheets p")).has(
    "This may not be the fewest sheets. Repeating a smaller batch, or another size of sheet, sometimes takes less copper."
  )
}

test "more than one sheet is said not to be surely the fewest, on the page and the printout" {
  set_time_limit(120s)
  tab = open_tab("/")
  tab.click("Cezve · coffee pot")
  tab.type("Pots", "12")
  expect sheets_shown(tab) == 1 and not says_may_not_be_fewest(tab)
  tab.type("Pots", "36")
  expect sheets_shown(tab) == 4 and says_may_not_be_fewest(tab)
  tab.set_printing(true)
  expect says_may_not_be_fewest(tab)
  tab.set_printing(false)
  tab.type("Sheet width", "50")
  expect figures(tab)[3] == "No layout" and not says_may_not_be_fewest(tab)
}

test "any order gets that line just when Sheets is more than 1" {
  set_time_limit(120s)
  tab = open_tab("/")
  var seen = List<Text>()
  for seed in 0..24 {
    helpers.load(tab, orders.plan_from(u32(seed)).order)
    sheets = figures(tab)[3]
    expect says_may_not_be_fewest(tab) == (sheets != "1" and sheets != "No layout")
    seen.push(sheets)
  }

  expect ["No layout", "1", "2"].all(sheets => seen.has(sheets))

  // Sheets that are alike are only drawn once.
  helpers.load(
    tab,
    orders.plain_pot([
      (:height, "100"), (:base, "100"), (:mouth, "100"), (:flange, "0"),
      (:sheet_length, "430"), (:sheet_width, "218"), (:pots, "4"),
    ]).order,
  )
  expect drawings(tab).map(shown => shown.sheets) == [2] and says_may_not_be_fewest(tab)
}

test "a table that gives corners still fits a phone" {
  set_time_limit(120s)
  tab = open_tab("/")
  tab.resize(360, 740)
  for ordered in [pan("6"), ring()] {
    helpers.load(tab, ordered.order)
    card = tab.bounding_box(css("#sheets .details"))
    expect tab.bounding_boxes(css("#sheets table")).all(table => table.width <= card.width + 0.5)
  }
}

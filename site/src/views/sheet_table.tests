import random
import test_tabs { css, open_tab }
import ./sheet_helpers { drawings, file_for, point_in }
import ../drawing/template
import ../examples { Example }
import ../helpers
import ../rules/cutting { Spot }
import ../rules/geometry { Bounds, Point }
import ../rules/helpers as orders
import ../rules/piece { Piece }
import ../rules/parts { Part }
import ../svg_reader { Svg, cut_lines, read_svg, scribed_lines }

with test_tabs

test "the ewer's table has a body with the hole, a base and a spout" {
  table = drawings(open_tab("/"))[0].table
  expect table.map(row => "{row[..4].join(" ")} {row[6]}")
    == ["1 Body Yes Base edge Mouth", "2 Base No Center –", "3 Spout No Root Tip"]
  expect point_in(table[0][4..]).distance_to(point_in(table[0][7..])).is_near(151.1, 0.15)
}

test "the examples' tables give center lines" {
  set_time_limit(120s)
  tab = open_tab("/")
  for example in Example.all {
    tab.click(example.label)
    expect tab.count(css(".other-points")) == 0
    for row in drawings(tab).flat_map(shown => shown.table) {
      expect ["Base edge to Mouth", "Center to –", "Root to Tip"].has("{row[3]} to {row[6]}")
    }
  }
}

// Finds a point on a template by its name, as the smith would. Every template is symmetric.
fn find_on(part: Part, name: Str) -> Point {
  Piece { net, foot_size, blank } = part.piece
  match name {
    "Center" => Bounds.of(net).center()
    "Base edge" | "Root" => middle_of(net[..foot_size])
    "Mouth" | "Tip" => middle_of(net[foot_size..])
    "Left corner" => Point { ..blank[0], x: -blank[0].x.abs() }
    "Right corner" => Point { ..blank[0], x: blank[0].x.abs() }
    "Rim's middle" => top_middle_of(blank)
    else => panic("the card doesn't say where that is")
  }
}

fn middle_of(edge: [Point]) -> Point {
  edge[(edge.size - 1) / 2].plus(edge[edge.size / 2]).times(0.5)
}

// The highest place where the outline crosses the center line.
fn top_middle_of(blank: [Point]) -> Point {
  var y = 0.0
  for i in 1..blank.size {
    (a, b) = (blank[i - 1], blank[i])
    if b.x <= 0.0 < a.x { y = max(y, a.y + (b.y - a.y) * a.x / (a.x - b.x)) }
  }

  Point { x: 0.0, y }
}

// A point of a template, and where its row says to put it.
data Pin { on_template: Point, on_sheet: Point }

fn pins_in(row: [Text], part: Part) -> List<Pin> {
  row[3..].chunks(3)
    .filter(cells => cells[0] != "–")
    .map(cells => Pin { on_template: find_on(part, cells[0]), on_sheet: point_in(cells[1..]) })
}

fn bearing(from: Point, to: Point) -> F64 { (to.y - from.y).atan2(to.x - from.x) }

// Puts each of a row's points on its mark in turn, with the other in line, and compares both of the
// template's outlines with the file's. A base is the same at any angle.
fn expect_table_places_templates(ordered: Plan, table: [List<Text>], file: Svg) {
  parts = ordered.parts()
  for row in table {
    part = parts.first_where(one => one.kind.label == row[1]) else panic("there's no such piece")
    id = "{part.kind.name}-{row[0]}"
    wanted = (scribed_lines(file, id: id)[0] + cut_lines(file, id: id)[0]).map(point => Point {
      x: point.x,
      y: ordered.order.sheet.width - point.y,
    })

    pins = pins_in(row, part)
    angle = match pins {
      [a, b] => bearing(a.on_sheet, b.on_sheet) - bearing(a.on_template, b.on_template)
      else => bearing(wanted[part.piece.net.size / 2], wanted[0])
    }

    for pin in pins {
      held = geometry.moved(part.piece.net + part.piece.blank, pin.on_template.times(-1.0))
      for i, point in geometry.moved(geometry.turned(held, angle), pin.on_sheet) {
        expect point.distance_to(wanted[i]) <= 0.5
      }
    }
  }
}

fn pan(pots: Str) -> Plan {
  orders.plain_pot([
    (:height, "30"), (:base, "350"), (:mouth, "360"),
    (:sheet_length, "2000"), (:sheet_width, "1000"), (:pots, pots),
  ])
}

test "a long, low panel that's laid by its row is where the file has it" {
  set_time_limit(120s)
  tab = open_tab("/")
  for ordered in [pan("1"), pan("6")] {
    helpers.load(tab, ordered.order)
    for shown in drawings(tab) {
      expect_table_places_templates(ordered, shown.table, file_for(tab, shown))
    }
  }
}

// A layout mostly has its pieces square to the sheet, where rounding does the least harm. So this
// puts several of each anywhere, at any angle.
fn expect_placed_anywhere(ordered: Plan, seed: u32, copies: Int) {
  var rng = random.new(seed)
  kinds = ordered.parts().map(part => part.kind)
  spots = List.filled_by(copies * kinds.size, i => Spot {
    kind: kinds[i % kinds.size],
    angle: 6.3 * rng.float(),
    shift: Point { x: 100.0 * rng.float(), y: 100.0 * rng.float() },
  })

  cutting = Cutting { sheets: 1, spots }
  file = read_svg(template.sheet_svg(ordered, cutting))
  expect_table_places_templates(ordered, places(ordered, cutting), file)
}

test "any template that's laid by its row is within 0.5 mm of the file, allowances and all" (
  seed: u32,
) {
  set_time_limit(120s)
  ordered = orders.plan_from(seed)
  if ordered.division is not none { expect_placed_anywhere(ordered, seed, 4) }
}

// Its corners all but meet.
fn ring() -> Plan {
  orders.plain_pot([(:height, "10"), (:base, "300"), (:mouth, "400")])
}

// Its rim is far longer than its wall, and its panels are too narrow to be placed by their corners.
fn sliver() -> Plan {
  orders.plain_pot([
    (:height, "10"), (:base, "40"), (:mouth, "40"), (:seam, "0"), (:flange, "0"), (:rim, "50"),
    (:sheet_length, "50"), (:sheet_width, "50"),
  ])
}

fn stubby_spout() -> Plan {
  orders.ordered(
    :ewer,
    [
      (:height, "150"), (:spout_root, "60"), (:spout_tip, "60"), (:spout_length, "10"),
      (:cut_angle, "0"),
    ],
    unknown: :capacity,
  )
}

test "a ring, a sliver or a stubby spout that's laid by its row is within 0.5 mm of the file" {
  set_time_limit(120s)
  for ordered in [ring(), sliver(), stubby_spout()] {
    expect ordered.has_every_pattern()
    expect_placed_anywhere(ordered, 1, 40)
  }
}

test "the card says which points a table gives in place of a center line" {
  set_time_limit(120s)
  tab = open_tab("/")
  panel = "This panel's center line is too short to place it by. Instead, use"
  rest =
    "on the cut outline, allowances included. Left is as you look along the center line from the"
  for (ordered, kind, names, advice) in [
    (
      pan("1"),
      "Body",
      "Left corner, Right corner",
      "{panel} the two corners at its base edge, {rest} base edge to the rim.",
    ),
    (
      ring(),
      "Body",
      "Left corner, Rim's middle",
      "{panel} the left corner at its base edge and the middle of its rim, {rest} base edge to the rim.",
    ),
    (
      stubby_spout(),
      "Spout",
      "Left corner, Right corner",
      "{panel.replace("panel", "spout")} the two corners at its root, {rest} root to the tip.",
    ),
  ] {
    helpers.load(tab, ordered.order)
    expect drawings(tab)
        .flat_map(shown => shown.table)
        .filter(row => row[1] == kind)
        .map(row => "{row[3]}, {row[6]}")
      == [names]
    expect tab.texts(css(".other-points")) == [advice]
  }
}

test "a table that gives corners still fits a phone" {
  set_time_limit(120s)
  tab = open_tab("/")
  tab.resize(360, 740)
  for ordered in [pan("6"), ring()] {
    helpers.load(tab, ordered.order)
    card = tab.bounding_box(css("#sheets .details"))
    expect tab.bounding_boxes(css("#sheets table")).all(table => table.width <= card.width + 0.5)
  }
}

test "a spout that's mostly flange is placed by a corner and its tip, and the body as usual" {
  set_time_limit(120s)
  ordered = orders.ordered(:ewer, [
    (:spout_root, "4"), (:spout_tip, "4"), (:spout_length, "10"), (:cut_angle, "0"),
    (:flange, "30"), (:seam, "0"),
  ])
  tab = open_tab("/")
  helpers.fill(tab, [("Bore at root", "4"), ("Bore at tip", "4"), ("Spout length", "10")])
  helpers.fill(tab, [("Cut angle", "0"), ("Flange", "30"), ("Seam", "0")])
  expect helpers.rows(tab, "cut-list", "Pieces")[2].starts_with("Spout | 1 | 15.1 × 40.0 mm")

  [shown] = drawings(tab) else panic("it takes one sheet")
  expect shown.table.map(row => "{row[1]}: {row[3]}, {row[6]}").sorted()
    == ["Base: Center, –", "Body: Base edge, Mouth", "Spout: Left corner, Tip"]
  expect tab.texts(css(".other-points")) == [
    "This spout's center line is too short to place it by. Instead, use the left corner at its root and the middle of its tip, on the cut outline, allowances included. Left is as you look along the center line from the root to the tip.",
  ]
  expect_table_places_templates(ordered, shown.table, file_for(tab, shown))
}

import test_tabs { BrowserTab, css, open_tab }
import ./card { frame_for }
import ../helpers { corners, load, number, open_bowl, open_can }
import ../rules/helpers as orders
import ../rules/outline { contains }

with test_tabs

// The last dot in a card's nth set of marks, which is the mirror image of its last mark.
fn last_dot(tab: BrowserTab, card: Str, nth: Int) -> Point {
  dot = css("#{card} g:nth-of-type({nth}) circle:last-of-type")
  Point { x: number(tab.attribute(dot, "cx") else ""), y: number(tab.attribute(dot, "cy") else "") }
}

// An outline starts at the left end of its lower edge, and comes back to the left of its upper one.
fn expect_marks_end_at_corners(tab: BrowserTab, card: Str) {
  outline = corners(tab, "#{card} .net")
  expect last_dot(tab, card, 1).distance_to(outline[0]) < 0.02
  expect last_dot(tab, card, 2).distance_to(outline[outline.size - 1]) < 0.02
}

test "the offsets' marks end at the corners of the piece that's drawn" {
  expect_marks_end_at_corners(open_can(), "spout")
  tab = open_bowl()
  tab.type("Compass reach", "200")
  expect_marks_end_at_corners(tab, "body")
}

test "the compass's center is drawn where the arcs are swung from" {
  tab = open_bowl()
  pivot = Point {
    x: number(tab.attribute(css(".pivot"), "cx") else ""),
    y: number(tab.attribute(css(".pivot"), "cy") else ""),
  }

  outline = corners(tab, "#body .net")
  inner = outline[0].distance_to(pivot)
  expect outline.all(
    p => [1.0, 2.5].any(ratio => p.distance_to(pivot).is_near(inner * ratio, 0.05))
  )
  expect last_dot(tab, "body", 1).distance_to(outline[outline.size - 1]) < 0.02
}

// The boxes that the browser gives these numbers, in the units of their card's picture.
fn number_boxes(tab: BrowserTab, card: Str, numbers: Str) -> List<Bounds> {
  picture = tab.bounding_box(css("#{card} .diagram svg"))
  scale = 460.0 / picture.width
  tab.bounding_boxes(css("#{card} {numbers}")).map(box => Bounds {
    left: (box.x - picture.x) * scale,
    bottom: (box.y - picture.y) * scale,
    right: (box.x + box.width - picture.x) * scale,
    top: (box.y + box.height - picture.y) * scale,
  })
}

fn touches(box: Bounds, blank: [Point]) -> Bool {
  [box.left, box.right].any(
    x => [box.bottom, box.top].any(y => contains(blank, Point { x, y }, 0.0))
  ) or blank.any(p => box.left <= p.x <= box.right and box.bottom <= p.y <= box.top)
}

fn expect_root_numbers_off_the_copper(tab: BrowserTab) {
  blank = corners(tab, "#spout .blank")
  boxes = number_boxes(tab, "spout", "g:nth-of-type(1) text")
  expect boxes.size >= 4 and boxes.count(box => touches(box, blank)) == 0
}

test "the numbers of the spout's root are off the copper, on a screen, a phone and paper" {
  set_time_limit(120s)
  tab = open_tab("/")
  for example in ["İbrik · ewer", "Sulama kabı · watering can"] {
    tab.resize(1280, 800)
    tab.click(example)
    expect_root_numbers_off_the_copper(tab)
    tab.set_printing(true)
    expect_root_numbers_off_the_copper(tab)
    tab.set_printing(false)
    tab.resize(360, 740)
    expect_root_numbers_off_the_copper(tab)
  }
}

// The numbers are largest on a phone. The hole's aren't here, as they're meant to be on the wall.
test "on any piece's diagram, the marks' numbers are off the copper and in the picture" {
  set_time_limit(5m)
  tab = open_tab("/")
  tab.resize(360, 740)
  var seen = List<Text>(), spoiled = List<Text>()
  for seed in 0..24 {
    load(tab, orders.plan_from(u32(seed)).order)
    for card in ["body", "base", "spout"] {
      if tab.count(css("#{card} .marks")) == 0 { continue }
      blank = corners(tab, "#{card} .blank")
      boxes = number_boxes(tab, card, ".marks text")
      expect boxes.all(
        box => box.left >= 0.0 and box.right <= 460.0 and box.bottom >= 0.0 and box.top <= 330.0
      )
      if boxes.any(box => touches(box, blank)) { spoiled.push(card) }
      seen.push(card)
    }
  }

  expect spoiled == []
  expect ["body", "base", "spout"].all(card => seen.count(it => it == card) >= 5)
}

// Leaving a number out would keep it off the copper too.
test "there's room off the copper for the first and last numbers of any spout's root" (seed: u32) {
  set_time_limit(120s)
  plan = orders.plan_from(seed)
  fitted = plan.spout else return
  frame = frame_for(fitted.piece.blank)
  copper = fitted.piece.blank.map(point => frame.at(point))
  for step in [fitted.root_edge.size / 2, fitted.root_edge.size - 1] {
    dot = frame.at(fitted.root_edge[step])
    outward = heading(:away_from(fitted.tip_edge[step]), 0, dot, frame)
    flange = plan.order.allowances.flange * frame.scale
    expect label_for(0, dot, outward, flange, flange_overhang(fitted) * frame.scale, copper)
      is not none
  }
}

// Along the seam of so thin and steep a spout, the flange runs on past most of the root.
test "the seam's mark is numbered beyond a flange that overhangs" {
  tab = open_tab("/")
  load(tab, orders.plan_from(256).order)
  expect tab.texts(css("#spout g:nth-of-type(1) text")).has("12")
}

test "a number that's far from its mark has a line to it" {
  tab = open_can()
  tab.type("Flange", "50")
  expect tab.texts(css("#spout g:nth-of-type(1) text")) == ["0", "12", "9", "6", "3"]
  expect tab.count(css("#spout g:nth-of-type(1) line")) == 5
  line = css("#spout g:nth-of-type(1) line:first-of-type")
  (dot, label) = (
    css("#spout g:nth-of-type(1) circle:first-of-type"),
    css("#spout g:nth-of-type(1) text:first-of-type"),
  )
  expect tab.attribute(line, "y1") == tab.attribute(dot, "cy")
  expect (
    number(tab.attribute(label, "y") else "") - number(tab.attribute(line, "y2") else "")
  ).is_near(8.0, 0.01)
  expect tab.count(css("#hole .marks line")) == 0
}

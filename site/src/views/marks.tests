import test_tabs { BrowserTab, css }
import ../helpers { corners, number, open_bowl, open_can }

with test_tabs

// The last dot in a card's nth set of marks, which is the mirror image of its last mark.
fn last_dot(tab: BrowserTab, card: Str, nth: Int) -> Point {
  dot = css("#{card} g:nth-of-type({nth}) circle:last-of-type")
  Point { x: number(tab.attribute(dot, "cx") else ""), y: number(tab.attribute(dot, "cy") else "") }
}

// An outline starts at the left end of its lower edge, and comes back to the left of its upper one.
fn expect_marks_end_at_corners(tab: BrowserTab, card: Str) {
  outline = corners(tab, "#{card} .net")
  expect last_dot(tab, card, 1).distance_to(outline[0]) < 0.02
  expect last_dot(tab, card, 2).distance_to(outline[outline.size - 1]) < 0.02
}

test "the offsets' marks end at the corners of the piece that's drawn" {
  expect_marks_end_at_corners(open_can(), "spout")
  tab = open_bowl()
  tab.type("Compass reach", "200")
  expect_marks_end_at_corners(tab, "body")
}

test "the compass's center is drawn where the arcs are swung from" {
  tab = open_bowl()
  pivot = Point {
    x: number(tab.attribute(css(".pivot"), "cx") else ""),
    y: number(tab.attribute(css(".pivot"), "cy") else ""),
  }

  outline = corners(tab, "#body .net")
  inner = outline[0].distance_to(pivot)
  expect outline.all(
    p => [1.0, 2.5].any(ratio => p.distance_to(pivot).is_near(inner * ratio, 0.05))
  )
  expect last_dot(tab, "body", 1).distance_to(outline[outline.size - 1]) < 0.02
}

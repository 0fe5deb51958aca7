import test_tabs { BoundingBox, css, open_tab, wait }
import ../helpers { corners, fill, open_bowl, open_can }
import ../rules/geometry { Bounds }

with test_tabs

test "a straight pot is drawn as a rectangle, at the same scale as its other pieces" {
  tab = open_can()
  net = corners(tab, "[data-part=body] .net")
  expect net.size == 4 and net[0].y == net[1].y and net[1].x == net[2].x

  scale = Bounds.of(net).height() / 200.0
  for (selector, wide, high) in [
    ("[data-part=body] .net", 314.16, 200.0),
    ("[data-part=body] .blank", 324.16, 208.0),
    ("[data-part=body] .hole", 28.38, 39.6),
    ("[data-part=base] .net", 100.0, 100.0),
    ("[data-part=base] .blank", 112.0, 112.0),
    ("[data-part=spout] .net", 87.96, 94.0),
    ("[data-part=spout] .blank", 97.96, 100.0),
  ] {
    drawn = Bounds.of(corners(tab, selector))
    expect (drawn.width() / scale).is_near(wide, 0.05)
      and (drawn.height() / scale).is_near(high, 0.05)
  }

  expect tab.texts(css(".scale-bar text")) == ["100 mm"]
  bar = tab.attribute(css(".scale-bar path"), "d") else ""
  expect helpers.number(bar.split(' ').list()[3][1..]).is_near(20.0 + 100.0 * scale, 0.05)
}

test "every panel is drawn, and only one has the hole" {
  tab = open_can()
  fill(tab, [("Sheet length", "210"), ("Sheet width", "120")])
  expect tab.texts(css("[data-part] text")) == ["Body × 3", "Base", "Spout"]
  expect tab.count(css("[data-part=body] .blank")) == 3 and tab.count(css(".pieces .hole")) == 1
}

test "a pot with no spout has no hole" {
  tab = open_bowl()
  expect tab.texts(css("[data-part] text")) == ["Body", "Base"]
  expect tab.count(css(".pieces .hole")) == 0
}

test "the hole is drawn on the center line, at the spout's level" {
  tab = open_can()
  tab.type("Above base", "60")
  body = Bounds.of(corners(tab, "[data-part=body] .net"))
  hole = Bounds.of(corners(tab, ".pieces .hole")).center()
  expect hole.x.is_near(body.center().x, 0.02)

  // The picture's y runs down, so the base edge is at `top`.
  expect ((body.top - hole.y) / body.height() * 200.0).is_near(60.0, 0.05)
}

// A browser may round an edge by a little.
fn is_within(inner: BoundingBox, outer: BoundingBox) -> Bool {
  outer.x - 0.5 <= inner.x
    and inner.x + inner.width <= outer.x + outer.width + 0.5
    and outer.y - 0.5 <= inner.y
    and inner.y + inner.height <= outer.y + outer.height + 0.5
}

test "the pieces are printed whole, and stay zoomed in on the screen" {
  set_time_limit(120s)
  tab = open_tab("/")
  for _ in 0..3 { tab.click(css(".pieces [aria-label='Zoom in']")) }
  wait(1s)
  (body, figure) = (css("[data-part=body]"), css(".pieces"))
  zoomed = tab.bounding_box(body)
  expect zoomed.width > 4.0 * tab.bounding_box(figure).width

  tab.set_printing(true)
  parts = tab.bounding_boxes(css("[data-part], .scale-bar"))
  expect parts.size == 4 and parts.all(part => is_within(part, tab.bounding_box(figure)))

  tab.set_printing(false)
  wait(1s)
  expect is_within(zoomed, tab.bounding_box(body)) and is_within(tab.bounding_box(body), zoomed)
}

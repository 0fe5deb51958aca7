import test_tabs { BrowserTab, css, open_tab }
import ../helpers {
  corners, figures, fill, open_bowl, open_can, open_straight_pot, rows, step_figures,
}
import ../rules/helpers as orders
import ../rules/plan { Order }
import ../rules/sheet { Sheet, Side }
import ../svg_reader { cut_lines, download_svg }

with test_tabs

test "the cut list has each piece's size and weight" {
  tab = open_can()
  expect rows(tab, "cut-list", "Pieces") == [
    "Body | 1 | 324.2 × 208.0 mm | 596 g",
    "Base | 1 | Ø 112.0 mm | 88 g",
    "Spout | 1 | 98.0 × 100.0 mm | 76 g",
  ]
  fill(tab, [("Sheet length", "210"), ("Sheet width", "200")])
  expect rows(tab, "cut-list", "Pieces")[0] == "Body | 2 | 167.1 × 208.0 mm | 615 g"
  expect tab.is_visible("Each panel fits the sheet crosswise.")
  expect tab.texts(css("#cut-list .dimension text")) == ["210", "200"]
}

// The hole's edge was worked out apart from this program, as the length of a curve in space.
test "the joins match, however many panels there are" {
  tab = open_can()
  joins: List<Text> = [
    "Body to base | 314.2 mm | 0.0 mm",
    "Body seam | 200.0 mm | 0.0 mm",
    "Spout to hole | 107.5 mm | 0.0 mm",
    "Spout seam | 66.0 mm | 0.0 mm",
  ]
  expect rows(tab, "cut-list", "Joins") == joins
  fill(tab, [("Sheet length", "210"), ("Sheet width", "120")])
  expect rows(tab, "cut-list", "Joins") == joins
  expect rows(open_bowl(), "cut-list", "Joins")
    == ["Body to base | 377.0 mm | 0.0 mm", "Body seam | 150.0 mm | 0.0 mm"]
}

test "a join that didn't match would say by how much" {
  expect join_row(Join { name: "Seam", first: 200.0, second: 200.5, on_pot: 198.0 })
    == ["Seam", "200.0 mm", "2.5 mm"]
}

test "a body that only fits aslant is drawn that way, inside the sheet" {
  tab = open_can()
  tab.click("Has a spout")
  fill(tab, [("Height", "40"), ("Sheet length", "270"), ("Sheet width", "270")])

  // 324.16 cos θ + 48 sin θ comes down to 270 at 42.94°, and at 42.9° it's still 270.13.
  expect tab.is_visible("The body fits the sheet when it's turned by 43°.")
  (stock, body) = (Bounds.of(corners(tab, "#cut-list .sheet")), corners(tab, "#cut-list .net"))
  expect body.all(p => stock.left <= p.x <= stock.right and stock.bottom <= p.y <= stock.top)
  expect (body[0].distance_to(body[1]) / stock.width() * 270.0).is_near(324.16, 0.05)
}

// The sheet is cut to fit the panel at some angle, with up to 3 mm to spare, or with none.
test "a panel that's turned as the cut list says is on the sheet" (
  seed: u32,
  turn: u16,
  spare: u8,
) {
  set_time_limit(120s)
  drawn = orders.plan_from(seed)
  box = Bounds.of(geometry.turned(orders.piece_in(drawn, :body).blank, F64(turn)))
  length = Side.of(box.width() + F64(spare % 4)) else return
  width = Side.of(box.height() + F64(spare % 4)) else return
  tight = plan.make(Order { ..drawn.order, spout: none, sheet: Sheet { length, width } })

  (_, some(figure)) = how_it_lies(tight).cut_text("turned by ") else return
  angle = helpers.number(figure.replace("°.", "")).to_radians()
  laid = Bounds.of(geometry.turned(orders.piece_in(tight, :body).blank, angle))

  // The page gives its lengths to a tenth of a millimeter.
  expect laid.width() < length + 0.1 and laid.height() < width + 0.1
}

// The edges of the body's cut outline in the file, from the base edge's left corner.
fn body_edges(tab: BrowserTab) -> List<F64> {
  points = cut_lines(download_svg(tab), id: "body")[0]
  List.filled_by(points.size, i => points[i].distance_to(points[(i + 1) % points.size]))
}

test "a straight pot that's snipped is as large as it was, and a little lighter" {
  tab = open_straight_pot("100", "100")
  tab.type("Thickness", "2")
  expect rows(tab, "cut-list", "Pieces")[0] == "Body | 1 | 330.4 × 108.0 mm | 640 g"
  expect figures(tab)[1] == "822 g"

  tab.type("Snip", "10")
  expect rows(tab, "cut-list", "Pieces")[0] == "Body | 1 | 330.4 × 108.0 mm | 638 g"
  expect figures(tab)[1] == "821 g"
  expect tab.is_visible("A true rectangle") and step_figures(tab, "body")[0] == "320.4 × 100.0 mm"
  expect body_edges(tab).map(words.tenths) == ["330.4", "98.0", "14.1", "310.4", "14.1", "98.0"]
  for drawing in ["#body .blank", "[data-part=body] .blank", "#cut-list .net"] {
    expect corners(tab, drawing).size == 6
  }
}

test "a snip makes the ewer's body smaller, and leaves its base and its spout" {
  tab = open_tab("/")
  before = rows(tab, "cut-list", "Pieces")
  expect before[0] == "Body | 1 | 481.1 × 208.3 mm | 464 g"
  expect before[1].contains("Ø 172.8 mm") and before[2].contains("126.2 × 166.0 mm")

  tab.type("Snip", "10")
  expect rows(tab, "cut-list", "Pieces") == ["Body | 1 | 481.1 × 202.5 mm | 463 g"] + before[1..]
  expect body_edges(tab).count(edge => words.tenths(edge) == "14.2") == 2

  tab.type("Snip", "4,5")
  expect rows(tab, "cut-list", "Pieces")[0].contains("481.1 × 205.7 mm")
  expect step_figures(tab, "body").last() == "4.5 mm"
}

test "a snip can let the body fit the sheet in one piece" {
  tab = open_tab("/")
  tab.click("Kazan · cauldron")
  fill(tab, [("Sheet length", "1950"), ("Sheet width", "730")])
  expect figures(tab)[2] == "2 panels"
  tab.type("Snip", "10")
  expect figures(tab)[2] == "One piece"
  expect rows(tab, "cut-list", "Pieces")[0].starts_with("Body | 1 | 1947.0 × 727.1 mm")
}

import json
import test_tabs { BrowserTab, css, open_tab }
import ./rules/form { Field, Form }
import ./rules/geometry { Point }
import ./rules/plan { Order }

pub fn fill(tab: BrowserTab, entries: [(Str, Str)]) {
  for (label, text) in entries { tab.type(label, text) }
}

pub fn figures(tab: BrowserTab) -> List<Text> { tab.texts(css(".figures dd")) }
pub fn warnings(tab: BrowserTab) -> List<Text> { tab.texts(css(".warnings p")) }

// A straight pot whose wall is 100 across at the middle of its thickness, with a pipe for a spout
// that's 28 across and cut at 45°.
pub fn open_can() -> BrowserTab {
  tab = open_tab("/")
  tab.click("Find capacity")
  fill(tab, [("Height", "200"), ("Base", "99"), ("Mouth", "99"), ("Thickness", "1")])
  fill(tab, [("Bore at root", "27"), ("Bore at tip", "27"), ("Spout length", "80")])
  fill(tab, [("Above base", "100"), ("Cut angle", "45")])
  tab
}

// A first visit, with no spout and the capacity to be found.
pub fn open_plain_pot(height: Str, base: Str, mouth: Str) -> BrowserTab {
  tab = open_tab("/")
  tab.click("Has a spout")
  tab.click("Find capacity")
  fill(tab, [("Height", height), ("Base", base), ("Mouth", mouth)])
  tab
}

pub fn open_straight_pot(height: Str, diameter: Str) -> BrowserTab {
  open_plain_pot(height, diameter, diameter)
}

// A pot with no spout that unrolls to radii of 100 and 250, through 216°.
pub fn open_bowl() -> BrowserTab {
  tab = open_plain_pot("120", "118", "298")
  tab.type("Thickness", "2.5")
  tab
}

// Puts a whole order on the page, which is much quicker than typing it.
pub fn load(tab: BrowserTab, order: Order) {
  :capacity(pot) = order.question else panic("the order should give the pot's lengths")
  var numbers: List<(Field, F64)> = [
    (:height, pot.height), (:base, pot.base), (:mouth, pot.mouth), (:thickness, order.thickness),
    (:sheet_length, order.sheet.length), (:sheet_width, order.sheet.width),
    (:compass_reach, order.compass_reach), (:seam, order.allowances.seam),
    (:flange, order.allowances.flange), (:rim, order.allowances.rim),
    (:snip, order.allowances.snip), (:pots, F64(order.batch.pots)), (:gap, order.batch.gap),
  ]
  if order.spout is some(spout) {
    numbers.extend([
      (:spout_root, spout.root), (:spout_tip, spout.tip), (:spout_length, spout.length),
      (:spout_level, spout.level), (:cut_angle, spout.cut_angle),
    ])
  }

  texts = Map.of(numbers, ((field, amount)) => (field, "{amount}"))
  typed = Form { unknown: :capacity, has_spout: order.spout is not none, texts }
  tab.store(:session, "tab-order", json.encode(typed))
  tab.reload()
}

// The corners of a polygon, in the units of its picture.
pub fn corners(tab: BrowserTab, selector: Str) -> List<Point> {
  read_points(tab.attribute(css(selector), "points") else panic("it has no points"))
}

pub fn read_points(text: Str) -> List<Point> {
  text.split(' ').list().map(pair => {
    (x, some(y)) = pair.cut(',') else panic("a point has two numbers")
    Point { x: number(x), y: number(y) }
  })
}

pub fn number(text: Str) -> F64 { text.to_float() else panic("that isn't a number") }

// The rows of the tables in a card, with their cells joined by bars.
pub fn rows(tab: BrowserTab, card: Str, label: Str) -> List<Text> {
  table = "#{card} table[aria-label='{label}']"
  cells = tab.texts(css("{table} tbody td")).filter(cell => not cell.is_empty())
  cells.chunks(tab.count(css("{table} thead th"))).map(row => row.join(" | "))
}

// The figures in a card's steps, and in its boxes of compass settings.
pub fn step_figures(tab: BrowserTab, card: Str) -> List<Text> { tab.texts(css("#{card} .steps b")) }
pub fn settings(tab: BrowserTab, card: Str) -> List<Text> { tab.texts(css("#{card} .settings dd")) }

// What those settings are called, and the headings of a card's table.
pub fn setting_names(tab: BrowserTab, card: Str) -> List<Text> {
  tab.texts(css("#{card} .settings dt"))
}

pub fn headings(tab: BrowserTab, card: Str) -> List<Text> { tab.texts(css("#{card} thead th")) }

// Whether the spout or its hole is what's seen at this point of the picture of the pot.
pub fn shows_spout_at(tab: BrowserTab, point: Point) -> Bool {
  tab.point_at(css(".portrait svg"), point.x, point.y)
  tab.count(css(".portrait .spout:hover, .portrait .opening:hover")) > 0
}

import test_tabs { css }
import ../helpers { fill, open_can, read_points }
import ../rules/geometry { Bounds }

with test_tabs

fn attribute_in(line: Str, name: Str) -> Text {
  (_, some(rest)) = line.cut_text(" {name}=\"") else panic("there's no such attribute")
  rest.cut('"').0
}

test "the file has every line to cut, in true millimeters" {
  tab = open_can()
  fill(tab, [("Sheet length", "210"), ("Sheet width", "200")])
  tab.click("Full-size SVG")
  file = tab.downloads()[0].text()
  lines = file.lines()
  (width, height) = (
    attribute_in(lines[0], "width").replace("mm", ""),
    attribute_in(lines[0], "height").replace("mm", ""),
  )
  expect lines[0].contains(`width="` + width + `mm"`)
  expect attribute_in(lines[0], "viewBox") == "0 0 {width} {height}"

  cuts = lines
    .filter(line => line.contains("black"))
    .map(line => Bounds.of(read_points(attribute_in(line, "points"))))
  expect cuts.map(cut => words.size(cut.width(), cut.height())) == [
    "167.1 × 208.0 mm", "28.4 × 39.6 mm", "167.1 × 208.0 mm", "112.0 × 112.0 mm", "98.0 × 100.0 mm",
  ]
  expect cuts.all(cut => cut.left > 0.0 and cut.right < helpers.number(width))
  expect cuts.all(cut => cut.bottom > 0.0 and cut.top < helpers.number(height))
}

test "there's no file for a plan that can't be cut" {
  tab = open_can()
  tab.type("Above base", "1")
  expect tab.is_disabled("Full-size SVG")
}

test "a printout has the order in words, in place of the form" {
  tab = open_can()
  expect tab.is_visible(css(".order")) and not tab.is_visible(css(".printed-order"))
  tab.set_printing(true)
  expect not tab.is_visible(css(".order"))
  expect tab.texts(css(".printed-order")) == [
    "Copper 1 mm thick. Spout 80.0 mm long, with a bore from 27.0 mm to 27.0 mm, cut at 45° and set 100.0 mm above the base.",
  ]
}

// Reads back the SVG files that the page gives out.
import test_tabs { BrowserTab }
import ./helpers { read_points }
import ./rules/geometry { Point }

// The points are as the file has them, so their y runs down.
pub data Polygon { color: Text, points: List<Point> }
pub data Group { id: Text, polygons: List<Polygon> }
pub data Svg { width: Text, height: Text, view_box: Text, fill: Text, groups: List<Group> }

// A file may have a title, and groups of polygons. Anything else in it fails the test.
pub fn read_svg(text: Str) -> Svg {
  lines = text.lines()
  [head, title, .., end] = lines else panic("the file is cut short")
  expect head.starts_with("<svg ") and title.starts_with("<title>") and end == "</svg>"

  var groups = List<Group>(), open: Group? = none
  for line in lines[2..lines.size - 1] {
    if open is none {
      id = attribute_in(line, "id")
      expect line == "<g id=\"{id}\">"
      open = Group { id, polygons: [] }
    } else if line == "</g>" {
      groups.push(open.take() else panic("a group is open"))
    } else if edit open is some(group) {
      expect line.starts_with("<polygon ")
      points = read_points(attribute_in(line, "points"))
      group.polygons.push(Polygon { color: attribute_in(line, "stroke"), points })
    }
  }

  expect open is none
  Svg {
    width: attribute_in(head, "width"),
    height: attribute_in(head, "height"),
    view_box: attribute_in(head, "viewBox"),
    fill: attribute_in(head, "fill"),
    groups,
  }
}

fn attribute_in(line: Str, name: Str) -> Text {
  (_, some(rest)) = line.cut_text(" {name}=\"") else panic("there's no such attribute")
  rest.cut('"').0
}

// Clicks the button, and reads the file that it gives.
pub fn download_svg(tab: BrowserTab, button: Str = "Full-size SVG") -> Svg {
  earlier = tab.downloads().size
  tab.click(button)
  read_svg(tab.downloads()[earlier].text())
}

// The finished outlines, in the group with this id or else in the whole file.
pub fn scribed_lines(file: Svg, id: Str? = none) -> List<List<Point>> { lines_in(file, id, "blue") }

// The same for the blanks. A panel's is followed by its hole, if it has one.
pub fn cut_lines(file: Svg, id: Str? = none) -> List<List<Point>> { lines_in(file, id, "black") }

fn lines_in(file: Svg, id: Str?, color: Str) -> List<List<Point>> {
  file.groups
    .filter(group => id is none or group.id == id)
    .flat_map(group => group.polygons)
    .filter(polygon => polygon.color == color)
    .map(polygon => polygon.points)
}

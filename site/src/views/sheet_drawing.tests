// A sheet's drawing, its table and its file have to show the same pieces in the same places.
import test_tabs { BrowserTab, css, open_tab }
import ./sheet_helpers {
  Shown, drawings, file_for, length_used, open_small_sheets, point_in, sheets_shown,
}
import ../helpers { corners, figures, fill, rows, settings }
import ../rules/geometry { Point }
import ../rules/outline

with test_tabs

// Points of a drawing, in millimeters from its sheet's lower left corner.
fn on_sheet(tab: BrowserTab, shown: Shown, points: [Point]) -> List<Point> {
  stock = Bounds.of(corners(tab, "{shown.at} .sheet"))
  scale = helpers.number(tab.value("Sheet length")) / stock.width()
  points.map(p => Point { x: p.x - stock.left, y: stock.top - p.y }.times(scale))
}

fn drawn(tab: BrowserTab, shown: Shown, number: Str, line: Str) -> List<Point> {
  on_sheet(tab, shown, corners(tab, "{shown.at} [data-number='{number}'] .{line}"))
}

test "each row of a table locates the piece that's drawn with its number" {
  set_time_limit(120s)
  tab = open_tab("/")
  fill(tab, [("Sheet length", "450"), ("Sheet width", "330"), ("Pots", "3")])
  expect_tables_match_drawings(tab)
}

// A finished outline starts with its base edge or its root, and the two sides of it match.
fn expect_tables_match_drawings(tab: BrowserTab) {
  var reach = 0.0
  for shown in drawings(tab) {
    reach = 0.0
    for row in shown.table {
      (net, first) = (drawn(tab, shown, row[0], "net"), point_in(row[4..]))
      if row[1] == "Base" {
        expect Bounds.of(net).center().distance_to(first) < 0.1
      } else {
        foot = net.find_where(point => point.distance_to(first) < 0.09)
          else panic("it's off the outline")
        expect net[(2 * foot + net.size) / 2].distance_to(point_in(row[7..])) < 0.2
      }

      label = css("{shown.at} text.number", text: row[0])
      place = point_in(["x", "y"].map(name => tab.attribute(label, name) else ""))
      expect outline.contains(net, on_sheet(tab, shown, [place])[0], 0.0)
      expect (tab.count(css("{shown.at} [data-number='{row[0]}'] .hole")) == 1) == (row[2] == "Yes")
      reach = max(reach, Bounds.of(drawn(tab, shown, row[0], "blank")).right)
    }
  }

  expect reach - 0.01 <= length_used(tab) < reach + 1.01
}

test "a sheet's file is exactly as large as the sheet" {
  tab = open_tab("/")
  for (along, up) in [("1000", "500"), ("914.4", "609.65")] {
    fill(tab, [("Sheet length", along), ("Sheet width", up)])
    file = file_for(tab, drawings(tab)[0])
    expect [file.width, file.height, file.view_box] == ["{along}mm", "{up}mm", "0 0 {along} {up}"]
  }
}

test "each file has just its sheet's pieces, point for point as they're drawn" {
  set_time_limit(120s)
  expect_files_match_drawings(open_small_sheets())
}

fn expect_files_match_drawings(tab: BrowserTab) {
  top = helpers.number(tab.value("Sheet width"))
  for shown in drawings(tab) {
    groups = file_for(tab, shown).groups
    expect groups.map(group => group.id)
      == shown.table.map(row => "{row[1].lower_ascii()}-{row[0]}")
    for position, row in shown.table {
      var lines: List<(Str, Str)> = [("net", "blue"), ("blank", "black")]
      if row[2] != "No" { lines.push(("hole", "black")) }
      expect groups[position].polygons.size == lines.size
      for at, polygon in groups[position].polygons {
        (line, color) = lines[at]
        wanted = drawn(tab, shown, row[0], line)
        expect polygon.color == color and polygon.points.size == wanted.size

        // The file's y runs down.
        for i, point in polygon.points {
          expect Point { x: point.x, y: top - point.y }.distance_to(wanted[i]) < 0.02
        }
      }
    }
  }
}

// Filled along their length, these sheets would hold one bucket each.
test "the tables and the files match the drawings of sheets that are laid across" {
  set_time_limit(120s)
  tab = open_tab("/")
  tab.click("Find capacity")
  fill(tab, [("Height", "220"), ("Base", "185"), ("Mouth", "220"), ("Pots", "8")])
  expect sheets_shown(tab) <= 5
  expect drawings(tab).sum(shown => shown.sheets * shown.table.count(row => row[2] == "Yes")) == 8
  expect_tables_match_drawings(tab)
  expect_files_match_drawings(tab)
}

// The kazan's arcs are drawn in steps of under 8 mm, and a snip of 20 is about 20√2 long.
fn snips_in(blank: [Point]) -> Int {
  List
    .filled_by(blank.size, i => blank[i].distance_to(blank[(i + 1) % blank.size]))
    .count(edge => edge.is_near(28.3, 0.2))
}

test "every panel of a batch is snipped, in the weights, the drawings and the files" {
  set_time_limit(120s)
  tab = open_tab("/")
  tab.click("Kazan · cauldron")
  fill(tab, [("Seam", "10"), ("Rim", "15")])
  expect rows(tab, "cut-list", "Pieces")[0].starts_with("Body | 5 | 438.4 × 517.9 mm")
  tab.type("Snip", "20")
  expect rows(tab, "cut-list", "Pieces")[0] == "Body | 5 | 433.4 × 517.9 mm | 17.01 kg"
  expect figures(tab)[1] == "20.17 kg"

  tab.type("Pots", "3")
  expect settings(tab, "sheets")[2] == "60.52 kg"
  var panels = 0
  for shown in drawings(tab) {
    for row in shown.table {
      expect snips_in(drawn(tab, shown, row[0], "blank")) == if row[1] == "Body" { 2 } else { 0 }
      if row[1] == "Body" { panels += shown.sheets }
    }
  }

  expect panels == 15
  expect_files_match_drawings(tab)
}

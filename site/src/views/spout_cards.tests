import test_tabs { BrowserTab, css, open_tab }
import ../helpers { figures, fill, headings, open_can, rows, step_figures }
import ../rules/helpers as orders
import ../rules/outline { crosses_itself }
import ../rules/piece { Piece }
import ../rules/spout
import ../svg_reader { cut_lines, download_svg, scribed_lines }

with test_tabs

// The spout is 28π round, and its lines are 94, 80 + 2√2 and 66 long.
test "the spout's offsets go from its underside to its seam" {
  tab = open_can()
  offsets = rows(tab, "spout", "Spout offsets")
  expect headings(tab, "spout") == ["Mark", "Root across", "Root up", "Tip across", "Tip up"]
  expect offsets.size == 13
  expect offsets[0] == "0 | 0.0 | 0.0 | 0.0 | 94.0"
  expect offsets[6] == "6 | 22.0 | 11.2 | 22.0 | 94.0"
  expect offsets[12] == "12 | 44.0 | 28.0 | 44.0 | 94.0"
  expect step_figures(tab, "spout") == ["5.0 mm", "6.0 mm"]
}

// The hole reaches 14√2 below and above the spout's axis. At its sides it's 2 lower than that.
test "the hole's offsets are from the base edge" {
  tab = open_can()
  offsets = rows(tab, "hole", "Hole offsets")
  expect [offsets[0], offsets[6], offsets[12]]
    == ["0 | 0.0 | 80.2", "6 | 14.2 | 98.0", "12 | 0.0 | 119.8"]
  expect tab.texts(css("#hole .method")) == ["28.4 × 39.6 mm"]
}

test "a hole that's wider than a panel isn't drawn on one" {
  tab = open_can()
  fill(tab, [("Sheet length", "300"), ("Sheet width", "60")])
  expect tab.has_text(css("#hole"), "Only one panel has the hole.")
  expect tab.count(css(".pieces .hole")) == 1
  fill(tab, [("Bore at root", "60"), ("Cut angle", "0")])
  expect tab.has_text(css("#hole"), "The hole is wider than a panel")
  expect tab.count(css(".pieces .hole")) == 0
}

test "a spout that can't be fitted has no pattern" {
  tab = open_can()
  expect tab.count(css("#spout, #hole")) == 2
  tab.type("Above base", "199")
  expect tab.count(css("#spout, #hole")) == 0
}

test "the hole's steps say to draw the line before cutting on it" {
  tab = open_tab("/")
  for example in ["İbrik · ewer", "Sulama kabı · watering can"] {
    tab.click(example)
    steps = tab.texts(css("#hole .steps li"))
    expect steps[steps.size - 2..] == [
      "Draw a fair curve through the marks.",
      "Cut on the line. Each mark meets the spout's mark of the same number.",
    ]
  }
}

fn expect_spout(tab: BrowserTab, flange: F64, size_and_weight: Str) {
  file = download_svg(tab)
  tube = Piece {
    net: scribed_lines(file, id: "spout")[0],
    foot_size: spout.steps + 1,
    blank: cut_lines(file, id: "spout")[0],
  }

  orders.expect_flange(tube, flange)
  expect not crosses_itself(tube.blank)
  expect rows(tab, "cut-list", "Pieces")[2] == "Spout | 1 | {size_and_weight}"
}

test "the watering can's flange is as wide as it was typed, even on a thin, steep spout" {
  set_time_limit(120s)
  tab = open_tab("/")
  tab.click("Sulama kabı · watering can")
  expect_spout(tab, 6.0, "155.8 × 316.4 mm | 182 g")
  tab.type("Cut angle", "60")
  expect_spout(tab, 6.0, "150.9 × 336.1 mm | 185 g")
  fill(tab, [("Bore at tip", "6"), ("Bore at root", "6"), ("Cut angle", "70")])
  expect_spout(tab, 6.0, "30.7 × 295.1 mm | 48 g")
}

test "the ewer's flange is as wide as it was typed, and its step says so" {
  set_time_limit(120s)
  tab = open_tab("/")
  expect_spout(tab, 6.0, "126.2 × 166.0 mm | 102 g")
  expect figures(tab)[1] == "734 g"
  expect tab.texts(css("#spout .steps li")).last()
    == "Cut 5.0 mm outside each side, and 6.0 mm outside the root's curve for the flange."
  tab.type("Flange", "0")
  expect_spout(tab, 0.0, "123.0 × 160.0 mm | 96 g")
}

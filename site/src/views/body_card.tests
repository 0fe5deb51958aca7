import test_tabs { BrowserTab, css, open_tab }
import ../helpers {
  corners, fill, headings, open_bowl, open_can, rows, setting_names, settings, step_figures,
  warnings,
}
import ../rules/geometry { Bounds }

with test_tabs

test "equal diameters are marked as a rectangle" {
  tab = open_can()
  expect tab.is_visible("A true rectangle")
  expect step_figures(tab, "body") == ["314.2 × 200.0 mm", "372.4 mm", "5.0 mm", "8.0 mm"]
  expect tab.texts(css("#body .dimension text")) == ["314.2", "200.0"]
  fill(tab, [("Sheet length", "210"), ("Sheet width", "200")])
  expect tab.texts(css("#body h2")) == ["Body, in 2 panels"]
  expect step_figures(tab, "body") == ["157.1 × 200.0 mm", "254.3 mm", "5.0 mm", "8.0 mm", "2"]
  drawn = Bounds.of(corners(tab, "#body .net"))
  expect (drawn.width() / drawn.height() * 200.0).is_near(157.08, 0.05)
}

test "a mouth that's solved to the base's size gives a rectangle" {
  tab = open_can()
  tab.click("Find mouth")
  expect tab.value("Capacity") == "1.540" and tab.is_visible("A true rectangle")
}

// 82.55 mm is 3¼ inches, and a straight pot that wide and 100 tall holds 0.53521 L.
test "a mouth that's solved to the base's size is a rectangle, even between two tenths" {
  tab = open_bowl()
  tab.click("Find mouth")
  fill(tab, [("Capacity", "0.5352"), ("Height", "100"), ("Base", "82.55")])
  expect tab.texts(css("#body .method")) == ["A true rectangle"]
}

test "a bowl gets compass settings, which are stepped along its longer arc" {
  tab = open_bowl()
  expect settings(tab, "body") == ["100.0 mm", "250.0 mm", "258.0 mm", "227.0 mm"]
  expect setting_names(tab, "body") == ["Base radius", "Mouth radius", "Rim radius", "Chord"]
  expect step_figures(tab, "body") == ["twice", "216.0°", "5.0 mm", "8.0 mm"]
  expect tab.has_text(css("#body .steps"), "Mark 0 on the mouth arc")

  fill(tab, [("Base", "298"), ("Mouth", "118")])
  expect settings(tab, "body") == ["250.0 mm", "100.0 mm", "92.0 mm", "227.0 mm"]
  expect tab.has_text(css("#body .steps"), "Mark 0 on the base arc")
  expect step_figures(tab, "body") == ["twice", "216.0°", "5.0 mm", "8.0 mm"]
}

// The slant is 130 and the radius grows by 120, so this goes 12/13 of the way round.
test "a dish's chord is stepped three times" {
  tab = open_bowl()
  fill(tab, [("Mouth", "358"), ("Height", "50")])
  expect step_figures(tab, "body") == ["three times", "332.3°", "5.0 mm", "8.0 mm"]
}

test "a divided body's compass settings are for one panel" {
  tab = open_bowl()
  fill(tab, [("Sheet length", "450"), ("Sheet width", "220")])
  expect settings(tab, "body") == ["100.0 mm", "250.0 mm", "258.0 mm", "227.0 mm"]
  expect step_figures(tab, "body") == ["once", "108.0°", "5.0 mm", "8.0 mm", "2"]
}

// The corners are 108° round the ring, so the baseline is 77.3 below its center.
test "an arc that's beyond the compass gets offsets" {
  tab = open_bowl()
  tab.type("Compass reach", "255")
  expect tab.is_visible("By offsets, as a radius of 258.0 mm is beyond your compass")
  expect settings(tab, "body").is_empty()
  offsets = rows(tab, "body", "Body offsets")
  expect headings(tab, "body") == ["Mark", "Base across", "Base up", "Mouth across", "Mouth up"]
  expect offsets.size == 23
  expect offsets[0] == "0 | 0.0 | 177.3 | 0.0 | 327.3"
  expect offsets[11] == "11 | 80.9 | 136.0 | 202.3 | 224.2"
  expect offsets[22] == "22 | 95.1 | 46.4 | 237.8 | 0.0"
  expect step_figures(tab, "body")[0] == "336.1 mm"
}

test "for a pot that narrows, it's the base's arc that's beyond the compass" {
  tab = open_bowl()
  fill(tab, [("Base", "298"), ("Mouth", "118"), ("Compass reach", "249")])
  expect tab.is_visible("By offsets, as a radius of 250.0 mm is beyond your compass")
  offsets = rows(tab, "body", "Body offsets")
  expect [offsets[0], offsets[22]]
    == ["0 | 0.0 | 0.0 | 0.0 | 150.0", "22 | 237.8 | 327.3 | 95.1 | 280.9"]
}

fn steps(tab: BrowserTab) -> List<Text> { tab.texts(css("#body .steps li")) }

fn snip_step(size: Str) -> Text {
  "Snip both corners at the mouth: mark {size} mm from the corner along each edge, and cut straight between the marks."
}

test "a snip adds one step after the cut, and changes no setting or offset" {
  set_time_limit(120s)
  tab = open_tab("/")
  for example in ["İbrik · ewer", "Sulama kabı · watering can", "Kazan · cauldron"] {
    tab.click(example)
    tab.type("Snip", "0")
    var wanted = steps(tab)
    (compass, offsets) = (settings(tab, "body"), tab.texts(css("#body td")))
    expect not wanted.any(step => step.contains("Snip"))
    at = wanted.find_where(step => step.starts_with("Cut")) else panic("there's no cut")
    wanted.insert(at + 1, snip_step("10.0"))

    tab.type("Snip", "10")
    expect steps(tab) == wanted and warnings(tab).is_empty()
    expect settings(tab, "body") == compass and tab.texts(css("#body td")) == offsets
  }
}

fn cuts_body(instead: Str) -> Text {
  "So large a snip would cut into the finished body, so the pattern has {instead}. A wider seam or rim leaves more room."
}

test "a snip that would cut into the finished body is made smaller, and the page says so" {
  tab = open_can()
  fill(tab, [("Spout length", "160"), ("Snip", "13")])
  (pieces, drawn) = (rows(tab, "cut-list", "Pieces"), corners(tab, "#body .blank"))
  expect warnings(tab).is_empty()
  tab.click("Full-size SVG")

  tab.type("Snip", "50")
  expect warnings(tab) == [cuts_body("one of 13.0 mm")] and tab.value("Snip") == "50"
  expect steps(tab).last() == snip_step("13.0")
  expect rows(tab, "cut-list", "Pieces") == pieces and corners(tab, "#body .blank") == drawn
  tab.click("Full-size SVG")
  expect tab.downloads()[1].text() == tab.downloads()[0].text()

  fill(tab, [("Seam", "0"), ("Rim", "0")])
  expect warnings(tab) == [cuts_body("none")] and corners(tab, "#body .blank").size == 4
  expect not steps(tab).any(step => step.contains("Snip"))
}

test "a snip that's longer than the panel's side is made smaller, and the page says so" {
  tab = open_can()
  tab.click("Has a spout")
  fill(tab, [("Height", "12"), ("Seam", "30"), ("Snip", "25")])
  expect warnings(tab) == [
    "So large a snip would reach the base edge or the middle of the mouth, so the pattern has one of 19.9 mm.",
  ]
  expect steps(tab).last() == snip_step("19.9")
}

test "a printout has the snip's step, and its warning" {
  set_time_limit(120s)
  tab = open_can()
  fill(tab, [("Spout length", "160"), ("Snip", "20")])
  tab.set_printing(true)
  expect not tab.is_visible(css(".order"))
  expect tab.is_visible(snip_step("13.0")) and tab.is_visible(cuts_body("one of 13.0 mm"))
}

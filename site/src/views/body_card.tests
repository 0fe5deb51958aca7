import test_tabs { css }
import ../helpers {
  corners, fill, headings, open_bowl, open_can, rows, setting_names, settings, step_figures,
}
import ../rules/geometry { Bounds }

with test_tabs

test "equal diameters are marked as a rectangle" {
  tab = open_can()
  expect tab.is_visible("A true rectangle")
  expect step_figures(tab, "body") == ["314.2 × 200.0 mm", "372.4 mm", "5.0 mm", "8.0 mm"]
  expect tab.texts(css("#body .dimension text")) == ["314.2", "200.0"]
  fill(tab, [("Sheet length", "210"), ("Sheet width", "200")])
  expect tab.texts(css("#body h2")) == ["Body, in 2 panels"]
  expect step_figures(tab, "body") == ["157.1 × 200.0 mm", "254.3 mm", "5.0 mm", "8.0 mm", "2"]
  drawn = Bounds.of(corners(tab, "#body .net"))
  expect (drawn.width() / drawn.height() * 200.0).is_near(157.08, 0.05)
}

test "a mouth that's solved to the base's size is a rectangle too" {
  tab = open_can()
  tab.click("Find mouth")
  expect tab.value("Capacity") == "1.540" and tab.is_visible("A true rectangle")
}

// 82.55 mm is 3¼ inches, and a straight pot that wide and 100 tall holds 0.53521 L.
test "a mouth that's solved to the base's size is a rectangle, even between two tenths" {
  tab = open_bowl()
  tab.click("Find mouth")
  fill(tab, [("Capacity", "0.5352"), ("Height", "100"), ("Base", "82.55")])
  expect tab.texts(css("#body .method")) == ["A true rectangle"]
}

test "a bowl gets compass settings, which are stepped along its longer arc" {
  tab = open_bowl()
  expect settings(tab, "body") == ["100.0 mm", "250.0 mm", "258.0 mm", "227.0 mm"]
  expect setting_names(tab, "body") == ["Base radius", "Mouth radius", "Rim radius", "Chord"]
  expect step_figures(tab, "body") == ["twice", "216.0°", "5.0 mm", "8.0 mm"]
  expect tab.has_text(css("#body .steps"), "Mark 0 on the mouth arc")

  fill(tab, [("Base", "298"), ("Mouth", "118")])
  expect settings(tab, "body") == ["250.0 mm", "100.0 mm", "92.0 mm", "227.0 mm"]
  expect tab.has_text(css("#body .steps"), "Mark 0 on the base arc")
  expect step_figures(tab, "body") == ["twice", "216.0°", "5.0 mm", "8.0 mm"]
}

// The slant is 130 and the radius grows by 120, so this goes 12/13 of the way round.
test "a dish's chord is stepped three times" {
  tab = open_bowl()
  fill(tab, [("Mouth", "358"), ("Height", "50")])
  expect step_figures(tab, "body") == ["three times", "332.3°", "5.0 mm", "8.0 mm"]
}

test "the settings are for one panel" {
  tab = open_bowl()
  fill(tab, [("Sheet length", "450"), ("Sheet width", "220")])
  expect settings(tab, "body") == ["100.0 mm", "250.0 mm", "258.0 mm", "227.0 mm"]
  expect step_figures(tab, "body") == ["once", "108.0°", "5.0 mm", "8.0 mm", "2"]
}

// The corners are 108° round the ring, so the baseline is 77.3 below its center.
test "an arc that's beyond the compass gets offsets" {
  tab = open_bowl()
  tab.type("Compass reach", "255")
  expect tab.is_visible("By offsets, as a radius of 258.0 mm is beyond your compass")
  expect settings(tab, "body").is_empty()
  offsets = rows(tab, "body", "Body offsets")
  expect headings(tab, "body") == ["Mark", "Base across", "Base up", "Mouth across", "Mouth up"]
  expect offsets.size == 23
  expect offsets[0] == "0 | 0.0 | 177.3 | 0.0 | 327.3"
  expect offsets[11] == "11 | 80.9 | 136.0 | 202.3 | 224.2"
  expect offsets[22] == "22 | 95.1 | 46.4 | 237.8 | 0.0"
  expect step_figures(tab, "body")[0] == "336.1 mm"
}

test "for a pot that narrows, it's the base's arc that's beyond the compass" {
  tab = open_bowl()
  fill(tab, [("Base", "298"), ("Mouth", "118"), ("Compass reach", "249")])
  expect tab.is_visible("By offsets, as a radius of 250.0 mm is beyond your compass")
  offsets = rows(tab, "body", "Body offsets")
  expect [offsets[0], offsets[22]]
    == ["0 | 0.0 | 0.0 | 0.0 | 150.0", "22 | 237.8 | 327.3 | 95.1 | 280.9"]
}

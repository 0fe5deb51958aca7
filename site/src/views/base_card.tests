import test_tabs { css }
import ../helpers { headings, open_bowl, open_can, rows, setting_names, settings, step_figures }

with test_tabs

test "the base is swung with the compass, or measured if that's too small" {
  tab = open_can()
  expect settings(tab, "base") == ["50.0 mm", "56.0 mm"]
  expect setting_names(tab, "base") == ["Fold radius", "Cut radius"]
  expect tab.texts(css("#base .dimension text")) == ["50.0"]
  tab.type("Compass reach", "55")
  expect tab.is_visible("By offsets, as a radius of 56.0 mm is beyond your compass")
  expect step_figures(tab, "base") == ["6.0 mm"]
  offsets = rows(tab, "base", "Base offsets")
  expect headings(tab, "base") == ["Mark", "Across", "Up"]
  expect offsets.size == 9
  expect [offsets[0], offsets[2], offsets[8]]
    == ["0 | 0.0 | 50.0", "2 | 19.1 | 46.2", "8 | 50.0 | 0.0"]
}

test "a tapered pot's base is the size of its foot, and not of its mouth" {
  expect settings(open_bowl(), "base") == ["60.0 mm", "66.0 mm"]
}

import test_tabs { css }
import ../helpers { open_can, rows, settings, step_figures }

with test_tabs

test "the base is swung with the compass, or measured if that's too small" {
  tab = open_can()
  expect settings(tab, "base") == ["50.0 mm", "56.0 mm"]
  expect tab.texts(css("#base .dimension text")) == ["50.0"]
  tab.type("Compass reach", "55")
  expect tab.is_visible("By offsets, as a radius of 56.0 mm is beyond your compass")
  expect step_figures(tab, "base") == ["6.0 mm"]
  offsets = rows(tab, "base", "Base offsets")
  expect offsets.size == 9
  expect [offsets[0], offsets[2], offsets[8]]
    == ["0 | 0.0 | 50.0", "2 | 19.1 | 46.2", "8 | 50.0 | 0.0"]
}

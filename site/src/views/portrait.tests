import test_tabs { css, open_tab }
import ../helpers { corners, fill, open_bowl, open_can }

with test_tabs

test "the pot is drawn in proportion, and labeled with its inside measures" {
  tab = open_bowl()
  expect tab.texts(css(".measures text")) == ["120.0", "Ø 118.0", "Ø 298.0"]
  (base, mouth) = (Bounds.of(corners(tab, ".floor")), Bounds.of(corners(tab, ".lip")))
  expect (mouth.width() / base.width()).is_near(2.5, 0.01)
  rise = (base.center().y - mouth.center().y) / model.look_down.cos()
  expect (rise / base.width()).is_near(1.0, 0.01)
  expect tab.count(css(".portrait .spout")) == 0
}

test "the pot shows its spout, and a seam for each panel" {
  tab = open_can()
  expect tab.count(css(".portrait .spout")) == 1 and tab.count(css(".portrait .seam")) == 1
  fill(tab, [("Sheet length", "210"), ("Sheet width", "120")])
  expect tab.count(css(".portrait .seam")) == 3
}

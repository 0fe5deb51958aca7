import test_tabs { css, wait }
import ../helpers { corners, fill, open_bowl, open_can }

with test_tabs

test "the pot is drawn in proportion, and labeled with its inside measures" {
  tab = open_bowl()
  expect tab.texts(css(".measures text")) == ["120.0", "Ø 118.0", "Ø 298.0"]
  (base, mouth) = (Bounds.of(corners(tab, ".floor")), Bounds.of(corners(tab, ".lip")))
  expect (mouth.width() / base.width()).is_near(2.5, 0.01)
  rise = (base.center().y - mouth.center().y) / model.look_down.cos()
  expect (rise / base.width()).is_near(1.0, 0.01)
  expect tab.count(css(".portrait .spout")) == 0
}

test "the pot shows its spout, and a seam for each panel" {
  tab = open_can()
  expect tab.count(css(".portrait .spout")) == 1 and tab.count(css(".portrait .seam")) == 1
  fill(tab, [("Sheet length", "210"), ("Sheet width", "120")])
  expect tab.count(css(".portrait .seam")) == 3
}

fn wall_shape(tab: test_tabs.BrowserTab) -> F64 {
  edge = Bounds.of(corners(tab, ".floor"))
  edge.width() / (edge.center().y - Bounds.of(corners(tab, ".lip:not(.thin)")).center().y)
}

test "the pot unrolls to its pattern, and rolls up again" {
  tab = open_can()
  tab.set_frame_rate(4)
  tab.click("Unroll")
  wait(3s)
  expect wall_shape(tab).is_near(314.16 / 200.0, 0.001)
  expect tab.count(css(".portrait .spout, .measures")) == 0
  tab.click("Roll up")
  wait(3s)
  expect tab.count(css(".portrait .spout, .measures")) == 2
}

test "taking the slider stops the unrolling" {
  tab = open_can()
  tab.set_frame_rate(4)
  tab.click("Unroll")
  wait(1s)
  tab.type("How far it's unrolled", "20")
  wait(3s)
  expect tab.value("How far it's unrolled") == "20"
}

test "with reduced motion, it unrolls at once" {
  tab = open_can()
  tab.set_reduced_motion(true)
  tab.click("Unroll")
  expect tab.value("How far it's unrolled") == "100"
}

test "the picture says what the pot really holds" {
  tab = open_can()
  expect tab.texts(css(".capacity")) == ["Holds only 1.129 L before the spout runs"]
  tab.type("Spout length", "160")
  expect tab.texts(css(".capacity")) == ["Holds 1.540 L to the brim"]
}

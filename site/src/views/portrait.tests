import test_tabs { css, open_tab, wait }
import ../helpers { corners, fill, open_bowl, open_can, shows_spout_at }

with test_tabs

test "the pot is drawn in proportion, and labeled with its inside measures" {
  tab = open_bowl()
  expect tab.texts(css(".measures text")) == ["120.0", "Ø 118.0", "Ø 298.0"]
  (base, mouth) = (Bounds.of(corners(tab, ".floor")), Bounds.of(corners(tab, ".lip")))
  expect (mouth.width() / base.width()).is_near(2.5, 0.01)
  rise = (base.center().y - mouth.center().y) / model.look_down.cos()
  expect (rise / base.width()).is_near(1.0, 0.01)
  expect tab.count(css(".portrait .spout")) == 0
}

test "the pot shows its spout, and a seam for each panel" {
  tab = open_can()
  expect tab.count(css(".portrait .spout")) == 1 and tab.count(css(".portrait .seam")) == 1
  fill(tab, [("Sheet length", "210"), ("Sheet width", "120")])
  expect tab.count(css(".portrait .seam")) == 3
}

fn wall_shape(tab: test_tabs.BrowserTab) -> F64 {
  edge = Bounds.of(corners(tab, ".floor"))
  edge.width() / (edge.center().y - Bounds.of(corners(tab, ".lip:not(.thin)")).center().y)
}

test "the pot unrolls to its pattern, and rolls up again" {
  tab = open_can()
  tab.set_frame_rate(4)
  tab.click("Unroll")
  wait(3s)
  expect wall_shape(tab).is_near(314.16 / 200.0, 0.001)
  expect tab.count(css(".portrait .spout, .measures")) == 0
  tab.click("Roll up")
  wait(3s)
  expect tab.count(css(".portrait .spout, .measures")) == 2
}

test "taking the slider stops the unrolling" {
  tab = open_can()
  tab.set_frame_rate(4)
  tab.click("Unroll")
  wait(1s)
  tab.type("How far it's unrolled", "20")
  wait(3s)
  expect tab.value("How far it's unrolled") == "20"
}

test "with reduced motion, the pot unrolls at once" {
  tab = open_can()
  tab.set_reduced_motion(true)
  tab.click("Unroll")
  expect tab.value("How far it's unrolled") == "100"
}

test "the picture says what the pot really holds" {
  tab = open_can()
  expect tab.texts(css(".capacity")) == ["Holds only 1.129 L before the spout runs"]
  tab.type("Spout length", "160")
  expect tab.texts(css(".capacity")) == ["Holds 1.540 L to the brim"]
}

test "a wide bowl hides its spout's root, and its rim is unbroken" {
  set_time_limit(120s)
  tab = open_tab("/")
  tab.click("Find capacity")
  fill(tab, [("Height", "60"), ("Base", "100"), ("Mouth", "500")])
  fill(tab, [("Above base", "30"), ("Cut angle", "0")])
  expect tab.bounding_box(css(".portrait .spout")).height > 50.0

  // The spout is on the near side, to the right.
  rim = corners(tab, ".lip:not(.thin)")
  middle = Bounds.of(rim).center()
  for point in rim.filter(p => p.x > middle.x and p.y > middle.y) {
    for inward in [0.0, 0.1] {
      expect not shows_spout_at(tab, point.plus(middle.minus(point).times(inward)))
    }
  }

  expect shows_spout_at(tab, Bounds.of(corners(tab, ".spout .facet:last-of-type")).center())
}

test "the ewer and the watering can show the spout's root on the wall" {
  set_time_limit(120s)
  tab = open_tab("/")
  for example in ["İbrik · ewer", "Sulama kabı · watering can"] {
    tab.click(example)
    expect tab.bounding_box(css(".opening")).overlaps(tab.bounding_box(css(".portrait .wall")))
    root = corners(tab, ".opening")
    for step in 0..360 by 45 { expect shows_spout_at(tab, root[step]) }
  }
}

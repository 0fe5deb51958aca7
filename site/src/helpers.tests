import test_tabs { BrowserTab, css, open_tab }

pub fn fill(tab: BrowserTab, entries: [(Str, Str)]) {
  for (label, text) in entries { tab.type(label, text) }
}

pub fn figures(tab: BrowserTab) -> List<Text> { tab.texts(css(".figures dd")) }
pub fn warnings(tab: BrowserTab) -> List<Text> { tab.texts(css(".warnings p")) }

// A straight pot whose wall is 100 across at the middle of its thickness, with a pipe for a spout
// that's 28 across and cut at 45°.
pub fn open_can() -> BrowserTab {
  tab = open_tab("/")
  tab.click("Find capacity")
  fill(tab, [("Height", "200"), ("Base", "99"), ("Mouth", "99"), ("Thickness", "1")])
  fill(tab, [("Bore at root", "27"), ("Bore at tip", "27"), ("Spout length", "80")])
  fill(tab, [("Above base", "100"), ("Cut angle", "45")])
  tab
}

// A pot with no spout that unrolls to radii of 100 and 250, through 216°.
pub fn open_bowl() -> BrowserTab {
  tab = open_tab("/")
  tab.click("Find capacity")
  tab.click("Has a spout")
  fill(tab, [("Height", "120"), ("Base", "118"), ("Mouth", "298"), ("Thickness", "2.5")])
  tab
}

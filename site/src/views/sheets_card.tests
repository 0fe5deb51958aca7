import test_tabs { BrowserTab, css, open_tab }
import ../helpers { figures, fill, rows, setting_names, settings, warnings }

with test_tabs

fn sheets_shown(tab: BrowserTab) -> Int { figures(tab)[3].to_int() else panic("there's no layout") }

fn length_used(tab: BrowserTab) -> F64 {
  helpers.number(
    tab.texts(css(".remnant"))[0].replace(" mm of the last sheet's length is used.", "")
  )
}

test "the ewer takes part of one sheet" {
  tab = open_tab("/")
  expect tab.texts(css(".figures dt"))[3] == "Sheets" and sheets_shown(tab) == 1
  expect tab.texts(css("h2"))[..2] == ["Cut list", "Sheets to buy"]
  expect setting_names(tab, "sheets") == ["Pots", "To buy", "In the pots", "Offcuts"]
  expect settings(tab, "sheets") == ["1", "3.58 kg", "733 g", "2.85 kg · 80%"]
  expect length_used(tab) <= 390.0
  tab.type("Gap", "1,5")
  expect tab.is_visible("1 sheet of 1000 × 500 mm, with a gap of 1.5 mm between pieces.")
}

test "six ewers take two sheets, and all else is still for one" {
  set_time_limit(120s)
  tab = open_tab("/")
  cut_list = rows(tab, "cut-list", "Pieces")
  tab.click("Full-size SVG")
  tab.type("Pots", "6")
  expect figures(tab) == ["148.1 mm", "733 g", "One piece", "2"]
  expect settings(tab, "sheets") == ["6", "7.17 kg", "4.40 kg", "2.77 kg · 39%"]
  expect rows(tab, "cut-list", "Pieces") == cut_list
  tab.click("Full-size SVG")
  expect tab.downloads()[1].text() == tab.downloads()[0].text()
}

test "the kazan takes one long sheet" {
  tab = open_tab("/")
  tab.click("Kazan · cauldron")
  fill(tab, [("Sheet length", "2400"), ("Sheet width", "512")])
  expect figures(tab)[2..] == ["5 panels", "1"] and settings(tab, "sheets")[1] == "22.02 kg"
}

// Two bodies and the gap between them are exactly as wide as the sheet.
test "exactly the gap is enough, and a wider one divides no body" {
  set_time_limit(120s)
  tab = open_tab("/")
  tab.click("Has a spout")
  tab.click("Find capacity")
  fill(tab, [("Height", "100"), ("Base", "100"), ("Mouth", "100"), ("Flange", "0")])
  fill(tab, [("Sheet length", "430"), ("Sheet width", "218"), ("Pots", "2")])
  expect rows(tab, "cut-list", "Pieces")
    == ["Body | 1 | 326.7 × 108.0 mm | 253 g", "Base | 1 | Ø 100.8 mm | 57 g"]
  expect sheets_shown(tab) == 1 and length_used(tab) == 430.0
  expect settings(tab, "sheets") == ["2", "672 g", "620 g", "52 g · 8%"]
  tab.type("Gap", "2.1")
  expect sheets_shown(tab) == 2
  tab.type("Gap", "20")
  expect figures(tab)[2] == "One piece"
}

fn expect_no_layout(tab: BrowserTab, reason: Str) {
  expect figures(tab)[3] == "No layout"
  expect tab.texts(css("#sheets > *")) == ["Sheets to buy", reason]
}

test "a batch of over 500 pieces has no layout" {
  tab = open_tab("/")
  tab.click("Kazan · cauldron")
  tab.type("Pots", "83")
  expect sheets_shown(tab) <= 415
  tab.type("Pots", "84")
  expect_no_layout(
    tab,
    "This batch has 504 pieces, and at most 500 can be laid out. Split it into smaller batches.",
  )
}

test "there's no layout while a piece can't be cut" {
  reason = "There's no layout until every piece can be cut from this sheet."
  tab = open_tab("/")
  tab.type("Above base", "126")
  expect_no_layout(tab, reason)

  tab.click("Kazan · cauldron")
  tab.type("Sheet width", "450")
  expect warnings(tab) == ["The base won't fit this sheet, so it needs a larger one."]
  expect_no_layout(tab, reason)
  tab.click("Full-size SVG")
  expect tab.downloads().size == 1
  tab.type("Pots", "84")
  expect_no_layout(tab, reason)
}

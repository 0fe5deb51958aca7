import test_tabs { BrowserTab, css, open_tab, wait }
import ./sheet_helpers { drawings, file_for, length_used, open_small_sheets, sheets_shown }
import ../helpers { figures, fill, open_straight_pot, rows, setting_names, settings, warnings }
import ../rules/helpers as orders

with test_tabs

test "the ewer takes part of one sheet" {
  tab = open_tab("/")
  expect tab.texts(css(".figures dt"))[3] == "Sheets" and sheets_shown(tab) == 1
  expect tab.texts(css("h2"))[..2] == ["Cut list", "Sheets to buy"]
  expect setting_names(tab, "sheets") == ["Pots", "To buy", "In the pots", "Offcuts"]
  expect settings(tab, "sheets") == ["1", "3.58 kg", "734 g", "2.85 kg · 80%"]
  expect length_used(tab) <= 390.0
  tab.type("Gap", "1,5")
  expect tab.is_visible("1 sheet of 1000 × 500 mm, with a gap of 1.5 mm between pieces.")
}

test "six ewers take two sheets, and all else is still for one" {
  set_time_limit(120s)
  tab = open_tab("/")
  cut_list = rows(tab, "cut-list", "Pieces")
  tab.click("Full-size SVG")
  tab.type("Pots", "6")
  expect figures(tab) == ["148.1 mm", "734 g", "One piece", "2"]
  expect settings(tab, "sheets") == ["6", "7.17 kg", "4.40 kg", "2.76 kg · 39%"]
  expect rows(tab, "cut-list", "Pieces") == cut_list
  tab.click("Full-size SVG")
  expect tab.downloads()[1].text() == tab.downloads()[0].text()
}

test "the kazan takes one long sheet" {
  tab = open_tab("/")
  tab.click("Kazan · cauldron")
  fill(tab, [("Sheet length", "2400"), ("Sheet width", "512")])
  expect figures(tab)[2..] == ["5 panels", "1"] and settings(tab, "sheets")[1] == "22.02 kg"
}

// Two bodies and the gap between them are exactly as wide as the sheet.
test "exactly the gap is enough, and a wider one divides no body" {
  set_time_limit(120s)
  tab = open_straight_pot("100", "100")
  fill(tab, [("Flange", "0"), ("Sheet length", "430"), ("Sheet width", "218"), ("Pots", "2")])
  expect rows(tab, "cut-list", "Pieces")
    == ["Body | 1 | 326.7 × 108.0 mm | 253 g", "Base | 1 | Ø 100.8 mm | 57 g"]
  expect sheets_shown(tab) == 1 and length_used(tab) == 430.0
  expect settings(tab, "sheets") == ["2", "672 g", "620 g", "52 g · 8%"]
  tab.type("Gap", "2.1")
  expect sheets_shown(tab) == 2
  tab.type("Gap", "20")
  expect figures(tab)[2] == "One piece"
}

fn expect_no_layout(tab: BrowserTab, reason: Str) {
  expect figures(tab)[3] == "No layout"
  expect tab.texts(css("#sheets > *")) == ["Sheets to buy", reason]
  expect tab.count(css("#sheets button")) == 0
}

test "a batch of over 500 pieces has no layout" {
  tab = open_tab("/")
  tab.click("Kazan · cauldron")
  tab.type("Pots", "83")
  expect sheets_shown(tab) <= 415
  tab.type("Pots", "84")
  expect_no_layout(
    tab,
    "This batch has 504 pieces, and at most 500 can be laid out. Split it into smaller batches.",
  )
}

test "there's no layout while a piece can't be cut" {
  reason = "There's no layout until every piece can be cut from this sheet."
  tab = open_tab("/")
  tab.type("Above base", "126")
  expect_no_layout(tab, reason)

  tab.click("Kazan · cauldron")
  tab.type("Sheet width", "450")
  expect warnings(tab) == ["The base won't fit this sheet, so it needs a larger one."]
  expect_no_layout(tab, reason)
  tab.click("Full-size SVG")
  expect tab.downloads().size == 1
  tab.type("Pots", "84")
  expect_no_layout(tab, reason)
}

test "the tables have every piece of the batch, if each counts as often as it's cut" {
  tab = open_small_sheets()
  all = drawings(tab)
  expect figures(tab)[2] == "2 panels" and sheets_shown(tab) <= 12
  expect all.sum(shown => shown.sheets) == sheets_shown(tab)
  expect all[all.size - 1].name.ends_with(" {sheets_shown(tab)}")
  counts = ["Body", "Yes", "Base", "Spout"].map(word => {
    all.sum(shown => shown.sheets * shown.table.count(row => row.has(word)))
  })

  expect counts == [6, 3, 3, 3]
}

test "sheets that are alike are shown once" {
  tab = open_tab("/")
  tab.click("Kazan · cauldron")
  tab.type("Pots", "83")
  expect drawings(tab)
      .map(shown => "{shown.name}: {shown.sheets} of {shown.table.map(row => row[1]).join(", ")}")
    == ["Sheets 1 to 83: 83 of Body, Base", "Sheets 84 to 415: 332 of Body"]
}

test "the card follows an order that loses its spout, and then some sheets" {
  tab = open_small_sheets()
  tab.click("Has a spout")
  expect drawings(tab).all(shown => shown.table.all(row => row[1] != "Spout" and row[2] == "No"))
  fill(tab, [("Sheet length", "1000"), ("Sheet width", "500")])
  expect drawings(tab).map(shown => shown.table.size) == [6]
}

test "the card is printed, without its buttons" {
  set_time_limit(120s)
  tab = open_tab("/")
  expect tab.is_visible("SVG of sheet 1")
  tab.set_printing(true)
  expect not tab.is_visible("SVG of sheet 1")
  for part in [".settings", ".remnant", "svg[role='img']", "table"] {
    expect tab.is_visible(css("#sheets {part}"))
  }
}

test "a printout has the whole of a sheet that's zoomed in, and all of a long table" {
  set_time_limit(120s)
  tab = open_tab("/")
  fill(tab, [("Sheet length", "3000"), ("Sheet width", "2000"), ("Pots", "30")])
  tab.click(css("#sheets [aria-label='Zoom in']"))
  wait(1s)
  (card, picture) = (css("#sheets"), css("#sheets .sheet"))
  expect tab.bounding_box(picture).width > tab.bounding_box(card).width

  tab.set_printing(true)
  outer = tab.bounding_box(card)
  for inner in [tab.bounding_box(picture), tab.bounding_box(css("#sheets tbody"))] {
    expect outer.x <= inner.x and inner.x + inner.width <= outer.x + outer.width
    expect outer.y <= inner.y and inner.y + inner.height <= outer.y + outer.height
  }
}

test "an order has the same layout, however it was arrived at" {
  tab = open_tab("/")
  fill(tab, [("Gap", "9"), ("Pots", "4"), ("Gap", "2")])
  before = drawings(tab)
  tab.reload()
  expect drawings(tab) == before
}

// The figure Sheets, which has to be the same with the sheet's sides swapped. It leaves them as
// given.
fn sheets_both_ways(tab: BrowserTab, length: Str, width: Str) -> Text {
  fill(tab, [("Sheet length", width), ("Sheet width", length)])
  swapped = figures(tab)[3]
  fill(tab, [("Sheet length", length), ("Sheet width", width)])
  expect figures(tab)[3] == swapped
  swapped
}

test "the kazan takes one large sheet both ways, and it's shown as it was typed" {
  set_time_limit(120s)
  tab = open_tab("/")
  tab.click("Kazan · cauldron")
  expect sheets_both_ways(tab, "2000", "1000") == "1"
  expect settings(tab, "sheets") == ["1", "35.84 kg", "19.13 kg", "16.71 kg · 47%"]
  shown = drawings(tab)[0]
  expect shown.table.map(row => row[1]) == ["Body", "Base"]
  file = file_for(tab, shown)
  expect file.width == "2000mm" and file.height == "1000mm"
}

test "exactly the gap is enough, whichever side of the sheet is its length" {
  set_time_limit(120s)
  tab = open_straight_pot("100", "100")
  fill(tab, [("Flange", "0"), ("Pots", "2")])
  expect sheets_both_ways(tab, "218", "430") == "1"
  expect settings(tab, "sheets")[1] == "672 g" and length_used(tab) == 218.0
  tab.type("Gap", "2.1")
  expect sheets_both_ways(tab, "218", "430") == "2"
}

test "the kazan takes one long sheet both ways, and has no layout on a narrow one" {
  set_time_limit(120s)
  tab = open_tab("/")
  tab.click("Kazan · cauldron")
  expect sheets_both_ways(tab, "512", "2400") == "1" and figures(tab)[2] == "5 panels"
  expect sheets_both_ways(tab, "450", "1000") == "No layout"
}

test "with no snip, four ewers take one sheet and the start of another" {
  tab = open_tab("/")
  fill(tab, [("Snip", "0"), ("Pots", "4")])
  expect sheets_shown(tab) == 2 and length_used(tab) == 188.0
}

fn says_may_not_be_fewest(tab: BrowserTab) -> Bool {
  tab.texts(css("#sheets p")).has(
    "This may not be the fewest sheets. Repeating a smaller batch, or another size of sheet, sometimes takes less copper."
  )
}

test "more than one sheet is said not to be surely the fewest, on the page and the printout" {
  set_time_limit(120s)
  tab = open_tab("/")
  tab.click("Cezve · coffee pot")
  tab.type("Pots", "12")
  expect sheets_shown(tab) == 1 and not says_may_not_be_fewest(tab)
  tab.type("Pots", "36")
  expect sheets_shown(tab) == 4 and says_may_not_be_fewest(tab)
  tab.set_printing(true)
  expect says_may_not_be_fewest(tab)
  tab.set_printing(false)
  tab.type("Sheet width", "50")
  expect figures(tab)[3] == "No layout" and not says_may_not_be_fewest(tab)
}

test "the card says that it may not have the fewest sheets just when any order takes over one" {
  set_time_limit(120s)
  tab = open_tab("/")
  var seen = List<Text>()
  for seed in 0..24 {
    helpers.load(tab, orders.plan_from(u32(seed)).order)
    sheets = figures(tab)[3]
    expect says_may_not_be_fewest(tab) == (sheets != "1" and sheets != "No layout")
    seen.push(sheets)
  }

  expect ["No layout", "1", "2"].all(sheets => seen.has(sheets))

  // Sheets that are alike are only drawn once.
  helpers.load(
    tab,
    orders.plain_pot([
      (:height, "100"), (:base, "100"), (:mouth, "100"), (:flange, "0"),
      (:sheet_length, "430"), (:sheet_width, "218"), (:pots, "4"),
    ]).order,
  )
  expect drawings(tab).map(shown => shown.sheets) == [2] and says_may_not_be_fewest(tab)
}

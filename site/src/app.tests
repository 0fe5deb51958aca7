import test_tabs { css, open_tab, role }
import ./helpers { figures, fill, open_can, open_plain_pot, rows, settings, step_figures, warnings }

with test_tabs

test "the page opens on a pot that's ready to make" {
  tab = open_tab("/")
  expect tab.texts(css("output")) == ["148.1"]
  expect figures(tab)[0] == "148.1 mm" and figures(tab)[2] == "One piece"
  expect warnings(tab).is_empty()
}

test "the order that README.md works through gives the figures that it shows" {
  tab = open_tab("/")
  fill(tab, [("Capacity", "3"), ("Base", "190"), ("Mouth", "110")])
  expect figures(tab)[0] == "165.8 mm"
  expect warnings(tab).size == 1 and warnings(tab)[0].contains("out of the spout at 2.879 L")
  tab.type("Spout length", "180")
  expect warnings(tab).is_empty() and figures(tab)[1] == "961 g"

  expect rows(tab, "cut-list", "Pieces") == [
    "Body | 1 | 554.0 × 241.1 mm | 601 g",
    "Base | 1 | Ø 202.8 mm | 231 g",
    "Spout | 1 | 127.7 × 204.7 mm | 129 g",
  ]
  expect settings(tab, "body") == ["406.7 mm", "236.2 mm", "228.2 mm", "292.9 mm"]
  expect step_figures(tab, "body")[0] == "once"
  expect settings(tab, "base") == ["95.4 mm", "101.4 mm"]

  tab.type("Pots", "5")
  expect figures(tab)[3] == "3" and settings(tab, "sheets")[1] == "10.75 kg"
  expect tab.is_visible("125 mm of the last sheet's length is used.")
  expect ["Print", "Full-size SVG", "SVG of sheet 1"].all(button => not tab.is_disabled(button))
}

test "any measure can be the one that's found, and the last answer becomes an entry" {
  tab = open_tab("/")
  tab.type("Capacity", "2,5")
  tab.click("Find base")
  expect tab.value("Height") == "185.1"
  fill(tab, [("Capacity", "2"), ("Height", "150")])
  expect figures(tab)[0] == "158.4 mm"
  tab.click("Find mouth")
  expect tab.value("Base") == "158.4"
  tab.type("Base", "160")
  expect figures(tab)[0] == "98.1 mm"
  tab.click("Find capacity")
  tab.type("Mouth", "100")
  expect figures(tab)[0] == "2.026 L"
  expect tab.texts(css(".figures dt"))[0] == "Capacity"
}

// The body is 596 g with its hole cut, the base 88 g and the spout 76 g.
test "the weight follows the spout and the number of panels" {
  tab = open_can()
  expect figures(tab) == ["1.540 L", "761 g", "One piece", "1"]
  tab.click("Has a spout")
  expect figures(tab) == ["1.540 L", "692 g", "One piece", "1"]
  fill(tab, [("Sheet length", "210"), ("Sheet width", "200")])
  expect figures(tab) == ["1.540 L", "711 g", "2 panels", "3"]
}

test "a mistake is named, and the earlier plan is marked as out of date until it's mended" {
  tab = open_tab("/")
  for text in ["", "1", "wide"] {
    tab.type("Base", text)
    expect tab.texts(role(:alert)) == ["Base needs a number from 10 to 2000."]
    expect tab.is_visible("Enter 10 to 2000") and tab.value("Base") == text
    expect tab.texts(css("output")) == ["?"] and tab.count(css(".results[inert]")) == 1
  }

  tab.type("Base", "100")
  expect tab.count(role(:alert)) == 0 and tab.count(css(".results[inert]")) == 0
  expect figures(tab)[0] == "254.6 mm"
}

test "a bad Pots or Gap is treated like any other mistake" {
  tab = open_tab("/")
  for text in ["0", "101", "2.5", ""] {
    tab.type("Pots", text)
    expect tab.texts(role(:alert)) == ["Pots needs a whole number from 1 to 100."]
    expect tab.is_visible("Enter a whole number from 1 to 100")
    expect tab.count(css(".results[inert]")) == 1
  }

  fill(tab, [("Gap", "20.1"), ("Pots", "1")])
  expect tab.texts(role(:alert)) == ["Gap needs a number from 0 to 20."]
  expect tab.is_visible("Enter 0 to 20")
  tab.type("Gap", "1,5")
  expect tab.count(role(:alert)) == 0 and tab.count(css(".results[inert]")) == 0
}

test "Snip comes after Rim, and a bad one is treated like any other mistake" {
  tab = open_tab("/")
  expect tab.texts(css("fieldset:last-of-type label"))
    == ["Seam mm", "Flange mm", "Rim mm", "Snip mm"]
  for text in ["50.1", "-1", ""] {
    tab.type("Snip", text)
    expect tab.texts(role(:alert)) == ["Snip needs a number from 0 to 50."]
    expect tab.is_visible("Enter 0 to 50") and tab.count(css(".results[inert]")) == 1
  }

  tab.type("Snip", "50")
  expect tab.count(role(:alert)) == 0 and tab.count(css(".results[inert]")) == 0
}

test "a field that's in error stops mattering once it isn't needed" {
  tab = open_tab("/")
  tab.type("Base", "")
  tab.click("Find base")
  expect tab.count(role(:alert)) == 0
  tab.type("Cut angle", "90")
  expect tab.count(role(:alert)) == 1
  tab.click("Has a spout")
  expect tab.count(role(:alert)) == 0
}

test "an order that no pot can fill says what to change" {
  tab = open_tab("/")
  tab.type("Capacity", "100")
  expect tab.has_text(role(:alert), "the height would have to be over 2000 mm")
  tab.click("Find mouth")
  tab.type("Capacity", "0.5")
  expect tab.has_text(role(:alert), "the mouth would have to be under 10 mm")
}

test "a rim that would close up the mouth is refused, and a tenth less isn't" {
  tab = open_plain_pot("10", "200", "10")
  tab.type("Rim", "5")
  expect figures(tab)[0] == "0.110 L" and figures(tab)[2] == "2 panels"
  expect tab.count(role(:alert)) == 0
  tab.type("Rim", "5.1")
  expect tab.texts(role(:alert))
    == ["The rim's allowance would close up so small a mouth. Make the rim narrower."]
}

test "the slider and the field set the same cut angle" {
  tab = open_tab("/")
  tab.type("Cut angle slider", "20")
  expect tab.value("Cut angle") == "20"
  tab.type("Cut angle", "41")
  expect tab.value("Cut angle slider") == "41"
}

test "the page fits a phone, and opens on the pot's picture" {
  set_time_limit(120s)
  tab = open_tab("/")
  tab.resize(360, 740)
  expect not tab.overflows_horizontally(css("html"))
  expect tab.bounding_box(css(".portrait")).y < 400.0
}

test "clicking and typing at random breaks nothing" {
  set_time_limit(120s)
  tab = open_tab("/")
  tab.set_frame_rate(4)
  tab.run_random_steps(60)
}

// With so short a compass, the ewer has all four of its cards marked by offsets.
test "every card with a table of offsets says how to join its marks" {
  tab = open_tab("/")
  tab.type("Compass reach", "10")
  cards = ["body", "base", "spout", "hole"]
  expect tab.count(css("table[aria-label$='offsets']")) == cards.size
  silent = cards.filter(card => {
    steps = tab.texts(css("#{card} .steps li"))
    not steps.any(step => step.contains("a fair curve") or step.contains("along a bent lath"))
  })

  expect silent == []
}

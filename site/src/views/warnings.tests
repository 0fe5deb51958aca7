import test_tabs { BrowserTab, css, open_tab }
import ../helpers {
  figures, fill, load, open_bowl, open_can, open_plain_pot, open_straight_pot, warnings,
}
import ../rules/helpers as orders
import ../rules/piece { Allowance, Allowances }
import ../rules/plan { Order }
import ../rules/pot { Pot }
import ../rules/sheet { Sheet, Side }
import ../rules/spout { Spout }

with test_tabs

test "a spout that would spill, or can't be fitted, is pointed out" {
  tab = open_can()
  expect warnings(tab)[0]
    .starts_with("It will run out of the spout at 1.129 L, which is 53.3 mm below the mouth.")
  tab.type("Spout length", "160")
  expect warnings(tab).is_empty()
  tab.type("Above base", "10")
  expect warnings(tab)[0]
    .starts_with("The spout can't be fitted. Its hole would run into the base.")
  expect tab.is_visible("Copper, without the spout") and figures(tab)[1] == "692 g"
}

test "each way that a spout can fail to fit gets its own advice" {
  tab = open_can()
  for (label, wrong, advice) in [
    ("Bore at tip", "28", "Its tip is wider than its root."),
    (
      "Spout length",
      "14",
      "The cut would run off its tip. Make it longer, or lessen the cut angle.",
    ),
    ("Bore at root", "120", "It tapers too sharply. Make it longer, or widen its tip."),
    (
      "Bore at root",
      "100",
      "Part of it would miss the pot. Narrow its root, or lessen the cut angle.",
    ),
    (
      "Above base",
      "181",
      "Its hole would run into the mouth. Set it lower, or lessen the cut angle.",
    ),
    (
      "Above base",
      "19",
      "Its hole would run into the base. Set it higher, or lessen the cut angle.",
    ),
  ] {
    right = tab.value(label)
    tab.type(label, wrong)
    expect warnings(tab) == ["The spout can't be fitted. {advice}"]
    tab.type(label, right)
  }
}

// These figures are worked out in rules/warnings.tests.
test "a tapered pot's spill is measured straight down from its mouth" {
  tab = open_can()
  fill(tab, [("Base", "399.2"), ("Mouth", "99.2"), ("Cut angle", "0")])
  expect warnings(tab)[0]
    .starts_with("It will run out of the spout at 9.829 L, which is 63.2 mm below the mouth.")
}

// A hundredth of the bowl reaches 1.08° each way, between radii of 100 and 258. So it's
// 2(258 sin + 5 cos) = 19.72 wide, and 258 - 100 cos + 5 sin = 158.11 high.
test "a sheet that's too small is pointed out" {
  tab = open_bowl()
  fill(tab, [("Sheet length", "100"), ("Sheet width", "100")])
  expect figures(tab)[2] == "Won't fit"
  expect warnings(tab)[0]
    == "The body won't fit this sheet, even in 100 panels of 19.7 × 158.1 mm with their allowances. It needs a larger sheet."
  expect warnings(tab)[1] == "The base won't fit this sheet, so it needs a larger one."
}

test "a spout that's too long for the sheet is pointed out" {
  tab = open_can()
  fill(tab, [("Sheet length", "400"), ("Sheet width", "210"), ("Spout length", "500")])
  expect warnings(tab) == ["The spout won't fit this sheet, so it needs a larger one."]
}

// Each of six panels reaches 26.18 round the wall from its middle. The hole for a bore of 45
// reaches 50 asin(23 / 50) = 23.90, which leaves 2.28.
test "a hole that the next panel's seam allowance would cover is pointed out" {
  tab = open_can()
  fill(tab, [("Bore at root", "45"), ("Bore at tip", "45"), ("Spout length", "180")])
  fill(tab, [("Sheet length", "208"), ("Sheet width", "63"), ("Seam", "2.2")])
  others = warnings(tab)
  tab.type("Seam", "2.4")
  expect figures(tab)[2] == "6 panels"
  expect warnings(tab)
    == others + [
      "A seam's lap will cover part of the spout's hole. Trim it back to the hole's edge once it's joined, or make the seam or the spout narrower.",
    ]
}

// The hole reaches 14√2 = 19.8 below the spout's axis, and the flange is 6 high.
test "a hole that the base's flange would cover is pointed out" {
  tab = open_can()
  fill(tab, [("Spout length", "300"), ("Above base", "25.9")])
  expect warnings(tab).is_empty()
  tab.type("Above base", "25.7")
  expect warnings(tab) == [
    "The base's flange will cover part of the spout's hole. Trim it back to the hole's edge once it's joined, or set the spout higher.",
  ]
}

test "a body that's divided for its overlapping seams says so" {
  tab = open_bowl()
  fill(tab, [("Base", "358"), ("Mouth", "118"), ("Height", "50"), ("Seam", "13")])
  expect figures(tab)[2] == "One piece" and warnings(tab).is_empty()
  tab.type("Seam", "15")
  expect figures(tab)[2] == "2 panels"
  expect warnings(tab).size == 1 and warnings(tab)[0].contains("seam allowances would overlap")
}

test "a body is divided once its seams would meet at the snips' marks on the mouth" {
  tab = open_plain_pot("100", "200", "20")
  fill(tab, [("Sheet length", "2000"), ("Sheet width", "1000"), ("Rim", "0"), ("Snip", "10")])
  tab.type("Seam", "36")
  expect figures(tab)[1..3] == ["658 g", "One piece"] and warnings(tab).is_empty()
  tab.type("Seam", "37")
  expect figures(tab)[1..3] == ["731 g", "2 panels"]
  expect warnings(tab) == [
    "This body is so nearly a whole ring that, in one piece, its seam allowances would overlap.",
  ]
  expect tones(tab) == ["alert"]
}

fn tones(tab: BrowserTab) -> List<Text> {
  List.filled_by(warnings(tab).size, i => {
    tab.attribute(css(".warnings p:nth-child({i + 1})"), "class") else panic("it has no class")
  })
}

test "five warnings at once come in order, each with its own tone" {
  tab = open_tab("/")
  tab.click("Find capacity")
  fill(tab, [("Height", "50"), ("Base", "160"), ("Mouth", "160"), ("Above base", "25")])
  fill(tab, [("Cut angle", "0"), ("Snip", "20"), ("Sheet width", "170")])
  expect warnings(tab) == [
    "So large a snip would cut into the finished body, so the pattern has one of 13.0 mm. A wider seam or rim leaves more room.",
    "The base won't fit this sheet, so it needs a larger one.",
    "The base's flange will cover part of the spout's hole. Trim it back to the hole's edge once it's joined, or set the spout higher.",
    little_wall("5.6", "8.0"),
    "It will run out of the spout at 0.354 L, which is 32.4 mm below the mouth. {raise}",
  ]
  expect tones(tab)
    == ["alert warning", "alert danger", "alert warning", "alert warning", "alert warning"]
}

test "a spout that can't be fitted comes before a body that won't fit, and both are dangers" {
  tab = open_straight_pot("1200", "200")
  tab.click("Has a spout")
  tab.type("Above base", "1")
  expect warnings(tab) == [
    "The spout can't be fitted. Its hole would run into the base. Set it higher, or lessen the cut angle.",
    wont_fit("16.3 × 1208.0", "a larger sheet"),
  ]
  expect tones(tab) == ["alert danger", "alert danger"]
}

fn little_wall(left: Str, needed: Str) -> Text {
  "Only {left} mm of wall is left between the spout's hole and the mouth, and the allowances need {needed} mm. Set the spout lower."
}

test "a hole that's too near the mouth is pointed out, and can still be cut" {
  tab = open_tab("/")
  tab.type("Above base", "118")
  expect warnings(tab).is_empty()
  tab.type("Above base", "119")
  expect warnings(tab) == [little_wall("7.1", "8.0")]
  expect figures(tab)[1] == "734 g"
  tab.click("Full-size SVG")
  expect tab.downloads().size == 1
}

test "the wall that's needed is the wider of the flange and the rim" {
  tab = open_tab("/")
  tab.type("Above base", "125")
  expect warnings(tab) == [little_wall("0.9", "8.0")]
  fill(tab, [("Rim", "0"), ("Above base", "120")])
  expect warnings(tab).is_empty()
  tab.type("Above base", "122")
  expect warnings(tab) == [little_wall("4.0", "6.0")]
  fill(tab, [("Flange", "0"), ("Above base", "125")])
  expect warnings(tab).is_empty()
}

test "a hole that runs into the mouth is only refused" {
  tab = open_tab("/")
  for (flange, rim) in [("6", "8"), ("0", "0"), ("50", "50")] {
    fill(tab, [("Above base", "126"), ("Flange", flange), ("Rim", rim)])
    expect warnings(tab) == [
      "The spout can't be fitted. Its hole would run into the mouth. Set it lower, or lessen the cut angle.",
    ]
  }
}

// At 86 there's 9.4 mm of wall, which is only 6.6 mm upright.
test "the wall that's left is measured along its slope" {
  tab = open_tab("/")
  tab.click("Find capacity")
  fill(tab, [("Height", "100"), ("Base", "300"), ("Mouth", "100"), ("Cut angle", "0")])
  fill(tab, [("Bore at root", "20"), ("Bore at tip", "20"), ("Spout length", "150")])
  tab.type("Above base", "86")
  expect warnings(tab).is_empty()
  tab.type("Above base", "87")
  expect warnings(tab) == [little_wall("7.9", "8.0")]
}

// The can is 200 high, and this hole reaches 14 above the spout's axis. Floats put each of these
// lengths a hair under its true value.
test "exactly enough wall gets no warning, and an exact tenth isn't rounded down" {
  tab = open_can()
  fill(tab, [("Cut angle", "0"), ("Rim", "8.2"), ("Above base", "177.8")])
  spill = warnings(tab)
  expect spill.size == 1 and spill[0].starts_with("It will run out of the spout")
  for (level, left) in [("177.801", "8.1"), ("177.9", "8.1"), ("178.3", "7.7")] {
    tab.type("Above base", level)
    expect warnings(tab).size == 2 and warnings(tab)[0] == little_wall(left, "8.2")
  }
}

test "a printout warns of a hole that's too near the mouth" {
  set_time_limit(120s)
  tab = open_tab("/")
  tab.type("Above base", "125")
  tab.set_printing(true)
  expect not tab.is_visible(css(".order")) and warnings(tab) == [little_wall("0.9", "8.0")]
}

// The shortest string from the hole's edge to the mouth, on the finished pot.
fn string_to_mouth(drawn: Plan) -> F64? {
  (try drawn.spout).lines
    .map(line => line.root)
    .map(root => (drawn.wall.mouth_radius - root.x.hypot(root.y)).hypot(drawn.wall.height - root.z))
    .min()
}

test "any spout is said to be too high just when its flange or the rim is wider than the wall" {
  set_time_limit(5m)
  tab = open_tab("/")
  var tried = 0
  for seed in 0..150 {
    drawn = orders.plan_from(u32(seed))
    left = string_to_mouth(drawn) else continue
    wider = Allowance.of(left + 0.001) else continue
    for (flange, rim) in [(left, left), (wider, left / 2.0), (left / 2.0, wider)] {
      order = Order {
        ..drawn.order,
        allowances: Allowances { ..drawn.order.allowances, flange, rim },
      }

      _ = plan.make(order) catch :rim_too_wide { continue }
      load(tab, order)
      warning = little_wall(((left * 10.0).floor() / 10.0).to_fixed(1), wider.to_fixed(1))
      expect warnings(tab).filter(text => text.starts_with("Only"))
        == if flange == rim { [] } else { [warning] }
      tried += 1
    }
  }

  expect tried >= 40
}

fn wont_fit(size: Str, remedy: Str) -> Text {
  "The body won't fit this sheet, even in 100 panels of {size} mm with their allowances. It needs {remedy}."
}

test "a body that only its seam keeps off the sheet is said to need a narrower one" {
  tab = open_straight_pot("100", "70")
  fill(tab, [("Sheet length", "200"), ("Sheet width", "90"), ("Seam", "50")])
  expect warnings(tab) == [wont_fit("102.2 × 108.0", "a larger sheet or a narrower seam")]
  tab.type("Seam", "5")
  expect figures(tab)[2] == "3 panels" and warnings(tab).is_empty()
}

test "a wall that's too long for the sheet needs a larger one, whatever its seam" {
  expect warnings(open_straight_pot("1200", "200")) == [wont_fit("16.3 × 1208.0", "a larger sheet")]
}

// With no seam, a hundredth of this body is 62.86 wide.
test "a narrower seam isn't suggested if the body would still take over 100 panels" {
  tab = open_straight_pot("100", "2000")
  fill(tab, [("Sheet length", "120"), ("Sheet width", "60")])
  expect warnings(tab) == [
    wont_fit("72.9 × 108.0", "a larger sheet"),
    "The base won't fit this sheet, so it needs a larger one.",
  ]
  tab.type("Sheet width", "62.9")
  expect warnings(tab)[0] == wont_fit("72.9 × 108.0", "a larger sheet or a narrower seam")
}

// Each sheet is narrower than two seams, and a little longer or shorter than the wall.
test "a narrower seam is suggested just when the smith would find that one does" {
  set_time_limit(120s)
  tab = open_tab("/")
  var outcomes = List<Bool>()
  for seed in 0..24 {
    drawn = orders.plan_from(u32(seed))
    allowances = Allowances { ..drawn.order.allowances, seam: 45.0 }
    share = [0.9, 1.0, 1.02][seed % 3]
    length = Side.of((drawn.pot.slant() + allowances.rim) * share) else continue
    order = Order { ..drawn.order, spout: none, allowances, sheet: Sheet { length, width: 60.0 } }
    load(tab, order)
    if figures(tab)[2] != "Won't fit" { continue }
    advice = warnings(tab)[0]

    tab.type("Seam", "0")
    does_fit = figures(tab)[2] != "Won't fit"
    expect advice.contains("narrower seam") == does_fit
    expect not warnings(tab).any(text => text.contains("narrower seam"))
    outcomes.push(does_fit)
  }

  expect outcomes.count(it => it) >= 5 and outcomes.count(it => not it) >= 5
}

const lengthen = "To fill it to the brim, make the spout longer, higher or steeper."
const raise = "The spout doesn't point upward, so a longer one won't fill it. Set it higher, or raise the cut angle until it does point upward."

// Where the pot is said to run out, and the advice that follows.
fn spill_warning(tab: BrowserTab) -> (Text, Text)? {
  warning = try warnings(tab)
    .filter_map(text => text.strip_prefix("It will run out of the spout at "))
    .first()
  (warning.cut(',').0, try warning.cut_text(" below the mouth. ").1)
}

test "a longer spout is suggested only if it points upward" {
  set_time_limit(120s)
  tab = open_tab("/")
  tab.click("Kazan · cauldron")
  tab.click("Has a spout")
  tab.type("Cut angle", "10")
  expect spill_warning(tab) == ("6.856 L", raise)

  tab.click("Sulama kabı · watering can")
  tab.type("Cut angle", "0")
  expect spill_warning(tab) == ("1.438 L", raise)
  tab.type("Cut angle", "1")
  expect spill_warning(tab) == ("1.576 L", lengthen)

  tab.click("İbrik · ewer")
  tab.click("Find capacity")
  fill(tab, [("Height", "100"), ("Base", "100"), ("Mouth", "300"), ("Cut angle", "45")])
  expect spill_warning(tab)?.1 == raise
  tab.type("Cut angle", "46")
  expect spill_warning(tab)?.1 == lengthen
}

// How far the middle of the tip is above the place where the spout's axis meets the wall.
fn climb(drawn: Plan) -> F64? {
  lines = (try drawn.spout).lines
  (lines[0].tip.z + lines[lines.size / 2].tip.z) / 2.0 - (try drawn.order.spout).level
}

test "any spout that spills is told to be longer just when its tip is above its root" {
  set_time_limit(5m)
  tab = open_tab("/")
  var given = List<Text>()
  for seed in 0..80 {
    drawn = orders.plan_from(u32(seed))
    if warnings.spill_of(drawn) is none { continue }
    advice = if (climb(drawn) else panic("it has a spout")) > 1e-9 { lengthen } else { raise }
    load(tab, drawn.order)
    expect spill_warning(tab)?.1 == advice
    given.push(advice)
  }

  expect [lengthen, raise].all(advice => given.count(it => it == advice) >= 5)
}

// Each wall leans out by 45°, though floats make some a hair more and some a hair less.
test "a spout that's exactly level is never told to be longer" {
  set_time_limit(120s)
  tab = open_tab("/")
  ewer = orders.ordered(:ewer, []).order
  for step in 0..12 {
    (height, base) = (100.0 + 0.7 * F64(step), 100.0 + 13.1 * F64(step))
    load(tab, Order {
      ..ewer,
      question: :capacity(Pot { height, base, mouth: (base + 2.0 * height).round_to(1) }),
      spout: ewer.spout.map(wanted => Spout { ..wanted, cut_angle: 45.0 }),
    })

    expect spill_warning(tab)?.1 == raise
  }
}

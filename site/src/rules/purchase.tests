import random
import ./batch { Batch, Gap, Pots }
import ./form { Field }
import ./geometry { Bounds, Point }
import ./helpers { ordered, piece_in, plain_pot, plan_from }
import ./outline
import ./plan { Order }
import ./promises { blanks_hold_their_outlines }
import ./sheet { Sheet }

// A batch of any pot, on a sheet that's from barely large enough to several times as large.
fn batch_from(seed: u32, most_pots: Pots) -> Plan {
  var rng = random.new(Int(seed) + 1)
  drawn = plan_from(seed)
  (longer, wider) = (1.0 + F64(rng.below(3)), 1.0 + F64(rng.below(8)))
  plan.make(Order {
    ..drawn.order,
    spout: if drawn.misfit is none { drawn.order.spout } else { none },
    sheet: Sheet {
      length: min(6000.0, drawn.order.sheet.length * longer),
      width: min(6000.0, drawn.order.sheet.width * wider),
    },
    batch: Batch { pots: 1 + rng.below(most_pots), gap: [0.0, 0.3, 2.0, 20.0][rng.below(4)] },
  })
}

// The sheets that a batch takes with each kind of piece on sheets of its own, in a grid. This steps
// along the sheet, and shares nothing with rows.stet, so that it can judge it.
fn sheets_in_rows(drawn: Plan) -> Int {
  Order { sheet: stock, batch: wanted, .. } = drawn.order
  drawn.parts().sum(part => {
    box = Bounds.of(part.piece.blank)
    var most = 1
    for (along, up) in [(box.width(), box.height()), (box.height(), box.width())] {
      most =
        max(most, in_a_row(along, stock.length, wanted.gap) * in_a_row(up, stock.width, wanted.gap))
    }

    (part.count * wanted.pots).ceil_div(most)
  })
}

fn in_a_row(size: F64, room: F64, gap: Gap) -> Int {
  var count = 0
  while F64(count + 1) * size + F64(count) * gap <= room { count += 1 }
  count
}

// This judges by outline.stet, and not by the check that `make` itself uses.
fn expect_sound(bought: Purchase) {
  Order { sheet: stock, batch: wanted, .. } = bought.plan.order
  parts = bought.plan.parts()
  var counts = Map<Kind, Int>(), holes = 0
  for cutting in bought.cuttings {
    blanks = cutting.spots.map(spot => spot.blank(parts))
    boxes = blanks.map(Bounds.of)
    for i, spot in cutting.spots {
      counts.get_or_insert(spot.kind, 0) += cutting.sheets
      if spot.has_hole and spot.kind == :body { holes += cutting.sheets }
      expect boxes[i].left >= -0.001 and boxes[i].right <= stock.length + 0.001
      expect boxes[i].bottom >= -0.001 and boxes[i].top <= stock.width + 0.001
      for j in 0..i {
        if are_near(boxes[i], boxes[j]) { expect_apart(blanks[i], blanks[j], wanted.gap) }
      }
    }
  }

  has_hole = bought.plan.spout is not none and not bought.plan.hole_crosses_seams()
  expect counts == Map.of(parts, part => (part.kind, part.count * wanted.pots))
  expect holes == if has_hole { wanted.pots } else { 0 }
  expect bought.sheets() <= sheets_in_rows(bought.plan) and bought.grams_of_offcuts() > 0.0

  // Plain rows are only a safety net, which would hide a fault in the search.
  expect bought.cuttings == with_holes(bought.plan, nesting.lay_out(parts, stock, wanted))
  for cutting in bought.cuttings {
    expect bought.cuttings.count(other => other.spots == cutting.spots) == 1
    expect bought.last_length() <= cutting.used_length(parts)
    expect cutting.spots.any(spot => Bounds.of(spot.blank(parts)).left < 0.001)
  }
}

fn are_near(a: Bounds, b: Bounds) -> Bool {
  [a.left - b.right, b.left - a.right, a.bottom - b.top, b.bottom - a.top].all(
    apart => apart < 21.0
  )
}

fn expect_apart(a: [Point], b: [Point], gap: Gap) {
  expect outline.distance_between(a, b) >= gap - 0.001

  // Pieces that only touch come apart if one is nudged.
  nudges = List.filled_by(16, i => geometry.direction(0.1 + 0.4 * F64(i)).times(0.001))
  expect nudges.any(nudge => not outline.overlap(a, geometry.moved(b, nudge)))
}

test "every piece of any batch is on one sheet, and the gap from every other" (seed: u32) {
  set_time_limit(5m)
  expect_sound(make(batch_from(seed, 5)) catch NoLayout.uncuttable { return })
}

test "the check refuses a layout with anything wrong in it" {
  two = ordered(:ewer, [(:pots, "2")])
  good = with_holes(two, rows.lay_out(two.parts(), two.order.sheet, two.order.batch))
  expect checked(two, good) is not none
  for fault in 0..7 {
    var bad = copy good
    match fault {
      0 => bad[1].spots[1].shift.y -= 0.01
      1 => bad[1].spots[0].shift.x -= 0.01
      2 => bad[1].spots[1] = bad[1].spots[0]
      3 => bad[1].spots.truncate(1)
      4 => bad[1].sheets = 2
      5 => bad[0].spots[0].has_hole = false
      else => {
        bad[0].spots[0].has_hole = false
        bad[1].spots[0].has_hole = true
      }
    }

    expect checked(two, bad) is none
  }
}

test "one panel of each pot has the hole, where panels only fit aslant" {
  bought = make(ordered(:ewer, [(:sheet_length, "250"), (:sheet_width, "200"), (:pots, "3")]))
  expect bought.plan.panel_count() == 2 and bought.sheets() <= 12
  expect pieces_of(:body, bought.cuttings) == 6 and holes_in(bought.cuttings) == 3
  expect_sound(bought)
}

test "500 pieces are laid out, and no more" {
  set_time_limit(120s)
  expect_sound(make(ordered(:cauldron, [(:pots, "83")])))
  expect make(ordered(:cauldron, [(:pots, "84")])) fails NoLayout.too_many(504)
  quartered = ordered(:cauldron, [(:pots, "100"), (:sheet_length, "540"), (:sheet_width, "520")])
  expect quartered.panel_count() == 4 and make(quartered).sheets() == 500
}

test "a piece that can't be cut leaves no layout, however many pieces there are" {
  for uncut in [
    ordered(:cauldron, [(:sheet_width, "450")]),
    ordered(:cauldron, [(:sheet_width, "450"), (:pots, "84")]),
    ordered(:cauldron, [(:sheet_length, "480"), (:sheet_width, "480"), (:capacity, "200")]),
    ordered(:ewer, [(:spout_level, "126")]),
    ordered(:ewer, [(:sheet_length, "500"), (:spout_length, "900")]),
  ] {
    expect make(uncut) fails NoLayout.uncuttable
  }
}

fn sheets_for(drawn: Plan) -> Int {
  bought = make(drawn)
  expect_sound(bought)
  bought.sheets()
}

test "small pieces go in the room that's left" {
  set_time_limit(120s)
  expect sheets_for(ordered(:ewer, [])) == 1 and make(ordered(:ewer, [])).last_length() <= 390.0
  expect sheets_for(ordered(:ewer, [(:pots, "6")])) == 2
  expect sheets_for(ordered(:ewer, [(:pots, "12")])) <= 4
  expect sheets_for(ordered(:ewer, [(:pots, "100")])) <= 34

  kazan = make(ordered(:cauldron, []))
  expect kazan.sheets() <= 5
  expect kazan.cuttings.all(cutting => cutting.spots.any(Spot.is_panel))
  expect sheets_for(ordered(:cauldron, [(:pots, "6")])) <= 30
}

test "arcs go one inside the next" {
  expect sheets_for(ordered(:ewer, [(:pots, "4"), (:sheet_length, "1130")], has_spout: false)) == 1
}

test "tapered panels go head to tail" {
  kazan = ordered(:cauldron, [(:sheet_length, "2400"), (:sheet_width, "512")])
  expect kazan.panel_count() == 5 and sheets_for(kazan) == 1
}

test "a sheet with hundreds of pieces keeps the gap too" {
  set_time_limit(5m)
  crowded = ordered(:ewer, [(:pots, "100"), (:sheet_length, "6000"), (:sheet_width, "6000")])
  expect sheets_for(crowded) == 1
}

fn with_sides_swapped(drawn: Plan) -> Plan {
  Sheet { length, width } = drawn.order.sheet
  plan.make(Order { ..drawn.order, sheet: Sheet { length: width, width: length } })
}

fn sheets_both_ways(drawn: Plan) -> Int {
  sheets = sheets_for(drawn)
  expect sheets_for(with_sides_swapped(drawn)) == sheets
  sheets
}

test "any batch takes as many sheets both ways, or has no layout either way" (seed: u32) {
  set_time_limit(5m)
  drawn = batch_from(seed, 20)
  _ = sheets_both_ways(drawn) catch NoLayout.uncuttable {
    expect make(with_sides_swapped(drawn)) fails NoLayout.uncuttable
    return
  }
}

fn buckets(pots: Str, has_spout: Bool = false) -> Plan {
  sizes: List<(Field, Text)> = [(:height, "220"), (:base, "185"), (:mouth, "220"), (:pots, pots)]
  ordered(:ewer, sizes, has_spout: has_spout, unknown: :capacity)
}

test "ten kazans take a large sheet each, both ways" {
  set_time_limit(120s)
  kazans = ordered(:cauldron, [(:sheet_length, "2000"), (:sheet_width, "1000"), (:pots, "10")])
  expect sheets_both_ways(kazans) <= 10
}

test "eight buckets take four sheets, or five with spouts, both ways" {
  set_time_limit(120s)
  expect sheets_both_ways(buckets("8")) <= 4
  spouted = buckets("8", has_spout: true)
  expect sheets_both_ways(spouted) <= 5 and holes_in(make(spouted).cuttings) == 8
}

test "fifty flared pots take 17 sheets, whether the longer side or the shorter is the length" {
  set_time_limit(120s)
  sizes: List<(Field, Text)> = [
    (:height, "170"), (:base, "170"), (:mouth, "270"),
    (:pots, "50"), (:sheet_length, "600"), (:sheet_width, "1200"),
  ]
  expect sheets_both_ways(plain_pot(sizes)) <= 17
}

test "a hundred ewers take 31 sheets, both ways" {
  set_time_limit(120s)
  expect sheets_both_ways(ordered(:ewer, [(:pots, "100")])) <= 31
}

test "a batch that saves no sheet by being laid across keeps its remnant" {
  set_time_limit(120s)
  (one, six) = (ordered(:ewer, []), make(ordered(:ewer, [(:pots, "6")])))
  expect sheets_both_ways(one) == 1
  expect make(one).last_length() <= 332.0 and make(with_sides_swapped(one)).last_length() <= 209.0
  expect six.sheets() == 2 and six.last_length() <= 841.0
}

test "a bucket that's left over from sheets laid across takes no more length than it does alone" {
  set_time_limit(120s)
  seven = make(buckets("7"))
  expect_sound(seven)
  expect seven.sheets() == 4 and seven.last_length() <= make(buckets("1")).last_length()
}

fn pots_on(sizes: [(Field, Text)], length: Str, width: Str) -> Purchase {
  entries = sizes + [(:sheet_length, length), (:sheet_width, width)]
  bought = make(plain_pot(entries))
  expect_sound(bought)
  bought
}

// As they're first laid across, the last sheet's three pieces reach all the way along it.
test "pieces that only share a sheet that's filled across are still gathered at the left" {
  set_time_limit(120s)
  bought = pots_on([(:height, "515"), (:base, "235"), (:mouth, "85"), (:pots, "32")], "400", "1200")
  expect bought.sheets() == 32 and bought.last_length() <= 368.0
}

// The sheet that reaches least far across needs over 1400 of the length.
test "of sheets that are laid across, the last is the one that's used least far along" {
  set_time_limit(120s)
  bought = pots_on([(:height, "63"), (:base, "354"), (:mouth, "376"), (:pots, "25")], "1500", "600")
  expect bought.sheets() == 10 and bought.last_length() <= 1144.0
}

// The body overhangs by just what's allowed for a rounding error, so a real one decides if it fits.
test "a body that only just fits the sheet does so both ways" {
  sizes: List<(Field, Text)> = [
    (:height, "100.000001"), (:base, "80"), (:mouth, "80"),
    (:rim, "0"), (:sheet_length, "400"), (:sheet_width, "100"),
  ]
  expect sheets_both_ways(plain_pot(sizes)) == 2
}

// Small pots with wide allowances, whose snips run nearly to the base edge or to each other.
test "panels with as large a snip as there's room for are laid out soundly" (seed: u32) {
  set_time_limit(5m)
  var rng = random.new(seed)
  var entries: List<(Field, Text)> = [(:snip, "50"), (:pots, "3"), (:gap, ["0", "2"][rng.below(2)])]
  for field in [Field.height, Field.base, Field.mouth] {
    entries.push((field, "{10.0 * 20.0.pow(rng.float())}"))
  }

  for field in [Field.seam, Field.rim] { entries.push((field, "{max(0, rng.below(61) - 10)}")) }
  drawn = plain_pot(entries) catch :refused(:rim_too_wide) { return }
  expect blanks_hold_their_outlines(drawn.order)
  expect not outline.crosses_itself(piece_in(drawn, :body).blank)
  expect_sound(make(drawn))
}

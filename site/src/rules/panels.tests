import random
import ./geometry { Point }
import ./helpers { piece_in, plan_from, straight }
import ./outline { crosses_itself }
import ./sheet { Side }
import ./wall { Wall }

const no_allowances = Allowances { seam: 0.0, flange: 0.0, rim: 0.0, snip: 0.0 }
const allowances = Allowances { seam: 5.0, flange: 6.0, rim: 8.0, snip: 0.0 }

fn count_for(body: Band, with_these: Allowances, length: F64, width: F64) -> Int? {
  Int((try divide(body, with_these, Sheet { length, width })).count)
}

test "a body that's exactly the sheet's size is one panel, whichever way the sheet lies" {
  expect count_for(straight(990.0, 492.0), allowances, 1000.0, 500.0) == 1
  expect count_for(straight(990.0, 492.0), allowances, 500.0, 1000.0) == 1
  expect count_for(straight(990.1, 492.0), allowances, 1000.0, 500.0) == 2
}

test "each panel needs room for its own allowances" {
  expect count_for(straight(2000.0, 400.0), no_allowances, 1000.0, 500.0) == 2
  expect count_for(straight(2000.0, 400.0), allowances, 1000.0, 500.0) == 3
}

// Along the diagonal of a square of 1000, a strip's length and width can add up to 1414.2.
test "a strip that fits only corner to corner isn't divided" {
  expect count_for(straight(1314.0, 100.0), no_allowances, 1000.0, 1000.0) == 1
  expect count_for(straight(1315.0, 100.0), no_allowances, 1000.0, 1000.0) == 2
}

test "a wall that's taller than the sheet's diagonal has no division" {
  expect count_for(straight(1000.0, 501.0), no_allowances, 400.0, 300.0) is none
}

test "a ring whose seam allowances would overlap is cut in two" {
  dish = Wall.around(100.0, 400.0, 20.0, 1.0).unrolled()
  expect count_for(dish, no_allowances, 1000.0, 1000.0) == 1
  expect count_for(dish, allowances, 1000.0, 1000.0) == 2
}

// This wall's slant is 130 and its radius changes by 120, so its inner edge has a radius of 65 and
// the ring has a gap of 360° / 13. The allowances meet when each is 65 tan(180° / 13) = 16.02 wide.
// If that inner edge is the mouth, a rim of 8 brings it in to 57, and they meet at 14.05.
test "the allowances meet at the ring's inner edge, be that the base or the rim" {
  widening = Wall { base_radius: 60.0, mouth_radius: 180.0, height: 50.0 }.unrolled()
  expect count_for(widening, Allowances { ..allowances, seam: 16.0 }, 1000.0, 1000.0) == 1
  expect count_for(widening, Allowances { ..allowances, seam: 16.1 }, 1000.0, 1000.0) == 2

  narrowing = Wall { base_radius: 180.0, mouth_radius: 60.0, height: 50.0 }.unrolled()
  expect count_for(narrowing, Allowances { ..allowances, seam: 14.0 }, 1000.0, 1000.0) == 1
  expect count_for(narrowing, Allowances { ..allowances, seam: 14.1 }, 1000.0, 1000.0) == 2
}

// A snip of 10 moves the narrowing ring's inner corner out to 67, so they meet at 16.51. The other
// ring's inner corner is at its base, which isn't snipped.
test "allowances don't meet with corners that are snipped off" {
  snipped = Allowances { ..allowances, snip: 10.0 }
  narrowing = Wall { base_radius: 180.0, mouth_radius: 60.0, height: 50.0 }.unrolled()
  expect count_for(narrowing, Allowances { ..snipped, seam: 16.5 }, 1000.0, 1000.0) == 1
  expect count_for(narrowing, Allowances { ..snipped, seam: 16.6 }, 1000.0, 1000.0) == 2

  widening = Wall { base_radius: 60.0, mouth_radius: 180.0, height: 50.0 }.unrolled()
  expect count_for(widening, Allowances { ..snipped, seam: 16.1 }, 1000.0, 1000.0) == 2
}

test "on a large sheet, a shallow pot is divided just when its blank would cross itself" (
  seed: u32,
) {
  set_time_limit(120s)
  var rng = random.new(seed)
  (small, large) = (40.0 + 60.0 * rng.float(), 150.0 + 150.0 * rng.float())
  height = 10.0 + 110.0 * rng.float()
  (seam, rim, drawn) = (50.0 * rng.float(), 15.0 * rng.float(), 50.0 * rng.float())
  for (base, mouth, snip) in [
    (small, large, 0.0),
    (large, small, 0.0),
    (small, large, drawn),
    (large, small, drawn),
  ] {
    with_these = Allowances { seam, flange: 0.0, rim, snip }
    body = Wall.around(base, mouth, height, 1.0).unrolled()
    overlaps = crosses_itself(piece.panel(body, with_these).blank)
    expect count_for(body, with_these, 6000.0, 6000.0) == if overlaps { 2 } else { 1 }
  }
}

// Whether the blank lies on the sheet at any multiple of half a degree.
fn fits_by_trial(blank: [Point], sheet: Sheet) -> Bool {
  for step in 0..360 {
    angle = (F64(step) / 2.0).to_radians()
    (cos, sin) = (angle.cos(), angle.sin())
    if extent(blank, cos, sin) <= sheet.length and extent(blank, -sin, cos) <= sheet.width {
      return true
    }
  }

  false
}

// How long the blank is in the direction (x, y).
fn extent(blank: [Point], x: F64, y: F64) -> F64 {
  var least = F64.infinity(), most = -F64.infinity()
  for point in blank {
    along = point.x * x + point.y * y
    (least, most) = (min(least, along), max(most, along))
  }

  most - least
}

test "the panel that's placed is the real one, and trying every angle finds no fewer panels" (
  base: u8,
  mouth: u8,
  height: u8,
  length: u8,
  width: u8,
) {
  set_time_limit(120s)
  body = Wall.around(30.0 + F64(base), 30.0 + F64(mouth), 10.0 + F64(height), 1.0).unrolled()
  sheet = Sheet { length: 250.0 + F64(length), width: 120.0 + F64(width) }
  expect_fewest(body, allowances, sheet)
}

test "trying every angle finds no fewer panels, for pots, allowances and sheets of any size" (
  seed: u32,
) {
  set_time_limit(120s)
  plan = plan_from(seed)
  expect_fewest(plan.wall.unrolled(), plan.order.allowances, plan.order.sheet)
}

fn expect_fewest(body: Band, with_these: Allowances, sheet: Sheet) {
  division = divide(body, with_these, sheet) else {
    expect not fits_by_trial(piece.panel(body.divided(100), with_these).blank, sheet)
    return
  }

  blank = piece.panel(body.divided(division.count), with_these).blank
  expect not crosses_itself(blank)

  // Two points that are apart fix all the rest.
  placed = division.placement.outline
  expect placed.size == blank.size
  for i, point in placed {
    for fixed in [0, blank.size / 2] {
      expect point.distance_to(placed[fixed]).is_near(blank[i].distance_to(blank[fixed]), 1e-6)
    }
  }

  for fewer in 1..division.count {
    larger = piece.panel(body.divided(fewer), with_these).blank
    expect not fits_by_trial(larger, sheet) or crosses_itself(larger)
  }
}

// Trying every half degree would miss most of these, since they leave no room to turn.
test "a blank is placed on a sheet that was cut to fit it exactly at some angle" (
  seed: u32,
  turn: u16,
) {
  set_time_limit(120s)
  angle = F64(turn % 1800) * pi / 1800.0
  for part in plan_from(seed).parts() {
    blank = part.piece.blank
    length = Side.of(extent(blank, angle.cos(), angle.sin())) else continue
    width = Side.of(extent(blank, -angle.sin(), angle.cos())) else continue
    expect Sheet { length, width }.place(blank) is not none
  }
}

test "a body can be divided into as many as 100 panels, and no more" {
  expect count_for(straight(5000.0, 2000.0), no_allowances, 2000.0, 50.0) == 100
  expect count_for(straight(5001.0, 2000.0), no_allowances, 2000.0, 50.0) is none
}

// Halving finds the narrowest sheet that takes the blank, to the last bit.
test "a blank that only just fits one way round fits the other way too" (seed: u32) {
  set_time_limit(120s)
  blank = piece_in(plan_from(seed), :body).blank
  length = Side.of(extent(blank, 1.0, 0.0) * [0.95, 1.5][seed % 2]) else return
  var too_narrow = 50.0, enough = 6000.0
  for _ in 0..60 {
    width = (too_narrow + enough) / 2.0
    if Sheet { length, width }.place(blank) is none { too_narrow = width } else { enough = width }
  }

  for width in [too_narrow, enough] {
    expect (Sheet { length, width }.place(blank) is none)
      == (Sheet { length: width, width: length }.place(blank) is none)
  }
}

import ./geometry { Bounds, Point }
import ./wall { Wall }

const no_allowances = Allowances { seam: 0.0, flange: 0.0, rim: 0.0 }
const allowances = Allowances { seam: 5.0, flange: 6.0, rim: 8.0 }

fn straight(length: F64, slant: F64) -> Band {
  Band { base_length: length, mouth_length: length, slant }
}

fn count_for(body: Band, with_these: Allowances, length: F64, width: F64) -> Int? {
  Int((try divide(body, with_these, Sheet { length, width })).count)
}

test "a body that's exactly the sheet's size is one panel, whichever way the sheet lies" {
  expect count_for(straight(990.0, 492.0), allowances, 1000.0, 500.0) == 1
  expect count_for(straight(990.0, 492.0), allowances, 500.0, 1000.0) == 1
  expect count_for(straight(990.1, 492.0), allowances, 1000.0, 500.0) == 2
}

test "each panel needs room for its own allowances" {
  expect count_for(straight(2000.0, 400.0), no_allowances, 1000.0, 500.0) == 2
  expect count_for(straight(2000.0, 400.0), allowances, 1000.0, 500.0) == 3
}

// Along the diagonal of a square of 1000, a strip's length and width can add up to 1414.2.
test "a strip that fits only corner to corner isn't divided" {
  expect count_for(straight(1314.0, 100.0), no_allowances, 1000.0, 1000.0) == 1
  expect count_for(straight(1315.0, 100.0), no_allowances, 1000.0, 1000.0) == 2
}

test "a wall that's taller than the sheet's diagonal has no division" {
  expect count_for(straight(1000.0, 501.0), no_allowances, 400.0, 300.0) is none
}

test "a ring whose seam allowances would overlap is cut in two" {
  dish = Wall.around(100.0, 400.0, 20.0, 1.0).unrolled()
  expect count_for(dish, no_allowances, 1000.0, 1000.0) == 1
  expect count_for(dish, allowances, 1000.0, 1000.0) == 2
}

// The least that the blank overhangs the sheet, when it's tried at every half degree.
fn least_overhang(blank: [Point], sheet: Sheet) -> F64 {
  var least = F64.infinity()
  for step in 0..360 {
    bounds = Bounds.of(geometry.turned(blank, (F64(step) / 2.0).to_radians()))
    least = min(least, max(bounds.width() - sheet.length, bounds.height() - sheet.width))
  }

  least
}

test "the panel that's placed is the real one, and trying every angle finds no fewer" (
  base: u8,
  mouth: u8,
  height: u8,
  length: u8,
  width: u8,
) {
  set_time_limit(120s)
  body = Wall.around(30.0 + F64(base), 30.0 + F64(mouth), 10.0 + F64(height), 1.0).unrolled()
  sheet = Sheet { length: 250.0 + F64(length), width: 120.0 + F64(width) }
  division = divide(body, allowances, sheet) else return

  blank = piece.panel(body.divided(division.count), allowances).blank
  placed = division.placement.outline
  expect placed.size == blank.size
  for i, point in placed {
    expect point.distance_to(placed[0]).is_near(blank[i].distance_to(blank[0]), 1e-6)
  }

  for fewer in 1..division.count {
    band = body.divided(fewer)
    expect seams_collide(band, allowances)
      or least_overhang(piece.panel(band, allowances).blank, sheet) > 0.0
  }
}

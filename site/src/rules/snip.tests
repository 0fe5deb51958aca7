import math { pi }
import ./geometry { area, outline_tolerance }
import ./helpers { plan_from, straight }
import ./outline { contains }
import ./piece { Piece, panel }
import ./wall { Wall }

fn with_snip(seam: Allowance, rim: Allowance, snip: Allowance) -> Allowances {
  Allowances { seam, flange: 0.0, rim, snip }
}

test "a straight panel loses a triangle from each corner at its mouth" {
  body = panel(straight(300.0, 100.0), with_snip(5.0, 8.0, 10.0))
  expect body.net == piece.rectangle(300.0, 100.0)
  expect body.blank.map(point => (point.x, point.y))
    == [(-155.0, 0.0), (155.0, 0.0), (155.0, 98.0), (145.0, 108.0), (-145.0, 108.0), (-155.0, 98.0)]
}

// Floats put 0.1 + 0.7 a hair under 0.8.
test "a snip may reach the finished corner, and goes no further" {
  band = straight(300.0, 100.0)
  expect [13.0, 13.01, 50.0].all(snip => size_for(band, with_snip(5.0, 8.0, snip)) == 13.0)
  expect size_for(band, with_snip(0.1, 0.7, 0.8)) == 0.8
  expect size_for(band, with_snip(5.0, 8.07, 13.05)) == 13.05
  expect size_for(band, with_snip(5.0, 8.07, 13.1)) == 13.0
  expect panel(band, with_snip(0.0, 0.0, 10.0)).blank == piece.rectangle(300.0, 100.0)
}

// The rim's radius is 258 if the bowl widens, and 92 if it narrows. So the mouth's mark is about
// 8² / 2r below or above the corner, and the cut passes 5/13 of that nearer to the finished one.
test "the mouth's curve leaves a little less room if the pot widens, and more if it narrows" {
  asked = with_snip(5.0, 8.0, 20.0)
  expect size_for(Wall.around(118.0, 298.0, 120.0, 2.5).unrolled(), asked) == 12.9
  expect size_for(Wall.around(298.0, 118.0, 120.0, 2.5).unrolled(), asked) == 13.1
}

test "a snip's marks stop short of the base edge, and of each other" {
  expect size_for(straight(300.0, 10.0), with_snip(40.0, 5.0, 15.0)) == 14.9
  expect size_for(straight(30.0, 100.0), with_snip(2.0, 40.0, 17.0)) == 16.9
}

// The point that's `distance` along a path.
fn walk(path: [Point], distance: F64) -> Point {
  var left = distance
  for i in 1..path.size {
    step = path[i - 1].distance_to(path[i])
    if left < step {
      return path[i - 1].plus(path[i].minus(path[i - 1]).times(left / step))
    }

    left -= step
  }

  panic("the path is too short")
}

// Where the mouth's right corner comes in the blank of a panel that isn't snipped.
fn right_corner(band: Band, whole: Piece) -> Int {
  if band.is_straight() { 2 } else { whole.foot_size + 2 }
}

// The marks that the smith would make on that blank, with a tape.
fn marks_by_tape(band: Band, whole: Piece, size: F64) -> (Point, Point) {
  corner = right_corner(band, whole)
  (walk([whole.blank[corner], whole.blank[corner - 1]], size), walk(whole.blank[corner..], size))
}

test "any panel is cut between the marks that a tape gives, and loses nothing else" (
  seed: u32,
  tenths: u16,
) {
  set_time_limit(120s)
  plan = plan_from(seed)
  band = plan.panel_band()
  asked = Allowances { ..plan.order.allowances, snip: F64(1 + tenths % 500) / 10.0 }
  size = size_for(band, asked)
  if size == 0.0 { return }
  (whole, snipped) = (panel(band, Allowances { ..asked, snip: 0.0 }), panel(band, asked))
  expect snipped.net == whole.net and area(snipped.blank) < area(whole.blank)
  expect snipped.blank.all(point => contains(whole.blank, point, outline_tolerance))
  expect whole.net.all(point => contains(snipped.blank, point, outline_tolerance))

  corner = right_corner(band, whole)
  expect snipped.blank[..corner] == whole.blank[..corner]
  (on_side, on_mouth) = marks_by_tape(band, whole, size)
  expect snipped.blank[corner].distance_to(on_side) < 1e-6

  // The cut goes straight towards the other mark, which is on the outline too.
  (run, aim) = (snipped.blank[corner + 1].minus(on_side), on_mouth.minus(on_side))
  expect (run.x * aim.y - run.y * aim.x).abs() <= 0.05 * run.x.hypot(run.y)
  expect snipped.blank.any(point => point.distance_to(on_mouth) < 0.05)
  for i, point in snipped.blank[corner..] {
    twin = snipped.blank[snipped.blank.size - 1 - i]
    expect point.distance_to(Point { x: -twin.x, y: twin.y }) < 1e-6
  }
}

// Whether the marks can be made, and a cut between them passes outside the finished outline.
fn has_room(band: Band, whole: Piece, size: F64) -> Bool {
  corner = right_corner(band, whole)
  if size >= whole.blank[corner].distance_to(whole.blank[corner - 1])
      or size >= geometry.path_length(whole.blank[corner..]) / 2.0 {
    return false
  }

  (on_side, on_mouth) = marks_by_tape(band, whole, size)

  // With no allowances, the cut lies within that outline and crosses none of its edges.
  not outline.overlap([on_side, on_mouth], whole.net)
    and not contains(whole.net, on_side.plus(on_mouth).times(0.5), 0.0)
}

test "a snip is only made smaller if a little more wouldn't have room" (seed: u32) {
  set_time_limit(120s)
  plan = plan_from(seed)
  (band, asked) = (plan.panel_band(), Allowances { ..plan.order.allowances, snip: 50.0 })
  size = size_for(band, asked)
  if size == 50.0 { return }
  expect not has_room(band, panel(band, Allowances { ..asked, snip: 0.0 }), size + 0.15)
}

// This half ring's rim has a radius of 2, and starts 20 from the corner. A snip of 20 + 0.8π puts
// the mark 72° round it, and the cut meets it first at 23°. That takes 232.31 mm² from each corner.
// An outline that went on straight to the mark would have 0.2 of copper where the rim has none.
test "round a very small mouth, the cut ends where it leaves the copper" {
  band = Band { base_length: 100.0 * pi, mouth_length: 30.0 * pi, slant: 70.0 }
  asked = with_snip(20.0, 28.0, 20.0 + 0.8 * pi)
  whole = panel(band, Allowances { ..asked, snip: 0.0 })
  lost = area(whole.blank) - area(panel(band, asked).blank)
  expect lost.is_near(2.0 * 232.31, 0.05)
}

import math { pi }
import ./geometry { Bounds, area, path_length }

const allowances = Allowances { seam: 5.0, flange: 6.0, rim: 8.0, snip: 0.0 }

test "a straight pot unrolls to the middle of its thickness" {
  body = panel(Wall.around(100.0, 100.0, 150.0, 2.0).unrolled(), allowances)
  expect body.net == rectangle(pi * 102.0, 150.0)
  expect body.blank == rectangle(pi * 102.0 + 10.0, 158.0)
}

// This wall rises 120 while its radius grows by 90, so its slant is 150. Half of its thickness is
// 1.25, of which four fifths is level, so its radii are 60 and 150.
test "a tapered pot unrolls to a slice of a ring" {
  band = Wall.around(118.0, 298.0, 120.0, 2.5).unrolled()
  expect band.radius_at(0.0).is_near(100.0, 1e-9)
  expect band.radius_at(band.slant).is_near(250.0, 1e-9)
  expect band.sweep().to_degrees().is_near(216.0, 1e-9)

  body = panel(band, allowances)
  center = Point { x: 0.0, y: -100.0 }
  expect body.net.all(p => [100.0, 250.0].any(r => p.distance_to(center).is_near(r, 1e-9)))
  expect area(body.net).is_near(0.6 * pi * (250.0 * 250.0 - 100.0 * 100.0), 5.0)
  expect area(body.blank).is_near(0.6 * pi * (258.0 * 258.0 - 100.0 * 100.0) + 10.0 * 158.0, 5.0)
}

test "a pot that narrows has its ring's center above it" {
  body = panel(Wall.around(298.0, 118.0, 120.0, 2.5).unrolled(), allowances)
  center = Point { x: 0.0, y: 250.0 }
  expect body.net.all(p => [100.0, 250.0].any(r => p.distance_to(center).is_near(r, 1e-9)))
  expect area(body.blank).is_near(0.6 * pi * (250.0 * 250.0 - 92.0 * 92.0) + 10.0 * 158.0, 5.0)
}

test "the slightest taper is all but a rectangle" {
  bounds =
    Bounds.of(panel(Wall.around(100.0, 100.000000001, 150.0, 2.0).unrolled(), allowances).blank)
  expect bounds.width().is_near(pi * 102.0 + 10.0, 1e-6)
  expect bounds.height().is_near(158.0, 1e-6)
}

test "the panels' edges, as they're drawn, match the base's and each other's" (
  base: Span,
  mouth: Span,
  height: Span,
  thickness: Thickness,
  extra_panels: u8,
) {
  wall = Wall.around(base, mouth, height, thickness)
  count = 1 + Int(extra_panels) % 64
  band = wall.unrolled().divided(count)
  (base_edge, mouth_edge) = (band.arc(0.0), band.arc(band.slant))
  expect (path_length(base_edge) * F64(count)).is_near(
    path_length(disc(wall.base_radius, 0.0).net),
    0.02,
  )

  slant = height.hypot((mouth - base) / 2.0)
  expect base_edge[0].distance_to(mouth_edge[0]).is_near(slant, 1e-6)
  expect base_edge[base_edge.size - 1].distance_to(mouth_edge[mouth_edge.size - 1])
    .is_near(slant, 1e-6)
}

// How far the middle of the worst of the path's steps is from the circle.
fn straying(path: [Point], center: Point, radius: F64) -> F64 {
  var worst = 0.0
  for i in 1..path.size {
    worst = max(worst, (path[i - 1].plus(path[i]).times(0.5).distance_to(center) - radius).abs())
  }

  worst
}

test "an arc is drawn to within 0.005 mm" (base: Span, mouth: Span, height: Span) {
  radius = base / 2.0
  expect straying(disc(radius, 0.0).net, Point { x: 0.0, y: 0.0 }, radius) <= 0.005

  if (base - mouth).abs() < 0.1 { return }
  band = Wall.around(base, mouth, height, 1.0).unrolled()
  center = Point { x: 0.0, y: -band.base_length / band.sweep() }
  body = panel(band, allowances)
  expect straying(body.foot(), center, center.y.abs()) <= 0.005 + 1e-7
  expect straying(body.net[body.foot_size..], center, (band.slant - center.y).abs()) <= 0.005 + 1e-7
}

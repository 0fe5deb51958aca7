import ./helpers { piece_in, plan_from }
import ./pot { Span }
import ./wall { Wall }

// This unrolls to radii of 100 and 250, through 216°.
const bowl = Wall { base_radius: 60.0, mouth_radius: 150.0, height: 120.0 }

test "a compass that just reaches the rim is used, and one that doesn't isn't" {
  :compass(compass) = mark_panel(bowl.unrolled(), 8.0, 258.001) else panic("not a compass")
  expect compass.base_radius.is_near(100.0, 1e-9) and compass.mouth_radius.is_near(250.0, 1e-9)
  expect compass.rim_radius.is_near(258.0, 1e-9)

  // Each half is two chords of 54°.
  expect compass.chord_count == 2 and compass.chord.is_near(226.995, 1e-3)
  expect mark_panel(bowl.unrolled(), 8.0, 257.9) is :offsets(_)
}

test "offsets are measured from the lowest corner, even past half a circle" {
  offsets = panel_offsets(bowl.unrolled())
  corner = offsets.stations[offsets.stations.size - 1]

  // The corners are 108° round, so 18° below the ring's center.
  expect corner.high.distance_to(Point { x: 237.764, y: 0.0 }) < 1e-3
  expect corner.low.distance_to(Point { x: 95.106, y: 46.353 }) < 1e-3
  expect offsets.stations[0].high.distance_to(Point { x: 0.0, y: 327.254 }) < 1e-3
}

test "offsets and compass settings describe the same arcs" (
  base: Span,
  mouth: Span,
  height: Span,
  extra_panels: u8,
) {
  if (base - mouth).abs() < 0.1 { return }
  band = Wall.around(base, mouth, height, 1.0).unrolled().divided(1 + Int(extra_panels) % 8)
  compass = compass_for(band, 0.0)
  Offsets { baseline, stations } = panel_offsets(band)
  center = Point { x: 0.0, y: compass.base_radius * (base - mouth).sign() - baseline }
  for station in stations {
    expect station.low.distance_to(center).is_near(compass.base_radius, 1e-4)
    expect station.high.distance_to(center).is_near(compass.mouth_radius, 1e-4)
  }

  radius = max(compass.base_radius, compass.mouth_radius)
  long_edge = stations.map(station => if base > mouth { station.low } else { station.high })
  for i in 1..long_edge.size {
    between = long_edge[i - 1].plus(long_edge[i]).times(0.5)
    expect radius - between.distance_to(center) <= offset_tolerance + 1e-6
  }

  walked = 2.0 * (compass.chord / 2.0 / radius).asin() * F64(compass.chord_count) * radius
  expect (2.0 * walked).is_near(max(band.base_length, band.mouth_length), 1e-4)
  expect compass.chord <= radius + 1e-9
}

test "a disc needs room in the compass for its flange" {
  expect mark_disc(100.0, 6.0, 106.0) is :compass
  :offsets(points) = mark_disc(100.0, 6.0, 105.0) else panic("not offsets")
  expect points[0].distance_to(Point { x: 0.0, y: 100.0 }) < 1e-9
  expect points[points.size - 1].distance_to(Point { x: 100.0, y: 0.0 }) < 1e-9
  expect points.all(point => point.x.hypot(point.y).is_near(100.0, 1e-9))
}

fn is_mark_of(corner: Point, mark: Point, baseline: F64) -> Bool {
  Point { x: mark.x, y: mark.y + baseline }.distance_to(corner) < 1e-6
}

// Nobody can measure down from a baseline that's at the edge of their sheet.
fn expect_to_stand_on_baseline(offsets: Offsets) {
  expect offsets.stations.map(station => min(station.low.y, station.high.y)).min() == 0.0
}

test "a panel's offsets run from its center line to the corners that are drawn" (seed: u32) {
  set_time_limit(120s)
  plan = plan_from(seed)
  :offsets(offsets) = mark_panel(plan.panel_band(), 0.0, 1.0) else return
  expect_to_stand_on_baseline(offsets)

  // It takes five marks to bend a lath along even the flattest arc.
  Offsets { baseline, stations } = offsets
  expect stations.size >= 5
  panel = piece_in(plan, :body)
  corner = stations[stations.size - 1]
  expect is_mark_of(Point { x: 0.0, y: 0.0 }, stations[0].low, baseline)
  expect is_mark_of(Point { x: 0.0, y: plan.pot.slant() }, stations[0].high, baseline)
  expect is_mark_of(panel.net[panel.foot_size - 1], corner.low, baseline)
  expect is_mark_of(panel.net[panel.foot_size], corner.high, baseline)
}

test "the spout's marks and the hole's are the same points of the outlines that are drawn" (
  seed: u32,
) {
  set_time_limit(120s)
  fitted = plan_from(seed).spout else return
  offsets = mark_spout(fitted)
  expect_to_stand_on_baseline(offsets)

  (net, hole) = (fitted.piece.net, mark_hole(fitted))
  expect offsets.stations.size == 13 and hole.size == 13
  for mark, station in offsets.stations {
    degrees = 180 + 15 * mark
    expect is_mark_of(net[degrees], station.low, offsets.baseline)
    expect is_mark_of(net[net.size - 1 - degrees], station.high, offsets.baseline)
    expect hole[mark] == fitted.hole[degrees]
  }
}

test "a line between two of a disc's marks strays no more than a quarter of a millimeter" (
  diameter: Span,
) {
  radius = diameter / 2.0
  :offsets(points) = mark_disc(radius, 0.0, 1.0) else panic("not offsets")
  for i in 1..points.size {
    between = points[i - 1].plus(points[i]).times(0.5)
    expect points[i].x.hypot(points[i].y).is_near(radius, 1e-9)
    expect radius - between.x.hypot(between.y) <= 0.25
  }
}

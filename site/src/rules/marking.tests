import ./pot { Span }
import ./wall { Wall }

// This unrolls to radii of 100 and 250, through 216°.
const bowl = Wall { base_radius: 60.0, mouth_radius: 150.0, height: 120.0 }

test "a compass that just reaches the rim is used, and one that doesn't isn't" {
  :compass(compass) = mark_panel(bowl.unrolled(), 8.0, 258.001) else panic("not a compass")
  expect compass.base_radius.is_near(100.0, 1e-9) and compass.mouth_radius.is_near(250.0, 1e-9)
  expect compass.rim_radius.is_near(258.0, 1e-9)

  // Each half is two chords of 54°.
  expect compass.chord_count == 2 and compass.chord.is_near(226.995, 1e-3)
  expect mark_panel(bowl.unrolled(), 8.0, 257.9) is :offsets(_)
}

test "offsets are measured from the lowest corner, even past half a circle" {
  offsets = panel_offsets(bowl.unrolled())
  corner = offsets.stations[offsets.stations.size - 1]

  // The corners are 108° round, so 18° below the ring's center.
  expect corner.high.distance_to(Point { x: 237.764, y: 0.0 }) < 1e-3
  expect corner.low.distance_to(Point { x: 95.106, y: 46.353 }) < 1e-3
  expect offsets.stations[0].high.distance_to(Point { x: 0.0, y: 327.254 }) < 1e-3
}

test "offsets and compass settings describe the same arcs" (
  base: Span,
  mouth: Span,
  height: Span,
  extra_panels: u8,
) {
  if (base - mouth).abs() < 0.1 { return }
  band = Wall.around(base, mouth, height, 1.0).unrolled().divided(1 + Int(extra_panels) % 8)
  compass = compass_for(band, 0.0)
  Offsets { baseline, stations } = panel_offsets(band)
  center = Point { x: 0.0, y: compass.base_radius * (base - mouth).sign() - baseline }
  for station in stations {
    expect station.low.distance_to(center).is_near(compass.base_radius, 1e-4)
    expect station.high.distance_to(center).is_near(compass.mouth_radius, 1e-4)
  }

  radius = max(compass.base_radius, compass.mouth_radius)
  long_edge = stations.map(station => if base > mouth { station.low } else { station.high })
  for i in 1..long_edge.size {
    between = long_edge[i - 1].plus(long_edge[i]).times(0.5)
    expect radius - between.distance_to(center) <= offset_tolerance + 1e-6
  }

  walked = 2.0 * (compass.chord / 2.0 / radius).asin() * F64(compass.chord_count) * radius
  expect (2.0 * walked).is_near(max(band.base_length, band.mouth_length), 1e-4)
  expect compass.chord <= radius + 1e-9
}

test "a disc needs room in the compass for its flange" {
  expect mark_disc(100.0, 6.0, 106.0) is :compass
  :offsets(points) = mark_disc(100.0, 6.0, 105.0) else panic("not offsets")
  expect points[0].distance_to(Point { x: 0.0, y: 100.0 }) < 1e-9
  expect points[points.size - 1].distance_to(Point { x: 100.0, y: 0.0 }) < 1e-9
  expect points.all(point => point.x.hypot(point.y).is_near(100.0, 1e-9))
}

// How each piece is set out on the copper: with a compass if it opens far enough, and otherwise by
// offsets. An offset is a Point, measured across from a center line and up from a baseline. Every
// piece is symmetric, so only its right half is listed.
import math { pi }
import ./band { Band }
import ./geometry { Bounds, Point, steps_along, trace_path }
import ./spout { Fitted }

// Offsets are close enough that a straight line between two strays no further than this from the
// arc.
pub const offset_tolerance = 0.25

const min_offset_steps = 4

pub data Compass {
  base_radius: F64,
  mouth_radius: F64,
  rim_radius: F64,
  // The corners are found by walking this chord along the longer edge, each way from its middle.
  chord: F64,
  chord_count: Int,
}

// The two ends of one straight line of a wall. For a body, `low` is on the base edge, and for a
// spout it's on the root.
pub data Station { low: Point, high: Point }

// The baseline touches the lowest point of the piece, whose y is `baseline`.
pub data Offsets { baseline: F64, stations: List<Station> }

// Where the marks of each edge are on the piece, which isn't measured from the baseline.
pub fn Offsets.low_marks(self) -> List<Point> { @on_piece(@stations.map(station => station.low)) }
pub fn Offsets.high_marks(self) -> List<Point> { @on_piece(@stations.map(station => station.high)) }

fn Offsets.on_piece(self, offsets: [Point]) -> List<Point> {
  geometry.moved(offsets, Point { x: 0.0, y: @baseline })
}

pub type PanelMarking = rectangle | compass(Compass) | offsets(Offsets)

pub fn mark_panel(band: Band, rim: F64, reach: F64) -> PanelMarking {
  claim (result is :rectangle) == (band.base_length == band.mouth_length)

  // Nobody is asked to open their compass further than it goes.
  claim if result is :compass(compass) {
    compass.base_radius <= reach and compass.mouth_radius <= reach and compass.rim_radius <= reach
  }

  // Those settings are the radii of the panel's own three arcs.
  claim if result is :compass(compass) {
    compass.base_radius == band.radius_at(0.0)
      and compass.mouth_radius == band.radius_at(band.slant)
      and compass.rim_radius == band.radius_at(band.slant + rim)
  }

  // Nor is anyone sent to the offsets when the compass would have done.
  claim if result is :offsets(_) {
    not (band.radius_at(0.0) <= reach
      and band.radius_at(band.slant) <= reach
      and band.radius_at(band.slant + rim) <= reach)
  }

  if band.is_straight() { return :rectangle }
  compass = compass_for(band, rim)
  if compass.base_radius <= reach
      and compass.mouth_radius <= reach
      and compass.rim_radius <= reach {
    return :compass(compass)
  }

  :offsets(panel_offsets(band))
}

fn compass_for(band: Band, rim: F64) -> Compass {
  (base_radius, mouth_radius) = (band.radius_at(0.0), band.radius_at(band.slant))

  // A chord of up to 60° is no longer than the radius, and crosses the arc cleanly.
  half_sweep = band.sweep().abs() / 2.0
  chord_count = (half_sweep / (pi / 3.0)).ceil().to_int_clamped(1, 3)
  chord = 2.0 * max(base_radius, mouth_radius) * (half_sweep / F64(chord_count) / 2.0).sin()
  Compass {
    base_radius,
    mouth_radius,
    rim_radius: band.radius_at(band.slant + rim),
    chord,
    chord_count,
  }
}

fn panel_offsets(band: Band) -> Offsets {
  longest = max(band.base_length, band.mouth_length)
  steps = offset_steps(longest / 2.0, band.sweep() / 2.0)
  offsets_between(
    trace_path(0.0, 0.5, steps, across => band.point(across, 0.0)),
    trace_path(0.0, 0.5, steps, across => band.point(across, band.slant)),
  )
}

fn offset_steps(length: F64, sweep: F64) -> Int {
  max(min_offset_steps, steps_along(length, sweep, offset_tolerance))
}

fn offsets_between(low_edge: [Point], high_edge: [Point]) -> Offsets {
  baseline = Bounds.of(low_edge + high_edge).bottom
  origin = Point { x: 0.0, y: baseline }
  stations = List.filled_by(low_edge.size, i => Station {
    low: low_edge[i].minus(origin),
    high: high_edge[i].minus(origin),
  })

  Offsets { baseline, stations }
}

// A disc's offsets are for one quarter, and are measured from its center.
pub type DiscMarking = compass | offsets(List<Point>)

pub fn mark_disc(radius: F64, flange: F64, reach: F64) -> DiscMarking {
  claim (result is :compass) == (radius + flange <= reach)

  if radius + flange <= reach { return :compass }
  quarter = pi / 2.0
  steps = offset_steps(radius * quarter, quarter)
  :offsets(trace_path(quarter, 0.0, steps, angle => geometry.direction(angle).times(radius)))
}

// The spout's root and its hole aren't arcs, so no compass can draw them.
pub fn mark_spout(fitted: Fitted) -> Offsets {
  offsets_between(every_15_degrees(fitted.root_edge), every_15_degrees(fitted.tip_edge))
}

// These are measured from the middle of the panel's base edge, and mark n meets the spout's mark n.
pub fn mark_hole(fitted: Fitted) -> List<Point> { every_15_degrees(fitted.hole) }

// From the spout's underside round to its seam.
fn every_15_degrees(edge: [Point]) -> List<Point> {
  List.filled_by(13, i => edge[spout.steps / 2 + i * spout.steps / 24])
}

// The spout, and the hole that it's joined to.
//
// A flat cut wouldn't seat on a round wall. So each straight line of the spout is followed to where
// it meets the wall, and that one curve is unrolled twice: with the spout to give its root, and
// with the body to give the hole. Unrolling keeps lengths, which is why the two edges match.
import math { tau }
import ./band { Band }
import ./flange
import ./geometry { Point }
import ./piece { Allowances, Piece }
import ./pot { max_span }
import ./space { Vector }
import ./wall { Thickness, Wall }

pub const min_bore = 4.0
pub const max_bore = 300.0
pub const min_length = 10.0
pub const max_length = 1000.0
pub const max_cut_angle = 75.0
pub const min_level = 1.0

type Bore = F64 where min_bore <= it <= max_bore
type Length = F64 where min_length <= it <= max_length
type CutAngle = F64 where 0.0 <= it <= max_cut_angle
type Level = F64 where min_level <= it <= max_span

pub data Spout {
  // The inside diameters, square to the spout's axis, where that meets the wall and at the tip.
  root: Bore,
  tip: Bore,
  // Along the axis, from the wall to the tip.
  length: Length,
  // In degrees. At zero the spout stands square to the wall, and more tilts it toward the mouth.
  cut_angle: CutAngle,
  // How far above the base the axis meets the wall.
  level: Level,
}

// The angle of the axis above the level, in radians.
fn Spout.rise(self, body: Wall) -> F64 { @cut_angle.to_radians() - body.slope().atan() }

// A rounding error mustn't make a level spout seem to point upward.
pub fn Spout.points_upward(self, body: Wall) -> Bool { @rise(body) > 1e-12 }

pub type Misfit = flares | too_tapered | misses_wall | too_short | below_base | above_mouth

// One straight line of the spout, from the wall to the tip.
pub data Line { root: Vector, tip: Vector }

pub fn Line.length(self) -> F64 { @tip.minus(@root).length() }

// The lists all have `steps + 1` items, which go once round from the seam on top of the spout.
pub data Fitted {
  lines: List<Line>,
  root_edge: List<Point>,
  tip_edge: List<Point>,
  // This is in the coordinates of the body's band, and lies on its center line.
  hole: List<Point>,
  piece: Piece,
}

pub const steps = 360

// Anything steeper is a funnel, whose seam allowances could overlap.
const max_slope = 0.5

// The shortest that the spout's seam can be.
const min_line = 1.0

// Whether a spout fits doesn't depend on the allowances.
pub spec fn can_be_fitted(spout: Spout, body: Wall, thickness: Thickness) -> Bool {
  finish(spout, body, thickness) returns _
}

pub fn fit(spout: Spout, body: Wall, thickness: Thickness, allowances: Allowances) -> Fitted {
  claim succeeds == can_be_fitted(spout, body, thickness)

  Finished { band, lines, trims } = finish(spout, body, thickness)
  root_edge = edge_of(band, trims)
  tip_edge = edge_of(band, trims.map(_ => band.slant))
  flange_edge = flange.cut_line(band, root_edge, allowances.flange)
  blank = band.extended(flange_edge, allowances.seam)
    + band.extended(tip_edge, allowances.seam).reversed()
  piece = Piece { net: root_edge + tip_edge.reversed(), foot_size: root_edge.size, blank }
  Fitted { hole: lines.map(line => on_band(line.root, body)), lines, root_edge, tip_edge, piece }
}

// The finished spout, which the allowances have no say in. `band` is the spout with its root cut
// square, and `trims` has how much shorter than that each line is.
data Finished { band: Band, lines: List<Line>, trims: List<F64> }

fn finish(spout: Spout, body: Wall, thickness: Thickness) -> Finished {
  if spout.tip > spout.root { fail Misfit.flares }
  if spout.level >= body.height { fail Misfit.above_mouth }
  tube = Wall.around(spout.root, spout.tip, spout.length, thickness)
  if -tube.slope() > max_slope { fail Misfit.too_tapered }

  var lines = List<Line>()
  var trims = List<F64>()
  for step in 0..=steps {
    (line, trimmed) = trim(uncut_line(spout, tube, body, across_at(step)), body)
    lines.push(line)
    trims.push(trimmed)
  }

  Finished { band: tube.unrolled(), lines, trims }
}

fn across_at(step: Int) -> F64 { F64(step) / F64(steps) - 0.5 }

// The path that crosses each of the spout's lines so far up the band.
fn edge_of(band: Band, ups: [F64]) -> List<Point> {
  List.filled_by(ups.size, step => band.point(across_at(step), ups[step]))
}

// A line of the spout as it would be if its root were cut square. `across` is 0 on the underside.
fn uncut_line(spout: Spout, tube: Wall, body: Wall, across: F64) -> Line {
  rise = spout.rise(body)
  axis = Vector { x: rise.cos(), y: 0.0, z: rise.sin() }
  turn = across * tau
  outward = Vector { x: axis.z * turn.cos(), y: turn.sin(), z: -axis.x * turn.cos() }
  center = Vector { x: body.radius_at(spout.level), y: 0.0, z: spout.level }
  Line {
    root: center.plus(outward.times(tube.base_radius)),
    tip: center.plus(axis.times(tube.height)).plus(outward.times(tube.mouth_radius)),
  }
}

// Moves the line's root to the wall. Also returns how far toward the tip it moved.
fn trim(line: Line, body: Wall) -> (Line, F64) {
  run = line.tip.minus(line.root)
  trimmed = distance_to_wall(line.root, run.unit(), body) else fail Misfit.misses_wall
  root = line.root.plus(run.unit().times(trimmed))

  // On a nearly flat wall, a wide spout could reach right round the mouth or the base.
  if root.x <= 0.0 { fail Misfit.misses_wall }
  if root.z <= 0.0 { fail Misfit.below_base }
  if root.z >= body.height { fail Misfit.above_mouth }
  if run.length() - trimmed < min_line { fail Misfit.too_short }
  (Line { root, tip: line.tip }, trimmed)
}

// How far it is from `start`, along `heading`, to where that line leaves the pot. It's negative if
// `start` is already outside.
fn distance_to_wall(start: Vector, heading: Vector, body: Wall) -> F64? {
  // On the wall, x² + y² is the radius squared, which gives a·t² + 2b·t + c = 0.
  (radius, growth) = (body.radius_at(start.z), body.slope() * heading.z)
  a = heading.x * heading.x + heading.y * heading.y - growth * growth
  b = start.x * heading.x + start.y * heading.y - radius * growth
  c = start.x * start.x + start.y * start.y - radius * radius

  // This form of the root holds up when a is zero. A line that misses the wall gives NaN.
  distance = -c / (b + (b * b - a * c).sqrt())
  if distance.is_finite() { distance } else { none }
}

// Where a point of the wall ends up when the body is unrolled.
fn on_band(point: Vector, body: Wall) -> Point {
  body.unrolled().point(point.y.atan2(point.x) / tau, point.z / body.height * body.slant())
}

// The length of the curve in space where the spout meets the wall.
pub fn Fitted.root_length(self) -> F64 {
  var length = 0.0
  for i in 1..@lines.size { length += @lines[i].root.minus(@lines[i - 1].root).length() }
  length
}

// The level at which water starts to run out. It has to get over both the hole's edge and the lip.
pub fn Fitted.spill_level(self) -> F64 {
  lowest_root = @lines.map(line => line.root.z).min() else panic("a spout has lines")
  lowest_tip = @lines.map(line => line.tip.z).min() else panic("a spout has lines")
  max(lowest_root, lowest_tip)
}

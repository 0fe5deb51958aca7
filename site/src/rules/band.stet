// A tapered wall that has been laid flat. That's a slice of a ring, or a rectangle if it has no
// taper.
//
// A band lies with the middle of its base edge at the origin, and its center line along the y axis.
// Nothing is measured from the ring's center, which goes off to infinity as the taper vanishes.
import ./geometry { Point, outline_tolerance, steps_along, trace_path }

// The lengths of the two curved edges, and the distance between them.
pub data Band { base_length: F64, mouth_length: F64, slant: F64 }

pub fn Band.is_straight(self) -> Bool { @base_length == @mouth_length }

// The claims about a straight panel are for bands of these sizes. Floats lose digits as they grow,
// so a longer band couldn't be drawn to those claims' billionths, and a far shorter one could round
// away beside its allowances. Any bounds would do that leave room round the real ones, which are
// about 0.3 to 6300 along the base edge and 10 to 2240 up the side. Every plan's panel is within
// them, as promises.stet proves.
pub spec fn Band.is_within_bounds(self) -> Bool {
  0.01 <= @base_length <= 1e4 and 1.0 <= @slant <= 1e4
}

// The angle between the two sides, in radians. It's positive if the mouth is the longer edge.
pub fn Band.sweep(self) -> F64 { (@mouth_length - @base_length) / @slant }

// The length of the arc that lies `up` from the base edge.
pub fn Band.length_at(self, up: F64) -> F64 { @base_length + @sweep() * up }

// The radius of that arc.
pub fn Band.radius_at(self, up: F64) -> F64 {
  require not @is_straight()

  @length_at(up) / @sweep().abs()
}

// One of `count` equal panels.
pub fn Band.divided(self, count: Int) -> Band {
  require count >= 1

  Band {
    base_length: @base_length / F64(count),
    mouth_length: @mouth_length / F64(count),
    slant: @slant,
  }
}

// `across` runs from -0.5 at the left side to 0.5 at the right, and `up` is the distance from the
// base edge.
pub fn Band.point(self, across: F64, up: F64) -> Point {
  if @is_straight() { return Point { x: across * @base_length, y: up } }
  angle = @sweep() * across
  radius = @length_at(up) / @sweep()

  // This is 1 - cos(angle), in a form that keeps its digits when the angle is tiny.
  droop = 2.0 * (angle / 2.0).sin().powi(2)
  Point { x: radius * angle.sin(), y: up - radius * droop }
}

// The arc that lies `up` from the base edge, from left to right.
pub fn Band.arc(self, up: F64) -> List<Point> {
  // An even number of steps puts a point on the center line, where the arc is highest or lowest.
  steps = 2 * steps_along(@length_at(up) / 2.0, @sweep() / 2.0, outline_tolerance)
  trace_path(-0.5, 0.5, steps, across => @point(across, up))
}

// The ends of a path that runs from one side of the band to the other, carried `width` further out,
// square to each side. This is how a seam's allowance is added.
pub fn Band.extended(self, path: [Point], width: F64) -> List<Point> {
  outward = geometry.direction(-@sweep() / 2.0).times(width)
  left = path[0].plus(Point { x: -outward.x, y: outward.y })
  right = path[path.size - 1].plus(outward)
  [left] + path + [right]
}

// The point that's `out` beyond the right side, square to it, and `up` along it.
pub fn Band.past_right_side(self, out: F64, up: F64) -> Point {
  @point(0.5, up).plus(geometry.direction(-@sweep() / 2.0).times(out))
}

// The point as it's measured from the foot of the right side: x is how far it is inside the band,
// square to that side, and y is how far up that side.
pub fn Band.from_right_side(self, point: Point) -> Point {
  outward = geometry.direction(-@sweep() / 2.0)
  Point { x, y } = point.minus(@point(0.5, 0.0))
  Point { x: -x * outward.x - y * outward.y, y: y * outward.x - x * outward.y }
}

// Points and paths on a flat sheet. x runs to the right, and y runs up.

pub data Point { x: F64, y: F64 }

pub fn Point.plus(self, other: Point) -> Point { Point { x: @x + other.x, y: @y + other.y } }
pub fn Point.minus(self, other: Point) -> Point { Point { x: @x - other.x, y: @y - other.y } }
pub fn Point.times(self, factor: F64) -> Point { Point { x: @x * factor, y: @y * factor } }
pub fn Point.distance_to(self, other: Point) -> F64 { (@x - other.x).hypot(@y - other.y) }

// The point one unit from the origin, at `angle` radians counterclockwise from the x axis.
pub fn direction(angle: F64) -> Point { Point { x: angle.cos(), y: angle.sin() } }

// Turns the points counterclockwise about the origin.
pub fn turned(points: [Point], angle: F64) -> List<Point> {
  Point { x: cos, y: sin } = direction(angle)
  points.map(p => Point { x: p.x * cos - p.y * sin, y: p.x * sin + p.y * cos })
}

pub fn moved(points: [Point], offset: Point) -> List<Point> { points.map(p => p.plus(offset)) }

// Calls `point_at` at `steps + 1` even places from `from` to `to`, and includes both ends.
pub fn trace_path(from: F64, to: F64, steps: Int, point_at: fn(F64) -> Point) -> List<Point> {
  List.filled_by(steps + 1, i => point_at(from + (to - from) * F64(i) / F64(steps)))
}

// How many straight steps it takes to follow an arc without straying more than `tolerance` from it.
// A straight line, whose `sweep` is zero, takes one.
pub fn steps_along(length: F64, sweep: F64, tolerance: F64) -> Int {
  (length * sweep.abs() / (8.0 * tolerance)).sqrt().ceil().to_int_clamped(1, 10_000)
}

// How far an outline may stray from the true curve. It's far finer than a scriber's line.
pub const outline_tolerance = 0.005

pub fn path_length(path: [Point]) -> F64 {
  var length = 0.0
  for i in 1..path.size { length += path[i - 1].distance_to(path[i]) }
  length
}

// The area inside an outline, whose last point joins its first.
pub fn area(outline: [Point]) -> F64 {
  var doubled = 0.0
  for i, point in outline {
    next = outline[(i + 1) % outline.size]
    doubled += point.x * next.y - next.x * point.y
  }

  doubled.abs() / 2.0
}

pub data Bounds { left: F64, bottom: F64, right: F64, top: F64 }

pub fn Bounds.of(points: [Point]) -> Bounds {
  far = F64.infinity()
  var bounds = Bounds { left: far, bottom: far, right: -far, top: -far }
  for point in points {
    bounds.left = min(bounds.left, point.x)
    bounds.bottom = min(bounds.bottom, point.y)
    bounds.right = max(bounds.right, point.x)
    bounds.top = max(bounds.top, point.y)
  }

  bounds
}

pub fn Bounds.width(self) -> F64 { @right - @left }
pub fn Bounds.height(self) -> F64 { @top - @bottom }
pub fn Bounds.corner(self) -> Point { Point { x: @left, y: @bottom } }

pub fn Bounds.center(self) -> Point {
  Point { x: (@left + @right) / 2.0, y: (@bottom + @top) / 2.0 }
}

test "a right triangle is measured" {
  triangle = [Point { x: 1.0, y: 2.0 }, Point { x: 5.0, y: 2.0 }, Point { x: 1.0, y: 5.0 }]
  expect path_length(triangle) == 9.0
  expect area(triangle) == 6.0
  expect Bounds.of(triangle) == Bounds { left: 1.0, bottom: 2.0, right: 5.0, top: 5.0 }
}

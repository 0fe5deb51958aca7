// Questions that claims and tests ask about an outline, whose last point joins its first.
//
// The page never calls these. They're slow and plain, and share nothing with the code that draws
// the pieces, so that they can judge it.
import ./geometry { Point }

// Whether the point is inside the outline, or no further than `tolerance` from it.
pub fn contains(outline: [Point], point: Point, tolerance: F64) -> Bool {
  // This counts the turns that the outline makes round the point, so a part that's covered twice is
  // inside too.
  var turns = 0
  var start = outline.last() else return false
  for end in outline {
    if start.y <= point.y < end.y and leftness(start, end, point) > 0.0 { turns += 1 }
    if end.y <= point.y < start.y and leftness(start, end, point) < 0.0 { turns -= 1 }
    start = end
  }

  if turns != 0 { return true }
  for end in outline {
    if distance_to_edge(point, start, end) <= tolerance { return true }
    start = end
  }

  false
}

// How far the point is from the nearest part of a path, which doesn't join up as an outline does.
pub fn distance_to_path(point: Point, path: [Point]) -> F64 {
  var least = F64.infinity()
  for i in 1..path.size {
    least = min(least, distance_to_edge(point, path[i - 1], path[i]))
  }

  least
}

fn distance_to_edge(point: Point, start: Point, end: Point) -> F64 {
  (run, rise) = (end.x - start.x, end.y - start.y)
  (x, y) = (point.x - start.x, point.y - start.y)
  squared = run * run + rise * rise
  along = if squared == 0.0 { 0.0 } else { ((x * run + y * rise) / squared).clamp(0.0, 1.0) }
  (x - along * run).hypot(y - along * rise)
}

// How near the two outlines' edges come, provided that they don't cross.
pub fn distance_between(a: [Point], b: [Point]) -> F64 {
  min(distance_from_corners(a, b), distance_from_corners(b, a))
}

fn distance_from_corners(corners: [Point], outline: [Point]) -> F64 {
  var least = F64.infinity()
  for i, start in outline {
    end = outline[(i + 1) % outline.size]
    length = start.distance_to(end)
    for point in corners {
      if (point.x - start.x).abs() > least + length or (point.y - start.y).abs() > least + length {
        continue
      }

      least = min(least, distance_to_edge(point, start, end))
    }
  }

  least
}

// Whether they'd need some of the same copper. Outlines that only touch may count too.
pub fn overlap(a: [Point], b: [Point]) -> Bool {
  for i, start in a {
    end = a[(i + 1) % a.size]
    (left, right) = (min(start.x, end.x), max(start.x, end.x))
    var from = b[b.size - 1]
    for to in b {
      if (from.x >= left or to.x >= left)
          and (from.x <= right or to.x <= right)
          and separates(start, end, from, to)
          and separates(from, to, start, end) {
        return true
      }

      from = to
    }
  }

  contains(a, b[0], 0.0) or contains(b, a[0], 0.0)
}

// Whether two of its edges cross, so that it would need some of its copper twice.
pub fn crosses_itself(outline: [Point]) -> Bool {
  for i, start in outline {
    end = outline[(i + 1) % outline.size]
    for j in 1..i {
      (from, to) = (outline[j - 1], outline[j])
      if separates(start, end, from, to) and separates(from, to, start, end) { return true }
    }
  }

  false
}

// Whether `a` and `b` are on opposite sides of the line through `start` and `end`, by more than a
// rounding error.
fn separates(start: Point, end: Point, a: Point, b: Point) -> Bool {
  (first, second) = (leftness(start, end, a), leftness(start, end, b))
  min(first, second) < -1e-9 and max(first, second) > 1e-9
}

fn leftness(start: Point, end: Point, point: Point) -> F64 {
  (end.x - start.x) * (point.y - start.y) - (end.y - start.y) * (point.x - start.x)
}

test "a bow tie crosses itself, wherever it starts, and a square doesn't" (start: u8) {
  corners = [(0.0, 0.0), (4.0, 0.0), (4.0, 4.0), (0.0, 4.0)].map(((x, y)) => Point { x, y })
  bow_tie = [0, 2, 1, 3]
  expect crosses_itself(List.filled_by(4, i => corners[bow_tie[(i + Int(start)) % 4]]))
  expect not crosses_itself(corners)
}

test "an L contains its arms and its edges, but not the corner between them" {
  ell = [(0.0, 0.0), (4.0, 0.0), (4.0, 1.0), (1.0, 1.0), (1.0, 4.0), (0.0, 4.0)].map(
    ((x, y)) => Point { x, y }
  )
  for outline in [ell, ell.reversed(), ell + ell] {
    expect [(3.0, 0.5), (0.5, 3.0), (0.5, 1.0), (4.0, 1.0), (2.0, 1.09)].all(
      ((x, y)) => contains(outline, Point { x, y }, 0.1)
    )
    expect not [(2.0, 2.0), (2.0, 1.11), (-1.0, 1.0), (5.0, 0.0)].any(
      ((x, y)) => contains(outline, Point { x, y }, 0.1)
    )
  }
}

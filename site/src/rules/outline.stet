// Questions that claims and tests ask about an outline, whose last point joins its first.
//
// The page never calls these. They're slow and plain, and share nothing with the code that draws
// the pieces, so that they can judge it.
import ./geometry { Point }

// Whether two of its edges cross, so that it would need some of its copper twice.
pub fn crosses_itself(outline: [Point]) -> Bool {
  for i, start in outline {
    end = outline[(i + 1) % outline.size]
    for j in 1..i {
      (from, to) = (outline[j - 1], outline[j])
      if separates(start, end, from, to) and separates(from, to, start, end) { return true }
    }
  }

  false
}

// Whether `a` and `b` are on opposite sides of the line through `start` and `end`, by more than a
// rounding error.
fn separates(start: Point, end: Point, a: Point, b: Point) -> Bool {
  (first, second) = (leftness(start, end, a), leftness(start, end, b))
  min(first, second) < -1e-9 and max(first, second) > 1e-9
}

fn leftness(start: Point, end: Point, point: Point) -> F64 {
  (end.x - start.x) * (point.y - start.y) - (end.y - start.y) * (point.x - start.x)
}

test "a bow tie crosses itself, wherever it starts, and a square doesn't" (start: u8) {
  corners = [(0.0, 0.0), (4.0, 0.0), (4.0, 4.0), (0.0, 4.0)].map(((x, y)) => Point { x, y })
  bow_tie = [0, 2, 1, 3]
  expect crosses_itself(List.filled_by(4, i => corners[bow_tie[(i + Int(start)) % 4]]))
  expect not crosses_itself(corners)
}

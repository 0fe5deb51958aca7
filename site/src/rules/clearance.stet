// Whether two pieces are far enough apart. This judges every layout before it's shown, so it shares
// nothing with the code that finds one.
import ./geometry { Bounds, Point }
import ./leeway { inset }

// An outline that's ready to be compared with many others.
pub type Border { corners: List<Point>, box: Bounds, run: Run }

// The outline has to run counterclockwise, as every blank does.
pub fn Border.of(outline: [Point]) -> Border {
  corners = shrunk(without_repeats(outline))
  Border { box: Bounds.of(corners), run: Run.along(corners + [corners[0]]), corners }
}

pub fn Border.is_clear_of(self, other: Border, gap: F64) -> Bool {
  if are_boxes_apart(@box, other.box, gap) { return true }
  @run.is_clear_of(other.run, gap) and not @surrounds(other) and not other.surrounds(self)
}

fn are_boxes_apart(a: Bounds, b: Bounds, gap: F64) -> Bool {
  max(max(a.left - b.right, b.left - a.right), max(a.bottom - b.top, b.bottom - a.top)) > gap
}

// The two borders don't cross, so one point tells.
fn Border.surrounds(self, other: Border) -> Bool {
  if other.box.left < @box.left or other.box.right > @box.right { return false }
  point = other.corners[0]
  var is_inside = false
  for i, a in @corners {
    b = @corners[(i + 1) % @corners.size]
    if (a.y <= point.y) != (b.y <= point.y) and is_left_of(point, a, b) == (a.y < b.y) {
      is_inside = not is_inside
    }
  }

  is_inside
}

// A circle ends where it began, and an allowance of 0 gives a corner twice.
fn without_repeats(outline: [Point]) -> List<Point> {
  var kept: List<Point> = [outline[0]]
  for point in outline {
    if not is_at(point, kept[kept.size - 1]) and not is_at(point, kept[0]) { kept.push(point) }
  }

  kept
}

fn is_at(a: Point, b: Point) -> Bool { (a.x - b.x).abs() + (a.y - b.y).abs() < 10.0 * inset }

fn shrunk(outline: [Point]) -> List<Point> {
  size = outline.size
  inward = List.filled_by(size, i => {
    Point { x, y } = outline[(i + 1) % size].minus(outline[i])
    Point { x: -y, y: x }.times(1.0 / (x * x + y * y).sqrt())
  })

  List.filled_by(size, i => {
    (a, b) = (inward[(i + size - 1) % size], inward[i])
    outline[i].plus(a.plus(b).times(inset / (1.0 + a.x * b.x + a.y * b.y)))
  })
}

// A stretch of an outline, which strays no more than `bulge` from the chord between its ends. Only
// a single edge has no halves.
type Run { start: Point, end: Point, bulge: F64, halves: List<Run> }

fn Run.along(path: [Point]) -> Run {
  (start, end) = (path[0], path[path.size - 1])
  if path.size == 2 { return Run { start, end, bulge: 0.0, halves: [] } }
  var bulge = 0.0
  for point in path { bulge = max(bulge, distance_to_edge(point, start, end)) }
  middle = path.size / 2
  Run { start, end, bulge, halves: [Run.along(path[..middle + 1]), Run.along(path[middle..])] }
}

fn Run.is_clear_of(self, other: Run, gap: F64) -> Bool {
  if distance_between(@start, @end, other.start, other.end) > gap + @bulge + other.bulge {
    return true
  }

  if not @halves.is_empty() and @bulge >= other.bulge {
    return @halves.all(half => half.is_clear_of(other, gap))
  }

  not other.halves.is_empty() and other.halves.all(half => @is_clear_of(half, gap))
}

// Between the edge from a to b, and the one from c to d.
fn distance_between(a: Point, b: Point, c: Point, d: Point) -> F64 {
  // Without the boxes, a rounding error could make two parts of one straight line seem to cross.
  if is_left_of(c, a, b) != is_left_of(d, a, b)
      and is_left_of(a, c, d) != is_left_of(b, c, d)
      and not are_boxes_apart(Bounds.of([a, b]), Bounds.of([c, d]), 0.0) {
    return 0.0
  }

  min(
    min(distance_to_edge(a, c, d), distance_to_edge(b, c, d)),
    min(distance_to_edge(c, a, b), distance_to_edge(d, a, b)),
  )
}

fn is_left_of(point: Point, start: Point, end: Point) -> Bool {
  (end.x - start.x) * (point.y - start.y) > (end.y - start.y) * (point.x - start.x)
}

fn distance_to_edge(point: Point, start: Point, end: Point) -> F64 {
  run = end.x - start.x
  rise = end.y - start.y
  squared = run * run + rise * rise
  reach = (point.x - start.x) * run + (point.y - start.y) * rise
  share = if reach <= 0.0 { 0.0 } else if reach >= squared { 1.0 } else { reach / squared }
  x = start.x + share * run - point.x
  y = start.y + share * rise - point.y
  (x * x + y * y).sqrt()
}

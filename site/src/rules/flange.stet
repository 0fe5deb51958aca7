// The line that's cut round a spout's root, which is the flange's width from the nearest point of
// it.
//
// Moving each point of the root straight out would tie loops wherever a hollow is tighter than the
// flange. So this finds where the cut crosses each of the spout's lines, which it does just once.
import ./band { Band }
import ./geometry { Point, outline_tolerance }

// `root` has a point on each of some evenly spaced lines, from the band's left side to its right.
// The cut ends on those two sides.
pub fn cut_line(band: Band, root: [Point], width: F64) -> List<Point> {
  flange = Flange { band, steps: F64(root.size - 1), width }
  (left, right) = (flange.crossing(0.0, root), flange.crossing(flange.steps, root))
  var path: List<Point> = [left.point]
  flange.follow(edit path, left, right, root)
  path
}

type Flange { band: Band, steps: F64, width: F64 }

// The cut crosses the line that's `step` steps from the left side at `point`. The part of the root
// that's nearest to that runs from its point `nearest` to the next.
type Crossing { step: F64, point: Point, nearest: Int }

// Takes the path on from one crossing to the other, by way of every whole step, and of more points
// wherever it bends. The root's nearest point only moves to the right as the cut does, so each half
// has only its own share of the root to search.
fn Flange.follow(self, edit path: List<Point>, from: Crossing, to: Crossing, root: [Point]) {
  (is_short, halfway) = (to.step - from.step <= 1.0, (from.step + to.step) / 2.0)
  middle = @crossing(if is_short { halfway } else { halfway.floor() }, root)
  if is_short and not strays(middle.point, from.point, to.point) {
    path.push(to.point)
    return
  }

  @follow(edit path, from, middle, root[..middle.nearest + 2])
  @follow(edit path, middle, to, root[middle.nearest..])
}

// Whether the point is too far from the straight line through `start` and `end`.
fn strays(point: Point, start: Point, end: Point) -> Bool {
  (run, off) = (end.minus(start), point.minus(start))
  (run.x * off.y - run.y * off.x).abs() > outline_tolerance * start.distance_to(end)
}

fn Flange.crossing(self, step: F64, root: [Point]) -> Crossing {
  // The root is turned so that this line of the spout is the y axis.
  across = step / @steps - 0.5
  moved = geometry.moved(root, @band.point(across, 0.0).times(-1.0))
  upright = geometry.turned(moved, @band.sweep() * across)

  var lowest = F64.infinity(), nearest = 0
  for i in 0..upright.size - 1 {
    up = lowest_near(upright[i], upright[i + 1], @width)
    if up < lowest {
      lowest = up
      nearest = i
    }
  }

  Crossing { step, point: @band.point(across, lowest), nearest }
}

// With no flange, a rounding error mustn't make a line miss its own point of the root.
const slack = 1e-9

// The lowest y on the y axis that's within `width` of an edge that runs from left to right. It's
// infinite if the axis doesn't come so near.
fn lowest_near(start: Point, end: Point, width: F64) -> F64 {
  var lowest = F64.infinity()
  for corner in [start, end] {
    if corner.x.abs() > width + slack { continue }
    lowest = min(lowest, corner.y - max(0.0, width * width - corner.x * corner.x).sqrt())
  }

  run = end.minus(start)
  below = start.plus(Point { x: run.y, y: -run.x }.times(width / start.distance_to(end)))
  if below.x <= 0.0 < below.x + run.x { lowest = min(lowest, below.y - below.x * run.y / run.x) }
  lowest
}

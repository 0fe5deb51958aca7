// The parts of a diagram that show where offsets are measured from, and where they land.
import ../drawing/frame { Frame }
import ../rules/geometry { Bounds, Point }

// A center line up the y axis, and a baseline across it, a little longer than the outline.
pub view Axes(frame: Frame, outline: [Point], baseline: F64) {
  live bounds = Bounds.of(outline.map(point => frame.at(point)))
  live origin = frame.at(Point { x: 0.0, y: baseline })

  <path
    class="rule axis"
    d="M{@origin.x} {@bounds.bottom - 10.0} V{@bounds.top + 10.0} M{@bounds.left - 16.0} {@origin.y} H{@bounds.right + 16.0}"
  />
}

// Where a mark's number goes.
pub type Beside = above | below | away_from(Point)

// A dot at each point and at its mirror image. Those on the right are numbered.
pub view Marks(frame: Frame, points: [Point], beside: Beside) {
  live dots = points.map(point => frame.at(point))
  live labels = @dots.map(dot => dot.plus(heading(beside, dot, frame).times(13.0)))

  <g class="marks">
    for i, dot in @dots key i {
      <circle cx={dot.x} cy={dot.y} r="2.2"/>
      <circle cx={2.0 * frame.origin.x - dot.x} cy={dot.y} r="2.2"/>
    }
    for i in uncrowded(@labels) { <text x={@labels[i].x} y={@labels[i].y}>{i}</text> }
  </g>
}

fn heading(beside: Beside, dot: Point, frame: Frame) -> Point {
  match beside {
    :above => Point { x: 0.0, y: -1.0 }
    :below => Point { x: 0.0, y: 1.0 }
    :away_from(point) => dot.minus(frame.at(point)).times(1.0 / dot.distance_to(frame.at(point)))
  }
}

// The labels that there's room for. The first and the last matter most.
fn uncrowded(labels: [Point]) -> List<Int> {
  var chosen: List<Int> = [0]
  for i in reverse 1..labels.size {
    if chosen.all(other => labels[other].distance_to(labels[i]) >= 16.0) { chosen.push(i) }
  }

  chosen
}

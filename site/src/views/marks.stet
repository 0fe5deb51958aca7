// The parts of a diagram that show where offsets are measured from, and where they land.
import ../drawing/frame { Frame }
import ../rules/geometry { Bounds, Point }

// A center line up the y axis, and a baseline across it, a little longer than the outline.
pub view Axes(frame: Frame, outline: [Point], baseline: F64) {
  live bounds = Bounds.of(outline.map(point => frame.at(point)))
  live origin = frame.at(Point { x: 0.0, y: baseline })

  <path
    class="rule axis"
    d="M{@origin.x} {@bounds.bottom - 10.0} V{@bounds.top + 10.0} M{@bounds.left - 16.0} {@origin.y} H{@bounds.right + 16.0}"
  />
}

// A dot at each point and its mirror image. Their numbers go `beside` the ones on the right.
pub view Marks(frame: Frame, points: [Point], beside: Point) {
  live dots = points.map(point => frame.at(point))

  <g class="marks">
    for i, dot in @dots key i {
      <circle cx={dot.x} cy={dot.y} r="2.2"/>
      <circle cx={2.0 * frame.origin.x - dot.x} cy={dot.y} r="2.2"/>
    }
    for i in numbered(@dots) {
      <text x={@dots[i].x + beside.x} y={@dots[i].y + beside.y}>{i}</text>
    }
  </g>
}

// Where dots are crowded, only some have room for a number.
fn numbered(dots: [Point]) -> List<Int> {
  var chosen = List<Int>()
  for i, dot in dots {
    if chosen.all(other => dots[other].distance_to(dot) >= 19.0) { chosen.push(i) }
  }

  chosen
}

pub const above = Point { x: 0.0, y: -12.0 }
pub const below = Point { x: 0.0, y: 13.0 }
pub const to_the_right = Point { x: 13.0, y: 0.0 }

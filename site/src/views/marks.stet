// The parts of a diagram that show where offsets are measured from, and where they land.
import ../drawing/frame { Frame }
import ../rules/geometry { Bounds, Point }
import ../rules/spout { Fitted }

// A center line up the y axis, and a baseline across it, a little longer than the outline.
pub view Axes(frame: Frame, outline: [Point], baseline: F64) {
  live bounds = Bounds.of(outline.map(point => frame.at(point)))
  live origin = frame.at(Point { x: 0.0, y: baseline })

  <path
    class="rule axis"
    d="M{@origin.x} {@bounds.bottom - 10.0} V{@bounds.top + 10.0} M{@bounds.left - 16.0} {@origin.y} H{@bounds.right + 16.0}"
  />
}

// Which way a mark's number lies from it. With `away_from_each`, each mark has a point of its own.
pub type Beside = above | away_from(Point) | away_from_each(List<Point>)

// A dot at each point and at its mirror image. Those on the right are numbered, past the
// `allowance` that lies beyond them and clear of the `blank`. Beyond an edge that's aslant, the
// copper may reach up to `overhang` further.
pub view Marks(
  frame: Frame,
  points: [Point],
  beside: Beside,
  blank: [Point],
  allowance: F64 = 0.0,
  overhang: F64 = 0.0,
) {
  live dots = points.map(point => frame.at(point))
  live copper = blank.map(point => frame.at(point))
  live labels = uncrowded(
    List.filled_by(
      @dots.size,
      i => label_for(
        i,
        @dots[i],
        heading(beside, i, @dots[i], frame),
        allowance * frame.scale,
        overhang * frame.scale,
        @copper,
      ),
    )
  )

  <g class="marks">
    for label in @labels {
      if label.distance > leader_distance {
        (from, to) = (label.dot, label.along(label.distance - 8.0))
        <line x1={from.x} y1={from.y} x2={to.x} y2={to.y}/>
      }
    }
    for i, dot in @dots key i {
      <circle cx={dot.x} cy={dot.y} r="2.2"/>
      <circle cx={2.0 * frame.origin.x - dot.x} cy={dot.y} r="2.2"/>
    }
    for label in @labels {
      <text x={label.center().x} y={label.center().y}>{label.number}</text>
    }
  </g>
}

// How much further than its own width a spout's flange can reach along one of its lines. It's no
// further from the tip than it is past the longest of them.
pub fn flange_overhang(fitted: Fitted) -> F64 {
  lengths = fitted.lines.map(line => line.length())
  (lengths.max() else panic("a spout has lines")) - (lengths.min() else panic("a spout has lines"))
}

fn heading(beside: Beside, number: Int, dot: Point, frame: Frame) -> Point {
  from = match beside {
    :above => return Point { x: 0.0, y: -1.0 }
    :away_from(point) => frame.at(point)
    :away_from_each(points) => frame.at(points[number])
  }

  dot.minus(from).times(1.0 / dot.distance_to(from))
}

// A mark's number, `distance` from its dot. This is all in the picture's units.
data Label { key number: Int, dot: Point, heading: Point, distance: F64 }

fn Label.along(self, distance: F64) -> Point { @dot.plus(@heading.times(distance)) }
fn Label.center(self) -> Point { @along(@distance) }

// How far past the allowance a number may go.
const least_gap = 13.0
const most_gap = 61.0

// A number that's further than this from its dot gets a line to it.
const leader_distance = 18.0

// Half the room that two digits and their halo take on a phone, where style.css makes them largest.
const half_label = Point { x: 10.0, y: 9.5 }

// Where the edge is aslant, the number has to go further out. In the eye of a ring that's nearly
// closed, there may be no room for it at all.
fn label_for(
  number: Int,
  dot: Point,
  heading: Point,
  allowance: F64,
  overhang: F64,
  copper: [Point],
) -> Label? {
  var gap = least_gap
  while gap <= overhang + most_gap {
    label = Label { number, dot, heading, distance: allowance + gap }
    if is_clear(label.center(), copper) { return label }
    gap += 2.0
  }

  none
}

// No edge of the copper passes through a label that's here, and they don't wind round it either.
fn is_clear(center: Point, copper: [Point]) -> Bool {
  var turns = 0
  for i, corner in copper {
    (a, b) = (corner.minus(center), copper[(i + 1) % copper.size].minus(center))
    if min(a.y, b.y) > half_label.y or max(a.y, b.y) < -half_label.y { continue }
    cross = a.x * b.y - a.y * b.x
    if min(a.x, b.x) <= half_label.x
        and max(a.x, b.x) >= -half_label.x
        and cross.abs() <= half_label.x * (b.y - a.y).abs() + half_label.y * (b.x - a.x).abs() {
      return false
    }

    if a.y <= 0.0 < b.y and cross > 0.0 { turns += 1 }
    if b.y <= 0.0 < a.y and cross < 0.0 { turns -= 1 }
  }

  turns == 0
}

// The labels that there's room for. The first and the last matter most.
fn uncrowded(labels: [Label?]) -> List<Label> {
  var chosen = List<Label>()
  for found in labels[..1] + labels[1..].reversed() {
    label = found else continue
    if chosen.all(other => other.center().distance_to(label.center()) >= 16.0) {
      chosen.push(label)
    }
  }

  chosen
}

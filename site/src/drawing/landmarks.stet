// The points of a pattern by which it's placed on a sheet, and where its number goes.
import ../rules/geometry { Bounds, Point }
import ../rules/parts { Part }
import ../rules/plan { Plan }
import ../rules/spout

pub data Landmark { name: Text, point: Point }

// What a piece is placed by. Its `corners` are those of its blank, at the base edge or the root.
// `corner_and_middle` is the left one and the middle of the opposite edge, for a ring or a sliver,
// whose corners are close together.
pub type Guide = center_line | corners | corner_and_middle

// A table gives tenths, so it may put a point this far from its place.
const rounding = 0.0708

// The smith allows half a millimeter, and the file's own rounding takes a little of that.
const most_drift = 0.49

// The center line if it will do wherever the piece lies, or else the steadier of the others.
pub fn guide_for(part: Part, plan: Plan) -> Guide {
  if drift(:center_line, part, plan) <= most_drift { return :center_line }
  if drift(:corners, part, plan) <= drift(:corner_and_middle, part, plan) {
    :corners
  } else {
    :corner_and_middle
  }
}

// How far the rounding could move any of the blank. It shifts the piece, and also swings it about
// one landmark by moving the other.
fn drift(guide: Guide, part: Part, plan: Plan) -> F64 {
  [first, second] = landmarks_of(guide, part, plan).map(mark => mark.point) else return rounding
  var reach = 0.0
  for point in part.piece.blank {
    reach = max(reach, max(point.distance_to(first), point.distance_to(second)))
  }

  rounding + 2.0 * rounding * reach / first.distance_to(second)
}

pub fn landmarks_of(guide: Guide, part: Part, plan: Plan) -> List<Landmark> {
  left = Landmark { name: "Left corner", point: part.piece.blank[0] }
  match guide {
    :center_line => center_line(part, plan)
    :corners => [
      left,
      Landmark { name: "Right corner", point: Point { ..left.point, x: -left.point.x } },
    ]
    :corner_and_middle if part.kind == :body => {
      top = plan.wall.slant() + plan.order.allowances.rim
      [left, Landmark { name: "Rim's middle", point: Point { x: 0.0, y: top } }]
    }
    :corner_and_middle => [left, center_line(part, plan)[1]]
  }
}

// A base's center, or the two ends of the center line, on the finished outline.
fn center_line(part: Part, plan: Plan) -> List<Landmark> {
  origin = Point { x: 0.0, y: 0.0 }
  match part.kind {
    :base => [Landmark { name: "Center", point: origin }]
    :body => [
      Landmark { name: "Base edge", point: origin },
      Landmark { name: "Mouth", point: Point { x: 0.0, y: plan.wall.slant() } },
    ]
    :spout => {
      fitted = plan.spout else panic("only a fitted spout is a part")
      [
        Landmark { name: "Root", point: fitted.root_edge[spout.steps / 2] },
        Landmark { name: "Tip", point: fitted.tip_edge[spout.steps / 2] },
      ]
    }
  }
}

// A place on the piece's center line, and roughly how wide the copper is there.
pub data NumberRoom { center: Point, size: F64 }

// `hole` is empty if the piece has none. Otherwise the number goes on the roomier side of it.
pub fn number_room(part: Part, plan: Plan, hole: [Point]) -> NumberRoom {
  line = Bounds.of(center_line(part, plan).map(mark => mark.point))
  var low = line.bottom, high = line.top
  if not hole.is_empty() {
    opening = Bounds.of(hole)
    if high - opening.top >= opening.bottom - low {
      low = opening.top
    } else {
      high = opening.bottom
    }
  }

  width = Bounds.of(part.piece.blank).width()
  NumberRoom {
    center: Point { x: 0.0, y: (low + high) / 2.0 },
    size: if part.kind == :base { width } else { min(width, line.height()) },
  }
}

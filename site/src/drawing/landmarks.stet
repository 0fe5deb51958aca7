// The points of a pattern by which it's placed on a sheet, and where its number goes.
import ../rules/geometry { Bounds, Point }
import ../rules/plan { Part, Plan }
import ../rules/spout

pub data Landmark { name: Text, point: Point }

// A base's center, or the two ends of the center line, on the finished outline.
pub fn landmarks_of(part: Part, plan: Plan) -> List<Landmark> {
  origin = Point { x: 0.0, y: 0.0 }
  match part.kind {
    :base => [Landmark { name: "Center", point: origin }]
    :body => [
      Landmark { name: "Base edge", point: origin },
      Landmark { name: "Mouth", point: Point { x: 0.0, y: plan.wall.slant() } },
    ]
    :spout => {
      fitted = plan.spout else panic("only a fitted spout is a part")
      [
        Landmark { name: "Root", point: fitted.root_edge[spout.steps / 2] },
        Landmark { name: "Tip", point: fitted.tip_edge[spout.steps / 2] },
      ]
    }
  }
}

// A place on the piece's center line, and roughly how wide the copper is there.
pub data NumberRoom { center: Point, size: F64 }

// `hole` is empty if the piece has none. Otherwise the number goes on the roomier side of it.
pub fn number_room(part: Part, plan: Plan, hole: [Point]) -> NumberRoom {
  line = Bounds.of(landmarks_of(part, plan).map(mark => mark.point))
  var low = line.bottom, high = line.top
  if not hole.is_empty() {
    opening = Bounds.of(hole)
    if high - opening.top >= opening.bottom - low {
      low = opening.top
    } else {
      high = opening.bottom
    }
  }

  width = Bounds.of(part.piece.blank).width()
  NumberRoom {
    center: Point { x: 0.0, y: (low + high) / 2.0 },
    size: if part.kind == :base { width } else { min(width, line.height()) },
  }
}

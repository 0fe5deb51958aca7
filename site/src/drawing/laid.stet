// A piece's outlines, once it's been put in its place in a drawing or a file.
import ../rules/cutting { Spot }
import ../rules/geometry { Point }
import ../rules/parts { Part, part_of }
import ../rules/plan { Plan }

// `hole` is empty unless this is the panel that has the spout.
pub data Laid { net: List<Point>, blank: List<Point>, hole: List<Point> }

// One piece of a batch, as it lies on its sheet.
pub fn lay_at(spot: Spot, parts: [Part], plan: Plan) -> Laid {
  Laid {
    net: spot.lay(part_of(parts, spot.kind).piece.net),
    blank: spot.blank(parts),
    hole: spot.lay(hole_of(spot, plan)),
  }
}

pub fn hole_of(spot: Spot, plan: Plan) -> List<Point> {
  if spot.has_hole and plan.spout is some(fitted) { fitted.hole } else { [] }
}

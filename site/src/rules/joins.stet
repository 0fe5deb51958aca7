// The edges that are joined, and how well they match.
import math { tau }
import ./geometry { path_length }
import ./parts { Part, part_of }
import ./piece { Piece }
import ./plan { Plan }

// Two edges that meet. Each is measured along its own flat outline, before allowances. `on_pot` is
// how long the join is on the finished pot, which shows up two edges that are wrong alike.
pub data Join { name: Text, first: F64, second: F64, on_pot: F64 }

pub fn Join.mismatch(self) -> F64 {
  max(max(@first, @second), @on_pot) - min(min(@first, @second), @on_pot)
}

// These are measured on the very outlines that are drawn and downloaded.
pub fn joins_of(plan: Plan) -> List<Join> { joins_between(plan.parts(), plan) }

fn joins_between(parts: [Part], plan: Plan) -> List<Join> {
  (body, base) = (part_of(parts, :body), part_of(parts, :base))
  var joins: List<Join> = [
    Join {
      name: "Body to base",
      first: path_length(body.piece.foot()) * F64(body.count),
      second: path_length(base.piece.foot()),
      on_pot: tau * plan.wall.base_radius,
    },
    side_seam("Body seam", body.piece, plan.pot.slant()),
  ]
  if plan.spout is some(fitted) {
    tube = part_of(parts, :spout).piece
    joins.push(Join {
      name: "Spout to hole",
      first: path_length(tube.foot()),
      second: path_length(fitted.hole),
      on_pot: fitted.root_length(),
    })

    joins.push(side_seam("Spout seam", tube, fitted.lines[0].length()))
  }

  joins
}

fn side_seam(name: Str, shape: Piece, on_pot: F64) -> Join {
  Join { name, first: shape.left_side(), second: shape.right_side(), on_pot }
}

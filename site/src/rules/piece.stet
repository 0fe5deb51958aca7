// The shape of a piece of copper, with and without its allowances.
import math
import ./band { Band }
import ./geometry { Point }
import ./pot { Span }
import ./wall { Thickness, Wall }

pub const max_allowance = 50.0

pub type Allowance = F64 where 0.0 <= it <= max_allowance

// `seam` goes on both sides of every seam, `flange` round the base and the spout's root, and `rim`
// on the mouth. `snip` comes off each panel's two corners at the mouth.
pub data Allowances { seam: Allowance, flange: Allowance, rim: Allowance, snip: Allowance }

// `net` is the outline that the finished pot has, and `blank` is the one that's cut.
// The first `foot_size` points of `net` are the edge that's joined to a piece of another kind.
pub data Piece { net: List<Point>, foot_size: Int, blank: List<Point> }

// A panel's base edge, a spout's root, or all the way round the base.
pub fn Piece.foot(self) -> [Point] { @net[..@foot_size] }

// The lengths of the straight sides that rise from each end of the foot.
pub fn Piece.left_side(self) -> F64 { @net[0].distance_to(@net[@net.size - 1]) }
pub fn Piece.right_side(self) -> F64 { @net[@foot_size - 1].distance_to(@net[@foot_size]) }

pub fn rectangle(width: F64, height: F64) -> List<Point> {
  half = width / 2.0
  [
    Point { x: -half, y: 0.0 }, Point { x: half, y: 0.0 },
    Point { x: half, y: height }, Point { x: -half, y: height },
  ]
}

pub fn panel(band: Band, allowances: Allowances) -> Piece {
  // A straight panel is as large as its band, and its blank goes all round it.
  claim if band.is_straight() and 0.01 <= band.base_length <= 1e4 and 1.0 <= band.slant <= 1e4 {
    is_rectangle(result.net)
      and is_rectangle(result.blank)
      and (result.net[2].x - result.net[0].x - band.base_length).abs() <= 1e-9
      and result.net[0].y == 0.0
      and result.net[2].y == band.slant
      and every point in result.net {
        result.blank[0].x <= point.x <= result.blank[2].x
          and result.blank[0].y <= point.y <= result.blank[2].y
      }
  }

  Allowances { seam, rim, .. } = allowances
  if band.is_straight() {
    return Piece {
      net: rectangle(band.base_length, band.slant),
      foot_size: 2,
      blank: rectangle(band.base_length + 2.0 * seam, band.slant + rim),
    }
  }

  base_edge = band.arc(0.0)
  Piece {
    net: base_edge + band.arc(band.slant).reversed(),
    foot_size: base_edge.size,
    blank: band.extended(base_edge, seam)
      + band.extended(band.arc(band.slant + rim), seam).reversed(),
  }
}

pub fn disc(radius: F64, flange: Allowance) -> Piece {
  net = circle(radius)
  Piece { net, foot_size: net.size, blank: circle(radius + flange) }
}

fn circle(radius: F64) -> List<Point> {
  quarter = math.tau / 4.0
  steps = 4 * geometry.steps_along(radius * quarter, quarter, geometry.outline_tolerance)
  geometry.trace_path(0.0, math.tau, steps, angle => geometry.direction(angle).times(radius))
}

// Four corners, joined by two level sides and two upright ones, with no rounding error at all.
pub spec fn is_rectangle(outline: [Point]) -> Bool {
  outline.size == 4
    and identical(outline[0].y, outline[1].y)
    and identical(outline[1].x, outline[2].x)
    and identical(outline[2].y, outline[3].y)
    and identical(outline[3].x, outline[0].x)
}

// Equal top and bottom diameters give a true rectangle, however many panels there are.
pub proof fn equal_ends_give_rectangles(
  diameter: Span,
  height: Span,
  thickness: Thickness,
  count: Int,
  allowances: Allowances,
) {
  require 1 <= count <= 1000

  spec body =
    panel(Wall.around(diameter, diameter, height, thickness).unrolled().divided(count), allowances)
  claim is_rectangle(body.net) and is_rectangle(body.blank)
}

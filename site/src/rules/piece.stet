// The shape of a piece of copper, with and without its allowances.
import math
import ./band { Band }
import ./geometry { Point }
import ./pot { Span }
import ./snip
import ./wall { Thickness, Wall }

pub const max_allowance = 50.0

pub type Allowance = F64 where 0.0 <= it <= max_allowance

// `seam` goes on both sides of every seam, `flange` round the base and the spout's root, and `rim`
// on the mouth. `snip` comes off each panel's two corners at the mouth.
pub data Allowances { seam: Allowance, flange: Allowance, rim: Allowance, snip: Allowance }

// `net` is the outline that the finished pot has, and `blank` is the one that's cut.
// The first `foot_size` points of `net` are the edge that's joined to a piece of another kind.
pub data Piece { net: List<Point>, foot_size: Int, blank: List<Point> }

// A panel's base edge, a spout's root, or all the way round the base.
pub fn Piece.foot(self) -> [Point] { @net[..@foot_size] }

// The lengths of the straight sides that rise from each end of the foot.
pub fn Piece.left_side(self) -> F64 { @net[0].distance_to(@net[@net.size - 1]) }
pub fn Piece.right_side(self) -> F64 { @net[@foot_size - 1].distance_to(@net[@foot_size]) }

pub fn rectangle(width: F64, height: F64) -> List<Point> {
  half = width / 2.0
  [
    Point { x: -half, y: 0.0 }, Point { x: half, y: 0.0 },
    Point { x: half, y: height }, Point { x: -half, y: height },
  ]
}

// The band with its allowances, less any snip from both its upper corners.
fn straight_blank(band: Band, allowances: Allowances) -> List<Point> {
  require band.is_straight()
  spec snipped = snip.size_for(band, allowances)
  claim if band.is_within_bounds() {
    (if snipped == 0.0 { is_rectangle(result) } else { is_snipped_rectangle(result) })
      and result[0].y == 0.0
      and result[0].x == -result[2].x
      and result[2].x >= band.base_length / 2.0
      and result[3].y >= band.slant
  }

  claim if band.is_within_bounds() and snipped > 0.0 {
    (result[3].y - result[2].y - snipped).abs() <= 1e-9
      and (result[2].x - result[3].x - snipped).abs() <= 1e-9
      and band.base_length / 2.0 + band.slant <= result[2].x + result[2].y + 5e-7
      and band.base_length / 2.0 + band.slant <= result[3].x + result[3].y + 5e-7
  }

  (width, height) = (band.base_length + 2.0 * allowances.seam, band.slant + allowances.rim)
  size = snip.size_for(band, allowances)
  if size == 0.0 { return rectangle(width, height) }
  half = width / 2.0
  (inner, shoulder) = (half - size, height - size)
  [
    Point { x: -half, y: 0.0 }, Point { x: half, y: 0.0 },
    Point { x: half, y: shoulder }, Point { x: inner, y: height },
    Point { x: -inner, y: height }, Point { x: -half, y: shoulder },
  ]
}

pub fn panel(band: Band, allowances: Allowances) -> Piece {
  // A straight panel is as large as its band, and its blank goes all round it.
  claim if band.is_straight() and band.is_within_bounds() {
    is_rectangle(result.net)
      and is_squared_off(result.blank, allowances)
      and (result.net[2].x - result.net[0].x - band.base_length).abs() <= 1e-9
      and result.net[0].y == 0.0
      and result.net[2].y == band.slant
      and every point in result.net { is_within(result.blank, point) }
  }

  // Where there's room for the snip that was asked for, that's how far its marks are from the
  // corner.
  claim if band.is_straight()
      and band.is_within_bounds()
      and 0.0 < allowances.snip <= allowances.seam + allowances.rim
      and allowances.snip + 0.001 <= band.slant + allowances.rim
      and allowances.snip + 0.001 <= band.base_length / 2.0 + allowances.seam {
    is_snipped_rectangle(result.blank)
      and (result.blank[3].y - result.blank[2].y - allowances.snip).abs() <= 1e-9
      and (result.blank[2].x - result.blank[3].x - allowances.snip).abs() <= 1e-9
  }

  if band.is_straight() {
    return Piece {
      net: rectangle(band.base_length, band.slant),
      foot_size: 2,
      blank: straight_blank(band, allowances),
    }
  }

  base_edge = band.arc(0.0)
  Piece {
    net: base_edge + band.arc(band.slant).reversed(),
    foot_size: base_edge.size,
    blank: band.extended(base_edge, allowances.seam) + snip.top_edge(band, allowances),
  }
}

pub fn disc(radius: F64, flange: Allowance) -> Piece {
  net = circle(radius)
  Piece { net, foot_size: net.size, blank: circle(radius + flange) }
}

fn circle(radius: F64) -> List<Point> {
  quarter = math.tau / 4.0
  steps = 4 * geometry.steps_along(radius * quarter, quarter, geometry.outline_tolerance)
  geometry.trace_path(0.0, math.tau, steps, angle => geometry.direction(angle).times(radius))
}

// Four corners, joined by two level sides and two upright ones, with no rounding error at all.
pub spec fn is_rectangle(outline: [Point]) -> Bool {
  outline.size == 4
    and identical(outline[0].y, outline[1].y)
    and identical(outline[1].x, outline[2].x)
    and identical(outline[2].y, outline[3].y)
    and identical(outline[3].x, outline[0].x)
}

// The same, but with its two upper corners cut off alike. Some of every side is left.
spec fn is_snipped_rectangle(outline: [Point]) -> Bool {
  outline.size == 6
    and identical(outline[0].y, outline[1].y)
    and identical(outline[1].x, outline[2].x)
    and identical(outline[3].y, outline[4].y)
    and identical(outline[5].x, outline[0].x)
    and outline[5].y == outline[2].y
    and outline[5].x == -outline[2].x
    and outline[4].x == -outline[3].x
    and outline[1].y < outline[2].y <= outline[3].y
    and outline[4].x < outline[3].x <= outline[2].x
}

// A true rectangle, which may have lost its corners at the mouth only if a snip was asked for.
pub spec fn is_squared_off(blank: [Point], allowances: Allowances) -> Bool {
  is_rectangle(blank) or (allowances.snip > 0.0 and is_snipped_rectangle(blank))
}

// The point is on a blank that's squared off, or within a millionth of a millimeter of its snips.
spec fn is_within(blank: [Point], point: Point) -> Bool {
  blank[0].x <= point.x <= blank[2].x
    and blank[0].y <= point.y <= blank[3].y
    and (blank.size == 4
      or point.x.abs() + point.y <= min(blank[2].x + blank[2].y, blank[3].x + blank[3].y) + 1e-6)
}

// Equal top and bottom diameters give a true rectangle, however many panels there are.
pub proof fn equal_ends_give_rectangles(
  diameter: Span,
  height: Span,
  thickness: Thickness,
  count: Int,
  allowances: Allowances,
) {
  require 1 <= count <= 1000

  spec body =
    panel(Wall.around(diameter, diameter, height, thickness).unrolled().divided(count), allowances)
  claim is_rectangle(body.net) and is_squared_off(body.blank, allowances)
}

// Snipping off a panel's two corners at the mouth. It's worked out for the right one, and the left
// is its mirror image.
import ./band { Band }
import ./geometry { Point }
import ./piece { Allowance, Allowances }

// Why a panel has no room for a snip. It would cut into the finished outline, or else a mark would
// reach the base edge or the middle of the mouth.
pub type Clash = cuts_body | outruns_edge

// A rounding error mustn't decide about a snip that exactly reaches a corner.
const slack = 1e-7

pub fn clash(band: Band, allowances: Allowances, size: F64) -> Clash? {
  if size == 0.0 { return none }
  Allowances { seam, rim, .. } = allowances
  top = band.slant + rim
  if size + slack > top or size + slack > seam + band.length_at(top) / 2.0 { return :outruns_edge }

  // The finished outline comes nearest to the cut at its own corner.
  cuts_body = if band.is_straight() {
    size > seam + rim + slack
  } else {
    SnipLine.of(band, allowances, size).takes(band.point(0.5, band.slant))
  }

  if cuts_body { :cuts_body } else { none }
}

// The snip that the panel gets.
pub fn size_for(band: Band, allowances: Allowances) -> Allowance {
  // It never clashes, and it's the one that was asked for unless that would.
  claim clash(band, allowances, result) is none and result <= allowances.snip
  claim if clash(band, allowances, allowances.snip) is none { result == allowances.snip }

  // No whole tenth that there's room for is passed over.
  claim every tenths in 1..=500 {
    F64(tenths) / 10.0 <= result or not will_do(band, allowances, tenths)
  }

  // On a straight panel, it takes only allowance, and leaves some of the side and of the mouth.
  claim if band.is_straight() and band.is_within_bounds() and result > 0.0 {
    result <= allowances.seam + allowances.rim + 2e-7
      and result + 9e-8 <= band.slant + allowances.rim
      and result + 9e-8 <= band.base_length / 2.0 + allowances.seam
  }

  if clash(band, allowances, allowances.snip) is none { return allowances.snip }

  // The card gives a length to a tenth, and it has to describe the very snip that's drawn.
  for tenths in reverse 1..=500 {
    invariant every larger in tenths + 1..=500 { not will_do(band, allowances, larger) }

    size = F64(tenths) / 10.0
    if size < allowances.snip and clash(band, allowances, size) is none { return size }
  }

  0.0
}

// A snip of so many tenths is less than the one that was asked for, and there's room for it.
spec fn will_do(band: Band, allowances: Allowances, tenths: Int) -> Bool {
  F64(tenths) / 10.0 < allowances.snip and clash(band, allowances, F64(tenths) / 10.0) is none
}

// The straight cut between a snip's two marks.
pub data SnipLine { on_side: Point, on_mouth: Point }

pub fn SnipLine.of(band: Band, allowances: Allowances, size: F64) -> SnipLine {
  Allowances { seam, rim, .. } = allowances
  top = band.slant + rim
  SnipLine {
    on_side: band.past_right_side(seam, top - size),
    // The mouth's edge runs straight across the seam's allowance, and then round the rim's arc.
    on_mouth: if size <= seam {
      band.past_right_side(seam - size, top)
    } else {
      band.point(0.5 - (size - seam) / band.length_at(top), top)
    },
  }
}

// Whether this point of the corner comes off with it.
pub fn SnipLine.takes(self, point: Point) -> Bool { @outwardness(point) > slack }

// This is positive on the corner's side of the cut, and grows with the distance from it.
fn SnipLine.outwardness(self, point: Point) -> F64 {
  (along, aside) = (@on_mouth.minus(@on_side), point.minus(@on_side))
  aside.x * along.y - aside.y * along.x
}

// The top of a tapered panel's blank, from the right side to the left.
pub fn top_edge(band: Band, allowances: Allowances) -> List<Point> {
  top = band.slant + allowances.rim
  edge = band.extended(band.arc(top), allowances.seam).reversed()
  size = size_for(band, allowances)
  if size == 0.0 { return edge }

  // After the corner, the edge has the arc's points at even steps.
  step = band.length_at(top) / F64(edge.size - 3)
  middle = edge.size / 2
  var passed = 1
  while passed < middle and allowances.seam + F64(passed - 1) * step <= size { passed += 1 }

  right = cut_across(SnipLine.of(band, allowances, size), edge[..passed]) + edge[passed..middle]
  right + [edge[middle]] + right.reversed().map(point => Point { x: -point.x, y: point.y })
}

// The outline from one mark to the other. `edge` is the mouth's, from the corner up to its mark.
// Round a very small mouth it curls back across the cut, which then ends where it leaves the
// copper.
fn cut_across(line: SnipLine, edge: [Point]) -> List<Point> {
  for i in 1..edge.size {
    (before, after) = (line.outwardness(edge[i - 1]), line.outwardness(edge[i]))
    if before >= 0.0 > after {
      end = edge[i - 1].plus(edge[i].minus(edge[i - 1]).times(before / (before - after)))
      return [line.on_side, end] + edge[i..] + [line.on_mouth]
    }
  }

  [line.on_side, line.on_mouth]
}

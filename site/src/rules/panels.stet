// Dividing a body into the fewest equal panels that each fit the sheet.
import math { pi, tau }
import ./band { Band }
import ./piece { Allowances }
import ./sheet { Placement, Sheet }
import ./snip

// Panels get narrower but no shorter, so a wall that's too tall for the sheet never fits, and the
// search has to stop somewhere.
pub const max_panels = 100

pub type Count = Int where 1 <= it <= max_panels

pub data Division { count: Count, placement: Placement }

pub fn divide(body: Band, allowances: Allowances, sheet: Sheet) -> Division? {
  claim match result {
    some(division) => identical(
      place_panel(body, division.count, allowances, sheet),
      some(division.placement),
    ) and every fewer in 1..division.count { place_panel(body, fewer, allowances, sheet) is none }
    none => every count in 1..=max_panels { place_panel(body, count, allowances, sheet) is none }
  }

  // The same in terms of has_place, which is the same either way round.
  claim match result {
    some(division) => has_place(body, division.count, allowances, sheet)
      and every fewer in 1..division.count { not has_place(body, fewer, allowances, sheet) }
    none => every count in 1..=max_panels { not has_place(body, count, allowances, sheet) }
  }

  // Nobody is told to cut a panel that hangs over the edge of their sheet.
  claim if result is some(division) {
    sheet.holds(piece.panel(body.divided(division.count), allowances).blank, division.placement)
  }

  for count in 1..=max_panels {
    if place_panel(body, count, allowances, sheet) is some(placement) {
      return Division { count, placement }
    }
  }

  none
}

// Which side of the sheet is called its length doesn't change the count of panels.
pub proof fn divided_alike_either_way_round(body: Band, allowances: Allowances, sheet: Sheet) {
  claim if divide(body, allowances, sheet) returns one_way
      and divide(body, allowances, sheet.swapped()) returns other_way {
    one_way?.count == other_way?.count
  }
}

// Whether each of this many panels can be cut from the sheet.
spec fn has_place(body: Band, count: Count, allowances: Allowances, sheet: Sheet) -> Bool {
  band = body.divided(count)
  not seams_collide(band, allowances) and sheet.has_place_for(piece.panel(band, allowances).blank)
}

fn place_panel(body: Band, count: Count, allowances: Allowances, sheet: Sheet) -> Placement? {
  claim (result is not none) == has_place(body, count, allowances, sheet)
  claim if result is some(placed) {
    sheet.holds(piece.panel(body.divided(count), allowances).blank, placed)
  }

  band = body.divided(count)
  if seams_collide(band, allowances) { return none }
  sheet.place(piece.panel(band, allowances).blank)
}

// A very shallow pot unrolls to nearly a whole ring. Its two seam allowances may then need the same
// copper, so that no sheet could give it in one piece.
pub fn seams_collide(band: Band, allowances: Allowances) -> Bool {
  gap = tau - band.sweep().abs()
  if gap >= pi { return false }
  inner_radius = min(band.radius_at(0.0), band.radius_at(band.slant + allowances.rim))

  // They'd meet first at the inner corner. If that's snipped off, it's at one of the snip's marks.
  snipped = if band.sweep() < 0.0 { snip.size_for(band, allowances) } else { 0.0 }
  spread = (gap / 2.0).tan()
  allowances.seam > (inner_radius + snipped) * spread
    or allowances.seam - snipped > inner_radius * spread
}

// Everything in a plan that needs the smith's attention. words.stet puts it into words.
import ./geometry { Bounds, Point }
import ./panels { seams_collide }
import ./parts { Kind }
import ./piece { Allowances }
import ./plan { Order, Plan }
import ./snip { Clash, SnipLine }
import ./spout { Misfit }

// `narrowest` is the size of a panel if there were as many as there can be, and `size` is the snip
// that the pattern has instead of the order's.
pub type Warning =
  | misfit(Misfit)
  | body_too_large(narrowest: Bounds, seam_is_to_blame: Bool)
  | seams_collide
  | smaller_snip(clash: Clash, size: F64)
  | oversized(Kind)
  | covered_hole(Lap)
  | shortfall(Shortfall)
  | spill(Spill)

// In the order that they're shown.
pub fn warnings_for(plan: Plan) -> List<Warning> {
  var found = List<Warning>()
  if plan.misfit is some(misfit) { found.push(:misfit(misfit)) }
  if plan.division is none {
    found.push(:body_too_large(Bounds.of(narrowest_panel(plan)), seam_is_to_blame(plan)))
  } else if seams_collide(plan.wall.unrolled(), plan.order.allowances) {
    found.push(:seams_collide)
  }

  if snip_clash(plan) is some(clash) { found.push(:smaller_snip(clash, plan.snip())) }
  for kind in plan.oversized() { found.push(:oversized(kind)) }
  for lap in Lap.all {
    if hole_is_under(plan, lap) { found.push(:covered_hole(lap)) }
  }

  if shortfall_at_mouth(plan) is some(shortfall) { found.push(:shortfall(shortfall)) }
  if spill_of(plan) is some(spill) { found.push(:spill(spill)) }
  found
}

// Whether the body doesn't fit the sheet, and would with no seam allowance.
fn seam_is_to_blame(plan: Plan) -> Bool {
  seamless = Allowances { ..plan.order.allowances, seam: 0.0 }
  plan.division is none
    and panels.divide(plan.wall.unrolled(), seamless, plan.order.sheet) is not none
}

// The seam is blamed just when a smith who then types a seam of 0 gets a body that fits.
pub proof fn the_seam_is_blamed_fairly(plan: Plan, retried: Plan) {
  require identical(retried.order, Order {
    ..plan.order,
    allowances: Allowances { ..plan.order.allowances, seam: 0.0 },
  })

  claim seam_is_to_blame(plan) == (plan.division is none and retried.division is not none)

  // Nobody is told to narrow a seam that they haven't got.
  claim not seam_is_to_blame(retried)
}

// The blank of a panel, if the body were divided into as many as it can be.
fn narrowest_panel(plan: Plan) -> List<Point> {
  piece.panel(plan.wall.unrolled().divided(panels.max_panels), plan.order.allowances).blank
}

// Why the panels don't have the order's snip.
fn snip_clash(plan: Plan) -> Clash? {
  // The smith is told just when the pattern's snip isn't the one that they typed.
  claim (result is none) == (plan.snip() == plan.order.allowances.snip)

  snip.clash(plan.panel_band(), plan.order.allowances, plan.order.allowances.snip)
}

// An allowance that lies over the body once the pot is joined.
pub type Lap = seam | flange

// Whether that allowance will cover some of the hole, and so has to be trimmed. A hole that crosses
// the seams is cut after they're joined, and through their laps.
fn hole_is_under(plan: Plan, lap: Lap) -> Bool {
  fitted = plan.spout else return false
  Allowances { seam, flange, rim, .. } = plan.order.allowances
  band = plan.panel_band()
  snip_line = SnipLine.of(band, plan.order.allowances, plan.snip())
  match lap {
    // The next panel's lap is the mirror image of this one's own.
    :seam => plan.has_hole_in_panel()
      and fitted.hole
        .map(point => band.from_right_side(point))
        .any(
          point => 0.0 <= point.x < seam
            and 0.0 <= point.y <= band.slant + rim
            and not snip_line.takes(band.past_right_side(point.x, point.y))
        )
    :flange => fitted.lines.any(line => line.root.z / plan.wall.height * band.slant < flange)
  }
}

// The hole leaves less wall under the mouth than the allowances need.
pub data Shortfall { left: F64, needed: F64 }

// The spout's flange has to lie on that wall, and the rim may be folded down over it.
fn shortfall_at_mouth(plan: Plan) -> Shortfall? {
  spec allowances = plan.order.allowances

  // The smith is told just when one of the two is wider than the wall over some part of the hole.
  claim (result is not none)
    == (plan.spout is some(fitted) and any line in fitted.lines {
      wall_above(plan, line.root.z) < allowances.flange
        or wall_above(plan, line.root.z) < allowances.rim
    })

  // The figures are the wider of the two, and the wall where there's least of it.
  claim if result is some(short) and plan.spout is some(fitted) {
    short.needed == max(allowances.flange, allowances.rim)
      and short.left < short.needed
      and (any line in fitted.lines { wall_above(plan, line.root.z) == short.left })
      and not (any line in fitted.lines { wall_above(plan, line.root.z) < short.left })
  }

  fitted = try plan.spout
  needed = max(plan.order.allowances.flange, plan.order.allowances.rim)
  too_little = fitted.lines.map(line => wall_above(plan, line.root.z)).filter(left => left < needed)
  Shortfall { left: try too_little.min(), needed }
}

// How far it is along the wall from `level` to the mouth. The millionth keeps a rounding error from
// making exactly enough look like too little, or an exact 7.1 be rounded down to 7.0.
fn wall_above(plan: Plan, level: F64) -> F64 {
  (plan.wall.height - level) / plan.wall.height * plan.wall.slant() + 1e-6
}

// What the pot holds before it runs out of the spout, if that's less than it holds to the brim.
pub data Spill { below_mouth: F64, liters: F64, spout_points_upward: Bool }

pub fn spill_of(plan: Plan) -> Spill? {
  level = (try plan.spout).spill_level()
  if level >= plan.pot.height { return none }
  spout_points_upward = (try plan.order.spout).points_upward(plan.wall)
  Spill {
    below_mouth: plan.pot.height - level,
    liters: plan.pot.liters_up_to(level),
    spout_points_upward,
  }
}

// What a smith can rely on in any plan, beyond the claims in plan.stet. The page never calls these.
import math { tau }
import ./joins { joins_of }
import ./outline
import ./parts { part_of }
import ./piece
import ./plan { Order, Plan }
import ./wall { panels_are_within_bounds, panels_go_once_round }
import ./weight

// So the claims about a straight panel, in piece.stet and snip.stet, leave out no real one.
pub proof fn every_panel_is_within_bounds(plan: Plan) {
  claim plan.panel_band().is_within_bounds()

  panels_are_within_bounds(plan.wall, plan.panel_count())
}

// Whichever measure was solved, equal diameters give the smith a true rectangle.
pub proof fn equal_diameters_give_a_rectangle(plan: Plan) {
  require plan.pot.base == plan.pot.mouth

  spec body = part_of(plan.parts(), :body).piece
  claim piece.is_rectangle(body.net) and piece.is_squared_off(body.blank, plan.order.allowances)

  piece.equal_ends_give_rectangles(
    plan.pot.base,
    plan.pot.height,
    plan.order.thickness,
    plan.panel_count(),
    plan.order.allowances,
  )
}

// The lengths that the panels are drawn from add up to the base's circle, and to the mouth's.
pub proof fn panels_close_the_pot(plan: Plan) {
  spec count = F64(plan.panel_count())
  claim (plan.panel_band().base_length * count - tau * plan.wall.base_radius).abs() <= 1e-9
  claim (plan.panel_band().mouth_length * count - tau * plan.wall.mouth_radius).abs() <= 1e-9

  panels_go_once_round(plan.wall, plan.panel_count())
}

// Changing the allowances changes no finished outline and no join, unless it changes the number of
// panels. The wall that they share is the same even then.
pub proof fn allowances_leave_the_joins_alone(before: Plan, after: Plan) {
  require identical(after.order, Order { ..before.order, allowances: after.order.allowances })

  spec is_divided_alike = before.panel_count() == after.panel_count()
  claim identical(before.pot, after.pot) and identical(before.wall, after.wall)
  claim identical(before.spout?.hole, after.spout?.hole)
  claim every part in before.parts() {
    if part.kind != :body or is_divided_alike {
      identical(part.piece.net, part_of(after.parts(), part.kind).piece.net)
    }
  }

  claim if is_divided_alike { identical(joins_of(before), joins_of(after)) }

  // A part of each kind is found at the same place in both lists.
  prove identical(part_of(before.parts(), :body), before.parts()[0])
  prove identical(part_of(after.parts(), :body), after.parts()[0])
  prove identical(part_of(before.parts(), :base), before.parts()[1])
  prove identical(part_of(after.parts(), :base), after.parts()[1])
  if before.spout is not none {
    prove identical(part_of(before.parts(), :spout), before.parts()[2])
    prove identical(part_of(after.parts(), :spout), after.parts()[2])
  }
}

// Pots and Gap change no pattern, and no count of panels.
pub proof fn the_batch_leaves_the_patterns_alone(before: Plan, after: Plan) {
  require identical(after.order, Order { ..before.order, batch: after.order.batch })

  claim identical(before.pot, after.pot) and identical(before.division, after.division)
  claim identical(before.spout, after.spout) and identical(before.parts(), after.parts())
  claim weight.are_weighed_alike(before, after)
}

// Each blank holds the whole of its finished outline, to within the 0.005 mm that arcs are drawn
// to. This is too slow to be a claim on `make`, which would try it on every plan.
pub fn blanks_hold_their_outlines(order: Order) -> Bool {
  tested claim result

  made = plan.make(order) catch _ { return true }
  made.parts()
    .all(part => part.piece.net.all(point => outline.contains(part.piece.blank, point, 0.005)))
}

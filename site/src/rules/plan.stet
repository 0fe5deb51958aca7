// What's worked out from an order: the pot, and the pieces that it's made of.
import math { pi }
import ./band { Band }
import ./batch { Batch }
import ./geometry { Point }
import ./joins { joins_of }
import ./panels { Division }
import ./parts { Kind, Part, part_of }
import ./piece { Allowances }
import ./pot { Pot, Question }
import ./sheet { Sheet }
import ./snip
import ./spout { Fitted, Misfit, Spout }
import ./wall { Thickness, Wall, top_edge_is_open }

pub data Order {
  question: Question,
  thickness: Thickness,
  spout: Spout?,
  allowances: Allowances,
  sheet: Sheet,
  compass_reach: F64,
  batch: Batch,
}

// Why there's no plan at all.
pub type Refusal = unsolvable(pot.Unsolvable) | rim_too_wide

// A spout that doesn't fit, or a body that no sheet of this size can give, still leaves a plan, so
// that the smith can see what to change.
pub type Plan {
  pub readonly order: Order,
  pub readonly pot: Pot,
  pub readonly wall: Wall,
  pub readonly division: Division?,
  pub readonly spout: Fitted?,
  pub readonly misfit: Misfit?,
}
  // The pot is the answer to the order's question, and the wall goes round that pot.
  claim pot.solve(@order.question) returns solved and identical(@pot, solved)
  claim identical(@wall, Wall.around(@pot.base, @pot.mouth, @pot.height, @order.thickness))

  // The division is of that wall, with the order's own allowances and sheet.
  claim identical(@division, panels.divide(@wall.unrolled(), @order.allowances, @order.sheet))

  // A spout that was ordered is fitted to that wall, or else the plan says why it isn't.
  claim match @order.spout {
    none => @spout is none and @misfit is none
    some(wanted) => match @spout {
      some(fitted) => @misfit is none
        and spout.fit(wanted, @wall, @order.thickness, @order.allowances) returns _
        and identical(fitted, spout.fit(wanted, @wall, @order.thickness, @order.allowances))
      none => @misfit is not none and not spout.can_be_fitted(wanted, @wall, @order.thickness)
    }
  }

pub fn make(order: Order) -> Plan {
  claim if succeeds { identical(result.order, order) }

  // A pot that can be solved isn't refused, unless it narrows to a mouth that its rim could fill.
  claim if pot.solve(order.question) returns found
      and (found.mouth >= found.base or found.mouth >= 2.0 * order.allowances.rim + 0.1) {
    succeeds
  }

  // The prover can't follow the sines that the curved outlines are drawn with.
  tested claim if succeeds {
    every join in joins_of(result) { join.mismatch() <= 0.05 }
  }

  solved = pot.solve(order.question) catch why { fail Refusal.unsolvable(why) }
  wall = Wall.around(solved.base, solved.mouth, solved.height, order.thickness)
  body = wall.unrolled()
  proof top_edge_is_open(wall, solved.mouth, order.allowances.rim)
  if body.length_at(body.slant + order.allowances.rim) <= 0.0 { fail Refusal.rim_too_wide }

  division = panels.divide(body, order.allowances, order.sheet)
  var fitted: Fitted? = none
  if order.spout is some(wanted) {
    fitted = spout.fit(wanted, wall, order.thickness, order.allowances) catch misfit {
      return Plan { order, pot: solved, wall, division, spout: none, misfit }
    }
  }

  Plan { order, pot: solved, wall, division, spout: fitted, misfit: none }
}

// Whether every piece has a pattern to cut. A base or a spout that's too large for the sheet still
// has one, since it would be the same on a larger sheet.
pub fn Plan.has_every_pattern(self) -> Bool { @division is not none and @misfit is none }

// A body that can't be divided is shown in one piece.
pub fn Plan.panel_count(self) -> Int { @division?.count else 1 }

pub fn Plan.panel_band(self) -> Band { @wall.unrolled().divided(@panel_count()) }

// The snip that each panel has, which is less than the order's if there's no room for that.
pub fn Plan.snip(self) -> F64 { snip.size_for(@panel_band(), @order.allowances) }

// The hole is in the middle of one panel. If it's wider than that, it's cut after they're joined.
pub fn Plan.hole_crosses_seams(self) -> Bool {
  fitted = @spout else return false
  fitted.lines.any(line => line.root.y.atan2(line.root.x).abs() >= pi / F64(@panel_count()))
}

// The hole that one panel of each pot is cut with. It's empty if there's no spout, or if the hole
// is cut after they're joined.
pub fn Plan.panel_hole(self) -> [Point] {
  if @has_hole_in_panel() and @spout is some(fitted) { fitted.hole } else { [] }
}

pub fn Plan.has_hole_in_panel(self) -> Bool { @spout is not none and not @hole_crosses_seams() }

// In the order that they're listed and drawn in.
pub fn Plan.parts(self) -> List<Part> {
  claim result.size == if @spout is none { 2 } else { 3 }
  claim result[0].kind == :body and result[1].kind == :base
  claim if @spout is not none { result[2].kind == :spout }

  claim every part in result {
    match part.kind {
      :body => part.count == @panel_count()
        and identical(
          part.piece,
          piece.panel(@wall.unrolled().divided(part.count), @order.allowances),
        )
      :base => part.count == 1
        and identical(part.piece, piece.disc(@wall.base_radius, @order.allowances.flange))
      :spout => part.count == 1 and @spout is some(fitted) and identical(part.piece, fitted.piece)
    }
  }

  // The panel that the smith is told to cut is the one that was found to fit their sheet.
  claim if @division is some(division) {
    part_of(result, :body).count == division.count
      and @order.sheet.holds(part_of(result, :body).piece.blank, division.placement)
  }

  allowances = @order.allowances
  var found: List<Part> = [
    Part { kind: :body, count: @panel_count(), piece: piece.panel(@panel_band(), allowances) },
    Part { kind: :base, count: 1, piece: piece.disc(@wall.base_radius, allowances.flange) },
  ]
  if @spout is some(fitted) {
    found.push(Part { kind: :spout, count: 1, piece: fitted.piece })
  }

  found
}

// The base and the spout aren't divided, so the sheet may be too small for them.
pub fn Plan.oversized(self) -> List<Kind> {
  // The smith is told of each one that has no place on the sheet, and of nothing else.
  claim every part in @parts() {
    result.has(part.kind) == (part.kind != :body and @order.sheet.place(part.piece.blank) is none)
  }

  claim if @spout is none { not result.has(:spout) }

  @parts()
    .filter(part => part.kind != :body and @order.sheet.place(part.piece.blank) is none)
    .map(part => part.kind)
}

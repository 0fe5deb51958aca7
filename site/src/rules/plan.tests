import ./helpers { can, expect_flange, flange_of, piece_in, pipe, plan_from }
import ./outline { contains, distance_to_path }
import ./piece { Piece }
import ./promises { blanks_hold_their_outlines }

test "a spout that doesn't fit leaves the rest of the plan" {
  plan = make(Order { ..can, spout: Spout { ..pipe, level: 5.0 } })
  expect plan.misfit == some(Misfit.below_base)
  expect plan.parts().map(part => part.kind) == [Kind.body, Kind.base]
}

test "a small sheet is too small for the base, and its panels for the hole" {
  plan = make(Order {
    ..can,
    question: :capacity(Pot { height: 130.0, base: 99.0, mouth: 99.0 }),
    spout: Spout { ..pipe, root: 60.0, tip: 60.0, cut_angle: 0.0, level: 65.0, length: 20.0 },
    sheet: Sheet { length: 300.0, width: 60.0 },
  })

  expect plan.panel_count() == 7 and plan.hole_crosses_seams()
  expect plan.oversized() == [Kind.base]
  expect not make(can).hole_crosses_seams() and make(can).oversized().is_empty()
}

// The base's blank is 112 across. The spout's is 98 wide, and 20 longer than the spout.
test "the base and the spout are each reported when they're too large for the sheet" {
  expect oversized_on(112.0, 80.0).is_empty()
  expect oversized_on(111.9, 80.0) == [Kind.base]
  expect oversized_on(120.0, 100.0).is_empty()
  expect oversized_on(120.0, 100.1) == [Kind.spout]
  expect oversized_on(111.9, 100.0) == [Kind.base, Kind.spout]
}

fn oversized_on(side: F64, spout_length: F64) -> List<Kind> {
  spout = Spout { ..pipe, length: spout_length }
  make(Order { ..can, spout, sheet: Sheet { length: side, width: side } }).oversized()
}

// Each of six panels reaches 30° from its middle, which on this wall is 25 to the side. So it's
// just as wide as the hole for a pipe that's 50 across the middle of its thickness.
test "a hole that's only just wider than its panel crosses the seams" {
  for (bore, crosses) in [(48.9, false), (49.1, true)] {
    plan = make(Order {
      ..can,
      spout: Spout { ..pipe, root: bore, tip: bore },
      sheet: Sheet { length: 208.0, width: 63.0 },
    })

    expect plan.panel_count() == 6 and plan.hole_crosses_seams() == crosses
  }
}

test "a hole is said to cross the seams just when it doesn't lie within its panel" (seed: u32) {
  set_time_limit(120s)
  plan = plan_from(seed)
  fitted = plan.spout else return
  panel = piece_in(plan, :body).net
  if plan.hole_crosses_seams() {
    expect fitted.hole.any(point => not contains(panel, point, 0.0))
  } else {
    expect fitted.hole.all(point => contains(panel, point, geometry.outline_tolerance))
  }
}

test "a rim that would reach past the ring's center is refused" {
  narrow = Order { ..can, question: :capacity(Pot { height: 10.0, base: 200.0, mouth: 10.0 }) }
  expect make(narrow) fails Refusal.rim_too_wide
}

// Expects the blank to reach `width` past `edge`, going straight away from `inner`, and no further.
fn expect_allowance(blank: [Point], inner: Point, edge: Point, width: F64) {
  outward = edge.minus(inner).times(1.0 / edge.distance_to(inner))
  expect contains(blank, edge.plus(outward.times(width)), 1e-6)
  expect not contains(blank, edge.plus(outward.times(width + 0.01)), 0.0)
}

// An outline runs counterclockwise, so the copper is on the left of the side from `from` to `to`.
fn expect_seam(blank: [Point], from: Point, to: Point, width: F64) {
  (middle, along) = (from.plus(to).times(0.5), to.minus(from))
  expect_allowance(blank, middle.plus(Point { x: -along.y, y: along.x }), middle, width)
}

test "each edge gets the allowance that was asked for it, and the base edge none" (seed: u32) {
  set_time_limit(120s)
  plan = plan_from(seed)
  Allowances { seam, flange, rim, .. } = plan.order.allowances
  origin = Point { x: 0.0, y: 0.0 }
  for part in plan.parts() {
    Piece { net, foot_size, blank } = part.piece
    match part.kind {
      :body => {
        // A body that's shown in one piece may have seams that overlap.
        if plan.division is none { continue }
        top = Point { x: 0.0, y: plan.pot.slant() }
        expect_allowance(blank, origin, top, rim)
        expect_allowance(blank, top, origin, 0.0)
      }
      :base => {
        for quarter in 0..4 {
          expect_allowance(blank, origin, net[quarter * (net.size - 1) / 4], flange)
        }

        continue
      }
      :spout => for step in 0..foot_size by 30 {
        (root, tip) = (net[step], net[net.size - 1 - step])
        expect_allowance(blank, root, tip, 0.0)
      }
    }

    // A panel's seam has its full width up to the snip.
    share = if part.kind == :body {
      min(1.0, 1.0 + (rim - plan.snip()) / plan.pot.slant())
    } else {
      1.0
    }

    (left, right) = (net[0], net[foot_size - 1])
    expect_seam(blank, right, right.plus(net[foot_size].minus(right).times(share)), seam)
    expect_seam(blank, left.plus(net[net.size - 1].minus(left).times(share)), left, seam)
  }
}

// A flange is turned out square to its edge, so it's measured to the nearest point of that.
test "the base's and the spout's flanges are as wide as they were typed, all along" (seed: u32) {
  set_time_limit(120s)
  plan = plan_from(seed)
  flange = plan.order.allowances.flange
  base = piece_in(plan, :base)
  expect base.blank.all(point => distance_to_path(point, base.foot()).is_near(flange, 0.05))

  tube = plan.spout?.piece else return
  expect_flange(tube, flange)

  // The flange ends in line with each of the spout's sides, and the seam goes on from there.
  (edge, size) = (flange_of(tube), tube.net.size)
  for (end, corner, root, tip) in [
    (edge[0], tube.blank[0], tube.net[0], tube.net[size - 1]),
    (edge[edge.size - 1], tube.blank[edge.size + 1], tube.net[size / 2 - 1], tube.net[size / 2]),
  ] {
    expect distance_to_path(root, [end, tip]) < 1e-6
    expect corner.distance_to(end).is_near(plan.order.allowances.seam, 1e-6)
  }
}

test "every blank holds its finished outline, and none that's to be cut crosses itself" (
  seed: u32,
) {
  set_time_limit(120s)
  plan = plan_from(seed)
  expect blanks_hold_their_outlines(plan.order)
  for part in plan.parts() {
    if part.kind == :body and plan.division is none { continue }
    expect not outline.crosses_itself(part.piece.blank)
  }
}

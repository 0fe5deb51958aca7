import ./helpers { can, piece_in, pipe, plan_from }
import ./outline { contains }
import ./piece { Piece }
import ./plan { make }
import ./pot { Pot }
import ./sheet { Sheet }
import ./spout { Spout }

// This wall is 400 across at its base and 100 at its mouth. The lip is 136.8 up, where the inside
// is 194 across, so it holds π × 13.68 × (39.92² + 39.92 × 19.4 + 19.4²) / 12 = 9829 cm³.
test "a tapered pot holds more in its wider part" {
  plan = make(Order {
    ..can,
    question: :capacity(Pot { height: 200.0, base: 399.2, mouth: 99.2 }),
    spout: Spout { ..pipe, cut_angle: 0.0 },
  })

  spill = spill_of(plan) else panic("it should spill")
  expect spill.below_mouth.is_near(200.0 - 136.8, 1e-6) and spill.liters.is_near(9.829, 0.001)
}

// The lip is level with the mouth when the spout is 14 + 100√2 = 155.42 long.
test "a lip that's only just below the mouth is reported" {
  expect spill_of(make(Order { ..can, spout: Spout { ..pipe, length: 155.4 } })) is not none
  expect spill_of(make(Order { ..can, spout: Spout { ..pipe, length: 155.5 } })) is none
}

test "a low spout lets the water out early" {
  spill = spill_of(make(can)) else panic("it should spill")
  expect spill.below_mouth.is_near(200.0 - 146.67, 0.01) and spill.liters.is_near(1.129, 0.001)
  expect spill_of(make(Order { ..can, spout: Spout { ..pipe, length: 160.0 } })) is none
}

// Where points of the next panel lie, once that panel is laid against this one's right side.
fn laid_next(panel: Piece, points: [Point]) -> List<Point> {
  Piece { net, foot_size, .. } = panel
  (left, right) = (net[net.size - 1].minus(net[0]), net[foot_size].minus(net[foot_size - 1]))
  angle = right.y.atan2(right.x) - left.y.atan2(left.x)
  geometry.moved(
    geometry.turned(points.map(point => point.minus(net[0])), angle),
    net[foot_size - 1],
  )
}

// Whether some of the hole is under the next panel's left allowance, and what's snipped off it
// doesn't count.
fn is_lapped(plan: Plan, hole: [Point]) -> Bool {
  Piece { net, blank, .. } =
    piece.panel(plan.panel_band(), Allowances { ..plan.order.allowances, snip: 0.0 })
  (low, high) = (blank[0], blank[blank.size - 1])
  panel = piece_in(plan, :body)
  lap = laid_next(panel, [net[0], low, high, net[0].plus(high.minus(low))])
  copper = laid_next(panel, panel.blank)
  hole.any(point => contains(lap, point, 0.0) and contains(copper, point, 0.0))
}

// An outline that goes along the base edge and back has no inside, so it contains just what's near.
fn hole_is_near_base(plan: Plan, hole: [Point], distance: F64) -> Bool {
  edge = plan.wall.unrolled().arc(0.0)
  there_and_back = edge + edge.reversed()
  hole[spout.steps / 2..].any(point => contains(there_and_back, point, distance))
}

test "the smith is told of just those pieces that will lie over the hole" (seed: u32) {
  set_time_limit(120s)
  plan = plan_from(seed)
  fitted = plan.spout else return
  expect hole_is_under(plan, :seam)
    == (is_lapped(plan, fitted.hole) and not plan.hole_crosses_seams())

  // The base edge is only drawn to within a tolerance.
  (flange, error) = (plan.order.allowances.flange, geometry.outline_tolerance)
  if hole_is_under(plan, :flange) {
    expect hole_is_near_base(plan, fitted.hole, flange + error)
  } else {
    expect not hole_is_near_base(plan, fitted.hole, flange - error)
  }
}

// The hole's center is 15 under the mouth and 52.36 from the seam, and its radius is about 14. A
// snip of 30 passes (30 + 2.36 - 15) / √2 = 12.3 from that center, and one of 34 passes 15.1 from
// it.
test "a lap doesn't cover the hole with a corner that's snipped off" {
  for (snip, is_covered) in [(0.0, true), (30.0, true), (34.0, false)] {
    plan = make(Order {
      ..can,
      spout: Spout { ..pipe, cut_angle: 0.0, level: 185.0 },
      allowances: Allowances { seam: 50.0, flange: 0.0, rim: 0.0, snip },
      sheet: Sheet { length: 205.0, width: 200.0 },
    })

    expect plan.panel_count() == 3 and hole_is_under(plan, :seam) == is_covered
  }
}

test "plan_from draws plans of every kind" {
  set_time_limit(120s)
  plans = List.filled_by(100, seed => plan_from(u32(seed)))
  expect plans.count(plan => plan.spout is not none) > 50
  expect plans.count(plan => plan.panel_count() > 1) > 30
  expect plans.any(plan => plan.hole_crosses_seams())
  expect Lap.all.all(lap => plans.any(plan => hole_is_under(plan, lap)))
  expect plans.count(plan => plan.snip() == 0.0) > 25
  expect plans.count(plan => plan.snip() > 0.0 and plan.snip() == plan.order.allowances.snip) > 25
  expect plans.any(plan => plan.snip() < plan.order.allowances.snip)
  expect plans.any(plan => plan.division is none)
  expect plans.any(plan => plan.misfit is not none)
  expect plans.any(plan => plan.panel_band().is_straight())
}

import ./geometry { Point }
import ./helpers { can, plan_from }
import ./parts { Kind }
import ./plan { Order, make }
import ./pot { Pot }
import ./spout { Spout }
import ./wall { Thickness }
import ./weight

test "every join's edges match, for any pot and spout" (
  shape: Pot,
  thickness: Thickness,
  bore: u8,
  angle: u8,
  length: u16,
) {
  wanted = Spout {
    root: 4.0 + F64(bore),
    tip: 4.0 + F64(bore) / 2.0,
    length: 10.0 + F64(length % 990),
    cut_angle: F64(angle % 76),
    level: shape.height / 2.0,
  }

  plan = make(Order {
    ..can,
    question: :capacity(shape),
    thickness,
    spout: wanted,
  }) catch :rim_too_wide {
    return
  }

  for join in joins_of(plan) {
    expect join.first.is_near(join.second, 0.05) and join.mismatch() <= 0.05
  }

  expect weight.of_pot(plan) > 0.0
}

test "every join's edges match each other and the pot, across the form's ranges" (seed: u32) {
  set_time_limit(120s)
  for join in joins_of(plan_from(seed)) {
    expect join.first.is_near(join.second, 0.05) and join.first.is_near(join.on_pot, 0.05)
  }
}

// The mismatch of each join, to a tenth of a millimeter, if one of the can's outlines were changed.
fn mismatches_with(kind: Kind, change: fn(Point) -> Point) -> List<F64> {
  plan = make(can)
  var parts = plan.parts()
  for edit part in parts {
    if part.kind == kind { part.piece.net = part.piece.net.map(point => change(point)) }
  }

  joins_between(parts, plan).map(join => join.mismatch().round_to(1))
}

// The can's joins are 314.16, 200, 107.5 and 66 long. The base is drawn in straight steps, which
// leave it 0.01 short.
test "an outline that's drawn wrong shows as a mismatch, even if both its sides are wrong alike" {
  expect mismatches_with(:body, point => point) == [0.0, 0.0, 0.0, 0.0]
  expect mismatches_with(:body, point => point.times(1.01)) == [3.2, 2.0, 0.0, 0.0]
  expect mismatches_with(:base, point => point.times(0.99)) == [3.2, 0.0, 0.0, 0.0]
  expect mismatches_with(:spout, point => point.times(1.01)) == [0.0, 0.0, 1.1, 0.7]
  for side in [-1.0, 1.0] {
    expect mismatches_with(:body, point => Point {
      ..point,
      y: if point.x * side > 0.0 { point.y * 1.01 } else { point.y },
    }) == [0.0, 2.0, 0.0, 0.0]
  }
}

const pipe = Spout { root: 27.0, tip: 27.0, length: 80.0, cut_angle: 45.0, level: 100.0 }

// The middle of this pot's wall is 100 across, and that of its spout is 28.
const can = Order {
  question: :capacity(Pot { height: 200.0, base: 99.0, mouth: 99.0 }),
  thickness: 1.0,
  spout: pipe,
  allowances: Allowances { seam: 5.0, flange: 6.0, rim: 8.0 },
  sheet: Sheet { length: 1000.0, width: 500.0 },
  compass_reach: 300.0,
}

test "the weight counts every panel and its allowances, but not the hole" {
  // The body is (100π + 10) × 208 and the base 56²π, which make 77,277 mm².
  expect make(Order { ..can, spout: none }).grams().is_near(692.40, 0.02)

  // A second seam adds 10 × 208.
  halved = make(Order { ..can, spout: none, sheet: Sheet { length: 210.0, width: 200.0 } })
  expect halved.panel_count() == 2 and halved.grams().is_near(711.04, 0.02)

  // The hole is about an ellipse of 14.1 by 19.8, or 879 mm².
  expect make(can).parts()[0].grams.is_near(604.13 - 7.88, 0.05)

  // The spout's lines average 81.4 + 6, over 28π, and its seams add 10 × 72.
  expect make(can).parts()[2].grams.is_near(75.35, 0.05)
}

test "a low spout lets the water out early" {
  spill = make(can).spill() else panic("it should spill")
  expect spill.level.is_near(146.67, 0.01) and spill.liters.is_near(1.129, 0.001)
  expect make(Order { ..can, spout: Spout { ..pipe, length: 160.0 } }).spill() is none
}

test "a spout that doesn't fit leaves the rest of the plan" {
  plan = make(Order { ..can, spout: Spout { ..pipe, level: 5.0 } })
  expect plan.misfit == some(Misfit.below_base)
  expect plan.parts().map(part => part.kind) == [Kind.body, Kind.base]
}

test "a small sheet is too small for the base, and its panels for the hole" {
  plan = make(Order {
    ..can,
    question: :capacity(Pot { height: 130.0, base: 99.0, mouth: 99.0 }),
    spout: Spout { ..pipe, root: 60.0, tip: 60.0, cut_angle: 0.0, level: 65.0, length: 20.0 },
    sheet: Sheet { length: 300.0, width: 60.0 },
  })

  expect plan.panel_count() == 7 and plan.hole_crosses_seams()
  expect plan.oversized() == [Kind.base]
  expect not make(can).hole_crosses_seams() and make(can).oversized().is_empty()
}

test "a rim that would reach past the ring's center is refused" {
  narrow = Order { ..can, question: :capacity(Pot { height: 10.0, base: 200.0, mouth: 10.0 }) }
  expect make(narrow) fails Refusal.rim_too_wide
}

test "every join's edges match, for any pot and spout" (
  shape: Pot,
  thickness: Thickness,
  bore: u8,
  angle: u8,
  length: u16,
) {
  wanted = Spout {
    root: 4.0 + F64(bore),
    tip: 4.0 + F64(bore) / 2.0,
    length: 10.0 + F64(length % 990),
    cut_angle: F64(angle % 76),
    level: shape.height / 2.0,
  }

  plan = make(Order {
    ..can,
    question: :capacity(shape),
    thickness,
    spout: wanted,
  }) catch :rim_too_wide {
    return
  }

  for join in plan.joins() { expect join.first.is_near(join.second, 0.05) }
  expect plan.grams() > 0.0
}

import ./helpers { can }
import ./parts { part_of }
import ./plan { Order, make }
import ./pot { Pot }
import ./sheet { Sheet }

test "the weight counts every panel and its allowances, but not the hole" {
  // The body is (100π + 10) × 208 and the base 56²π, which make 77,277 mm².
  expect of_pot(make(Order { ..can, spout: none })).is_near(692.40, 0.02)

  // A second seam adds 10 × 208.
  halved = make(Order { ..can, spout: none, sheet: Sheet { length: 210.0, width: 200.0 } })
  expect halved.panel_count() == 2 and of_pot(halved).is_near(711.04, 0.02)

  // The hole is about an ellipse of 14.1 by 19.8, or 879 mm².
  spouted = make(can)
  expect of_part(part_of(spouted.parts(), :body), spouted).is_near(604.13 - 7.88, 0.05)

  // The spout's lines average 81.4 over 28π. Its flange adds 6 × 107.5, and its seams 10 × 72.
  expect of_part(part_of(spouted.parts(), :spout), spouted).is_near(76.39, 0.05)
}

// The body is 0.6π(258² - 100²) + 10 × 158 and the base 66²π, which make 121,885 mm².
test "a tapered pot's weight follows its slice of a ring and its thickness" {
  bowl = Pot { height: 120.0, base: 118.0, mouth: 298.0 }
  plan = make(Order { ..can, question: :capacity(bowl), thickness: 2.5, spout: none })
  expect of_pot(plan).is_near(2730.2, 0.2)
}

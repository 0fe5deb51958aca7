test "a pot holds what the frustum's formula says" {
  // π × 15 × (8² + 8 × 5 + 5²) / 3 = 2026.3 cm³
  expect Pot { height: 150.0, base: 160.0, mouth: 100.0 }.liters().is_near(2.0263, 1e-4)

  // Its lower half is π × 7.5 × (8² + 8 × 6.5 + 6.5²) / 3 = 1242.9 cm³.
  expect Pot { height: 150.0, base: 160.0, mouth: 100.0 }.liters_up_to(75.0).is_near(1.2429, 1e-4)
}

test "each missing length is found, to a tenth of a millimeter" {
  expect solve(:height(2.0, 160.0, 100.0)).height == 148.1
  expect solve(:base(2.0, 150.0, 100.0)).base == 158.4
  expect solve(:mouth(2.0, 150.0, 160.0)).mouth == 98.1
}

test "any three measures of a pot lead back to it" (height: u16, base: u16, mouth: u16) {
  pot = Pot { height: span_from(height), base: span_from(base), mouth: span_from(mouth) }
  liters = Liters.of(pot.liters()) else return
  expect solve(:height(liters, pot.base, pot.mouth)) == pot
  expect solve(:base(liters, pot.height, pot.mouth)) == pot
  expect solve(:mouth(liters, pot.height, pot.base)) == pot
}

fn span_from(seed: u16) -> Span { F64(100 + Int(seed) % 19_901) / 10.0 }

test "an order that no pot can fill is refused" {
  // A cone this tall with this mouth already holds 1.57 liters.
  expect solve(:base(1.0, 150.0, 200.0)) fails Unsolvable.too_small
  expect solve(:height(0.01, 500.0, 500.0)) fails Unsolvable.too_small
  expect solve(:height(100.0, 50.0, 50.0)) fails Unsolvable.too_large
  expect solve(:mouth(5000.0, 10.0, 50.0)) fails Unsolvable.too_large
}

import ./template
import ../examples
import ../rules/form { Field, Form }

// Spreads the seeds over each field's whole range, with small numbers as likely as large ones.
fn form_from(seeds: [u8]) -> Form {
  var entries = examples.first_form()
  entries.unknown = :capacity
  for i, seed in seeds[..min(seeds.size, Field.all.size)] {
    field = Field.all[i]
    number = field.low + (field.high - field.low + 1.0).pow(F64(seed) / 255.0) - 1.0
    entries.texts[field] = number.to_fixed(2)
  }

  entries
}

test "whatever is typed, every join matches and every drawing has finite points" (
  seeds: [u8; 16],
  opened: u8,
) {
  set_time_limit(120s)
  plan = form_from(seeds).plan() catch :refused(:rim_too_wide) { return }
  for join in plan.joins() {
    expect join.first.is_near(join.second, 0.05) and join.mismatch() <= 0.05
  }

  expect plan.parts().all(part => part.grams > 0.0)

  solid = model(plan, F64(opened) / 255.0)
  for facet in solid.wall + solid.spout {
    expect facet.light.is_finite() and facet.corners.all(p => p.x.is_finite() and p.y.is_finite())
  }

  expect not template.svg(plan).contains("NaN")
}

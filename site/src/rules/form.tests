import random
import ./pot { Liters, Span }

// A length in whole tenths. Small ones are as likely as large ones.
fn span_at(share: F64) -> Span { (10.0 * 200.0.pow(share)).round_to(1) }

test "the pot stays as it is, whichever measures are found in turn" (
  seed: u32,
  is_straight: Bool,
  first: Measure,
  others: List<Measure>,
) {
  var rng = random.new(seed)
  (height, base) = (span_at(rng.float()), span_at(rng.float()))
  drawn = Pot { height, base, mouth: if is_straight { base } else { span_at(rng.float()) } }
  var typed = Form { unknown: first, has_spout: false, texts: Map() }
  for measure in Measure.all { typed.texts[measure.field] = measure.of(drawn).to_fixed(3) }

  // The form refuses some of these, and any capacity that's outside its range.
  before = typed.pot() else return
  if Liters.of(before.liters()) is none { return }
  for measure in others {
    typed.solve_for(measure, none)
    expect typed.pot() == before
  }
}

test "a capacity that still leads to the same pot is left as it was typed" {
  var typed = Form { unknown: :height, has_spout: false, texts: Map() }
  for (field, text) in [(Field.capacity, "2,5"), (Field.base, "160"), (Field.mouth, "100")] {
    typed.texts[field] = text
  }

  typed.solve_for(:base, none)
  expect typed.text(:capacity) == "2,5" and typed.text(:height) == "185.1"
}

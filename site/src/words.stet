// How numbers and problems are put to the smith.
import ./rules/form { Field, Measure, Problem }
import ./rules/geometry { Bounds }
import ./rules/panels { max_panels }
import ./rules/pot { Pot, max_span, min_span }
import ./rules/purchase { NoLayout, max_pieces }
import ./rules/snip { Clash }
import ./rules/spout { Misfit }
import ./rules/warnings { Lap, Shortfall, Spill, Warning }

// A length to a tenth of a millimeter, without its unit. Adding zero turns -0.0 into 0.0.
pub fn tenths(length: F64) -> Text { (length.round_to(1) + 0.0).to_fixed(1) }

pub fn mm(length: F64) -> Text { "{tenths(length)} mm" }
pub fn size(width: F64, height: F64) -> Text { "{tenths(width)} × {mm(height)}" }
pub fn liters(amount: F64) -> Text { "{amount.to_fixed(3)} L" }
pub fn degrees(radians: F64) -> Text { "{tenths(radians.to_degrees())}°" }

pub fn weight(grams: F64) -> Text {
  if grams < 999.5 { "{grams.to_fixed(0)} g" } else { "{(grams / 1000.0).to_fixed(2)} kg" }
}

// One of the pot's measures, without its unit.
pub fn measure(which: Measure, pot: Pot) -> Text {
  if which == :capacity { pot.liters().to_fixed(3) } else { tenths(which.of(pot)) }
}

// A number without a needless ".0".
pub fn plain(number: F64) -> Text {
  if number == number.round() { number.to_fixed(0) } else { "{number}" }
}

fn range(field: Field) -> Text { "{plain(field.low)} to {plain(field.high)}" }

fn wanted_in(field: Field) -> Text {
  "{if field.is_count() { "a whole number" } else { "a number" }} from {range(field)}"
}

// What a field that can't be read is marked with.
pub fn correction(field: Field) -> Text {
  "Enter {if field.is_count() { wanted_in(field) } else { range(field) }}"
}

pub fn problem(found: Problem, unknown: Measure) -> Text {
  name = unknown.name
  match found {
    :unreadable(field) => "{field.label} needs {wanted_in(field)}."
    :refused(:unsolvable(:too_small)) => "To hold so little, the {name} would have to be under {plain(min_span)} mm. Ask for more, or make the other two smaller."
    :refused(:unsolvable(:too_large)) => "To hold so much, the {name} would have to be over {plain(max_span)} mm. Ask for less, or make the other two larger."
    :refused(:rim_too_wide) =>
      "The rim's allowance would close up so small a mouth. Make the rim narrower."
  }
}

pub fn warning(found: Warning) -> Text {
  match found {
    :misfit(why) => "The spout can't be fitted. {misfit(why)}"
    :body_too_large(narrowest, seam_is_to_blame) => body_too_large(narrowest, seam_is_to_blame)
    :seams_collide =>
      "This body is so nearly a whole ring that, in one piece, its seam allowances would overlap."
    :smaller_snip(clash, size) => smaller_snip(clash, size)
    :oversized(kind) => "The {kind.name} won't fit this sheet, so it needs a larger one."
    :covered_hole(lap) => covered_hole(lap)
    :shortfall(short) => shortfall(short)
    :spill(early) => spill(early)
  }
}

table misfit(found: Misfit) -> Str {
  :flares      => "Its tip is wider than its root."
  :too_tapered => "It tapers too sharply. Make it longer, or widen its tip."
  :misses_wall => "Part of it would miss the pot. Narrow its root, or lessen the cut angle."
  :too_short   => "The cut would run off its tip. Make it longer, or lessen the cut angle."
  :below_base  => "Its hole would run into the base. Set it higher, or lessen the cut angle."
  :above_mouth => "Its hole would run into the mouth. Set it lower, or lessen the cut angle."
}

fn body_too_large(panel: Bounds, seam_is_to_blame: Bool) -> Text {
  remedy = if seam_is_to_blame { "a larger sheet or a narrower seam" } else { "a larger sheet" }
  "The body won't fit this sheet, even in {max_panels} panels of {size(panel.width(), panel.height())} with their allowances. It needs {remedy}."
}

fn covered_hole(lap: Lap) -> Text {
  (cover, remedy) = match lap {
    :seam => ("A seam's lap", "make the seam or the spout narrower")
    :flange => ("The base's flange", "set the spout higher")
  }

  "{cover} will cover part of the spout's hole. Trim it back to the hole's edge once it's joined, or {remedy}."
}

fn shortfall(found: Shortfall) -> Text {
  left = (found.left * 10.0).floor() / 10.0
  "Only {mm(left)} of wall is left between the spout's hole and the mouth, and the allowances need {mm(found.needed)}. Set the spout lower."
}

fn spill(found: Spill) -> Text {
  remedy = if found.spout_points_upward {
    "To fill it to the brim, make the spout longer, higher or steeper."
  } else {
    "The spout doesn't point upward, so a longer one won't fill it. Set it higher, or raise the cut angle until it does point upward."
  }

  "It will run out of the spout at {liters(found.liters)}, which is {mm(found.below_mouth)} below the mouth. {remedy}"
}

fn smaller_snip(clash: Clash, size: F64) -> Text {
  instead = if size == 0.0 { "none" } else { "one of {mm(size)}" }
  match clash {
    :cuts_body => "So large a snip would cut into the finished body, so the pattern has {instead}. A wider seam or rim leaves more room."
    :outruns_edge => "So large a snip would reach the base edge or the middle of the mouth, so the pattern has {instead}."
  }
}

pub fn no_layout(why: NoLayout) -> Text {
  match why {
    :uncuttable => "There's no layout until every piece can be cut from this sheet."
    :too_many(pieces) => "This batch has {pieces} pieces, and at most {max_pieces} can be laid out. Split it into smaller batches."
  }
}

expect tenths(-0.01) == "0.0"
expect weight(999.4) == "999 g" and weight(999.6) == "1.00 kg"

// The inside of a tapered pot, and how to find any one of its four measures from the other three.
// Lengths are in millimeters, here and everywhere else.
import math { pi }

pub const min_span = 10.0
pub const max_span = 2000.0
pub const min_liters = 0.01
pub const max_liters = 5000.0

// A height or a diameter.
pub type Span = F64 where min_span <= it <= max_span
pub type Liters = F64 where min_liters <= it <= max_liters

pub data Pot { height: Span, base: Span, mouth: Span }

// The three measures that are known. Each case is named for the one that isn't.
pub type Question =
  | capacity(Pot)
  | height(liters: Liters, base: Span, mouth: Span)
  | base(liters: Liters, height: Span, mouth: Span)
  | mouth(liters: Liters, height: Span, base: Span)

// The missing measure would have to be outside the range of a Span.
pub type Unsolvable = too_small | too_large

const cubic_mm_per_liter = 1e6

pub fn liters_in(height: F64, base: F64, mouth: F64) -> F64 {
  // Simpson's rule is exact for a tapered pot, and needs only the areas of three circles.
  claim if 0.0 <= height <= 2001.0 and 0.0 <= base <= 2001.0 and 0.0 <= mouth <= 2001.0 {
    (
      result
        - height
          * (circle_area(base) + 4.0 * circle_area((base + mouth) / 2.0) + circle_area(mouth)) / 6.0
          * 1e-6
    ).abs() <= 1e-9
  }

  pi * height * (base * base + base * mouth + mouth * mouth) / 12.0 / cubic_mm_per_liter
}

spec fn circle_area(diameter: F64) -> F64 { 0.7853981633974483 * diameter * diameter }

pub fn Pot.liters(self) -> F64 { liters_in(@height, @base, @mouth) }

// How far it is up the wall, from the base to the mouth.
pub fn Pot.slant(self) -> F64 { @height.hypot((@mouth - @base) / 2.0) }

// What the pot holds when it's filled to `level` above its base.
pub fn Pot.liters_up_to(self, level: F64) -> F64 {
  liters_in(level, @base, @base + (@mouth - @base) * level / @height)
}

pub fn solve(question: Question) -> Pot {
  // The three measures that were given are never changed.
  claim if succeeds {
    match question {
      :capacity(pot) => identical(result, pot)
      :height(_, base, mouth) => result.base == base and result.mouth == mouth
      :base(_, height, mouth) => result.height == height and result.mouth == mouth
      :mouth(_, height, base) => result.height == height and result.base == base
    }
  }

  // The customer gets what they ordered: the exact answer is within 0.06 mm of the one that's
  // given.
  claim if succeeds and question is :height(liters, base, mouth) {
    liters_in(result.height - 0.06, base, mouth)
      <= liters
      <= liters_in(result.height + 0.06, base, mouth)
  }

  claim if succeeds and question is :base(liters, height, mouth) {
    liters_in(height, result.base - 0.06, mouth)
      <= liters
      <= liters_in(height, result.base + 0.06, mouth)
  }

  claim if succeeds and question is :mouth(liters, height, base) {
    liters_in(height, result.mouth - 0.06, base)
      <= liters
      <= liters_in(height, result.mouth + 0.06, base)
  }

  // Rounding never tapers a pot that should be straight.
  claim if succeeds
      and question is :base(liters, height, mouth)
      and liters_in(height, mouth - 0.04, mouth)
        <= liters
        <= liters_in(height, mouth + 0.04, mouth) {
    result.base == result.mouth
  }

  claim if succeeds
      and question is :mouth(liters, height, base)
      and liters_in(height, base - 0.04, base) <= liters <= liters_in(height, base + 0.04, base) {
    result.base == result.mouth
  }

  // No order is turned away if a pot within the limits would fill it.
  claim if question is :capacity(_) { succeeds }
  claim if question is :height(liters, base, mouth)
      and liters_in(min_span, base, mouth) <= liters <= liters_in(max_span, base, mouth) {
    succeeds
  }

  claim if question is :base(liters, height, mouth)
      and liters_in(height, min_span, mouth) <= liters <= liters_in(height, max_span, mouth) {
    succeeds
  }

  claim if question is :mouth(liters, height, base)
      and liters_in(height, min_span, base) <= liters <= liters_in(height, max_span, base) {
    succeeds
  }

  match question {
    :capacity(pot) => pot
    :height(liters, base, mouth) => Pot {
      height: to_span(height_for(liters, base, mouth)),
      base,
      mouth,
    }
    :base(liters, height, mouth) => Pot { height, base: rounded_end(liters, height, mouth), mouth }
    :mouth(liters, height, base) => Pot { height, base, mouth: rounded_end(liters, height, base) }
  }
}

fn height_for(liters: Liters, base: Span, mouth: Span) -> F64 {
  claim (liters_in(result, base, mouth) - liters).abs() <= 1e-6

  liters / liters_in(1.0, base, mouth)
}

// The diameter of one end, given the other's. It's the larger root of the volume's quadratic.
fn other_end(liters: Liters, height: Span, end: Span) -> F64 {
  claim if succeeds { (liters_in(height, result, end) - liters).abs() <= 1e-8 }

  // It's refused only if the pot would hold enough with that end closed to a point.
  claim if fails { liters_in(height, 0.0, end) >= liters - 1e-6 }

  squares = liters * cubic_mm_per_liter * 12.0 / (pi * height)
  if squares <= end * end { fail Unsolvable.too_small }
  (squares - 0.75 * end * end).sqrt() - end / 2.0
}

// The diameter of one end, as it's given to the smith.
fn rounded_end(liters: Liters, height: Span, end: Span) -> Span {
  claim if succeeds {
    liters_in(height, result - 0.06, end) <= liters <= liters_in(height, result + 0.06, end)
  }

  claim if succeeds
      and liters_in(height, end - 0.04, end) <= liters <= liters_in(height, end + 0.04, end) {
    result == end
  }

  // The given end may lie between two tenths, and then rounding would taper a straight pot.
  exact = other_end(liters, height, end)
  if (exact - end).abs() < 0.05 { end } else { to_span(exact) }
}

// A solved length is rounded to the tenth of a millimeter that the page shows. So the patterns are
// for the very pot that it describes.
fn to_span(exact: F64) -> Span {
  claim if succeeds and 0.0 <= exact <= 1e9 { (result - exact).abs() <= 0.050001 }
  claim if min_span - 0.04 <= exact <= max_span + 0.04 { succeeds }

  rounded = (exact * 10.0).round() / 10.0
  if rounded > max_span { fail Unsolvable.too_large }
  Span.of(rounded) else fail Unsolvable.too_small
}

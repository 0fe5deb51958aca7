// A tapered wall. Copper stretches on the outside of a bend and shrinks on the inside, so only the
// middle of its thickness keeps its length. That middle surface is what the patterns are made from.
import math { tau }
import ./band { Band }

pub const min_thickness = 0.1
pub const max_thickness = 6.0

pub type Thickness = F64 where min_thickness <= it <= max_thickness

pub data Wall { base_radius: F64, mouth_radius: F64, height: F64 }

// The wall round an inside with these diameters. On a slope, less than half the thickness is added
// to each radius, since the thickness is measured square to the wall.
pub fn Wall.around(base: F64, mouth: F64, height: F64, thickness: Thickness) -> Wall {
  claim if base == mouth and 1.0 <= base <= 1e4 and 1.0 <= height <= 1e4 {
    result.base_radius == result.mouth_radius
  }

  flare = (mouth - base) / 2.0
  added = thickness / 2.0 * height / (height * height + flare * flare).sqrt()
  Wall { base_radius: base / 2.0 + added, mouth_radius: mouth / 2.0 + added, height }
}

// How much wider the radius gets for each millimeter of height. It's negative if the wall leans in.
pub fn Wall.slope(self) -> F64 { (@mouth_radius - @base_radius) / @height }

pub fn Wall.radius_at(self, level: F64) -> F64 { @base_radius + @slope() * level }

pub fn Wall.slant(self) -> F64 { @height.hypot(@mouth_radius - @base_radius) }

pub fn Wall.unrolled(self) -> Band {
  Band { base_length: tau * @base_radius, mouth_length: tau * @mouth_radius, slant: @slant() }
}

// The panels' base edges add up to the base's rim, and their mouth edges to the mouth.
pub proof fn panels_go_once_round(wall: Wall, count: Int) {
  require 1.0 <= wall.base_radius <= 2000.0, 1.0 <= wall.mouth_radius <= 2000.0
  require 1 <= count <= 1000

  spec panel = wall.unrolled().divided(count)
  claim (panel.base_length * F64(count) - tau * wall.base_radius).abs() <= 1e-9
  claim (panel.mouth_length * F64(count) - tau * wall.mouth_radius).abs() <= 1e-9
}

// A tapered wall. Copper stretches on the outside of a bend and shrinks on the inside, so only the
// middle of its thickness keeps its length. That middle surface is what the patterns are made from.
import math { tau }
import ./band { Band }

pub const min_thickness = 0.1
pub const max_thickness = 6.0

pub type Thickness = F64 where min_thickness <= it <= max_thickness

// An inside measure of a pot or a spout. It's wider than either's range.
type Inside = F64 where 1.0 <= it <= 1e4

pub data Wall { base_radius: F64, mouth_radius: F64, height: F64 }

// The wall round an inside with these diameters. On a slope, less than half the thickness is added
// to each radius, since the thickness is measured square to the wall.
pub fn Wall.around(base: Inside, mouth: Inside, height: Inside, thickness: Thickness) -> Wall {
  claim if base == mouth { result.base_radius == result.mouth_radius }
  claim if base <= mouth { result.base_radius <= result.mouth_radius }

  // The wall is as tall as the inside, and lies round it, within the copper's thickness.
  claim identical(result.height, height)
  claim base / 2.0 <= result.base_radius <= (base + thickness) / 2.0 + 0.001
  claim mouth / 2.0 <= result.mouth_radius <= (mouth + thickness) / 2.0 + 0.001

  added = thickness / 2.0 * uprightness(height, (mouth - base) / 2.0)
  Wall { base_radius: base / 2.0 + added, mouth_radius: mouth / 2.0 + added, height }
}

// The cosine of the wall's lean.
fn uprightness(height: Inside, flare: F64) -> F64 {
  require -1e4 <= flare <= 1e4
  claim 0.0 <= result <= 1.0001

  slant = (height * height + flare * flare).sqrt()
  prove slant >= 0.99999 * height
  height / slant
}

// How much wider the radius gets for each millimeter of height. It's negative if the wall leans in.
pub fn Wall.slope(self) -> F64 { (@mouth_radius - @base_radius) / @height }

pub fn Wall.radius_at(self, level: F64) -> F64 { @base_radius + @slope() * level }

pub fn Wall.slant(self) -> F64 {
  flare = @mouth_radius - @base_radius
  (@height * @height + flare * flare).sqrt()
}

pub fn Wall.unrolled(self) -> Band {
  Band { base_length: tau * @base_radius, mouth_length: tau * @mouth_radius, slant: @slant() }
}

// The panels' base edges add up to the base's rim, and their mouth edges to the mouth.
pub proof fn panels_go_once_round(wall: Wall, count: Int) {
  require 1.0 <= wall.base_radius <= 2000.0, 1.0 <= wall.mouth_radius <= 2000.0
  require 1 <= count <= 1000

  spec panel = wall.unrolled().divided(count)
  claim (panel.base_length * F64(count) - tau * wall.base_radius).abs() <= 1e-9
  claim (panel.mouth_length * F64(count) - tau * wall.mouth_radius).abs() <= 1e-9
}

// No wall that goes round a pot gives a panel that the claims about a band leave out.
pub proof fn panels_are_within_bounds(wall: Wall, count: Int) {
  require 5.0 <= wall.base_radius <= 1010.0, 5.0 <= wall.mouth_radius <= 1010.0
  require 10.0 <= wall.height <= 2000.0, 1 <= count <= 100

  claim wall.unrolled().divided(count).is_within_bounds()
}

// A rim can close up the mouth only if the wall leans in, and the rim is about as wide as the
// radius. `mouth` is the inside diameter.
pub proof fn top_edge_is_open(wall: Wall, mouth: F64, rim: F64) {
  require 5.0 <= wall.base_radius <= 1010.0, 5.0 <= wall.mouth_radius <= 1010.0
  require 10.0 <= wall.height <= 2000.0, 0.0 <= rim <= 50.0
  require 10.0 <= mouth <= 2000.0, mouth / 2.0 <= wall.mouth_radius

  spec body = wall.unrolled()
  claim if wall.mouth_radius >= wall.base_radius or mouth >= 2.0 * rim + 0.1 {
    body.length_at(body.slant + rim) > 0.0
  }

  // The wall comes in by no more than a millimeter for each millimeter of its slant.
  spec flare = wall.mouth_radius - wall.base_radius
  prove body.slant >= -0.99999 * flare
}

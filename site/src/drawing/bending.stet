// A wall that's partway between the finished pot and its flat pattern.
//
// Copper that's bent without stretching keeps the curve that its edge has within the sheet. Only
// the curve out of the sheet is eased, so at every stage the wall is a part of some wider cone.
import math { tau }
import ../rules/space { Vector }
import ../rules/wall { Wall }

// `wider` is the cone that the wall now lies on. `tilt` swings it about the foot of the spout's
// line, so that the wall ends up standing upright.
pub type Bending { wall: Wall, wider_radius: F64, wider_lean: F64, tilt: F64 }

// `opened` runs from 0 for the finished pot to 1 for the flat pattern.
pub fn Bending.new(wall: Wall, opened: F64) -> Bending {
  lean = wall.slope().atan()

  // A straight wall that's quite flat would have an infinite radius.
  (within, out_of) = (lean.sin(), lean.cos() * max(1.0 - opened, 1e-6))
  wider_lean = within.atan2(out_of)
  Bending {
    wall,
    wider_radius: wall.base_radius / within.hypot(out_of),
    wider_lean,
    tilt: wider_lean - lean * (1.0 - opened),
  }
}

// Where a point of the finished wall has moved to.
pub fn Bending.moved(self, point: Vector) -> Vector { @at(point.y.atan2(point.x) / tau, point.z) }

// The same, for the point that was at `level` and `across` of a turn from the spout.
pub fn Bending.at(self, across: F64, level: F64) -> Vector {
  up = level / @wall.height * @wall.slant()
  angle = across * tau * @wall.base_radius / @wider_radius
  radius = @wider_radius + up * @wider_lean.sin()
  (x, z) = (radius * angle.cos() - @wider_radius, up * @wider_lean.cos())
  Vector {
    x: @wall.base_radius + x * @tilt.cos() - z * @tilt.sin(),
    y: radius * angle.sin(),
    z: x * @tilt.sin() + z * @tilt.cos(),
  }
}

test "the wall starts as the pot and ends as its pattern" (base: u8, mouth: u8, place: u8) {
  wall = Wall { base_radius: 10.0 + F64(base), mouth_radius: 10.0 + F64(mouth), height: 120.0 }
  across = F64(place) / 255.0 - 0.5

  closed = Bending(wall, 0.0).at(across, wall.height)
  rim = Vector {
    x: wall.mouth_radius * (across * tau).cos(),
    y: wall.mouth_radius * (across * tau).sin(),
    z: wall.height,
  }

  expect closed.minus(rim).length() < 1e-6

  flat = Bending(wall, 1.0).at(across, wall.height)
  pattern = wall.unrolled().point(across, wall.slant())
  expect flat.minus(Vector { x: wall.base_radius, y: pattern.x, z: pattern.y }).length() < 0.01
}

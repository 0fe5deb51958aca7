// Points in the space that the pot stands in. z runs up its axis from the middle of its base, and
// the spout points along x.

pub data Vector { x: F64, y: F64, z: F64 }

pub fn Vector.plus(self, other: Vector) -> Vector {
  Vector { x: @x + other.x, y: @y + other.y, z: @z + other.z }
}

pub fn Vector.minus(self, other: Vector) -> Vector { @plus(other.times(-1.0)) }

pub fn Vector.times(self, factor: F64) -> Vector {
  Vector { x: @x * factor, y: @y * factor, z: @z * factor }
}

pub fn Vector.dot(self, other: Vector) -> F64 { @x * other.x + @y * other.y + @z * other.z }
pub fn Vector.length(self) -> F64 { @dot(self).sqrt() }
pub fn Vector.unit(self) -> Vector { @times(1.0 / @length()) }

pub fn Vector.cross(self, other: Vector) -> Vector {
  Vector {
    x: @y * other.z - @z * other.y,
    y: @z * other.x - @x * other.z,
    z: @x * other.y - @y * other.x,
  }
}

// Places and directions in space, measured in cells.
import ./block { Spot }

pub data Vector { x: F64 = 0.0, y: F64 = 0.0, z: F64 = 0.0 }

pub fn Vector.new(x: F64, y: F64, z: F64) -> Vector { Vector { x, y, z } }
pub fn Vector.of(spot: Spot) -> Vector { Vector(F64(spot.x), F64(spot.y), F64(spot.z)) }

pub fn Vector.plus(self, other: Vector) -> Vector {
  Vector(@x + other.x, @y + other.y, @z + other.z)
}

pub fn Vector.minus(self, other: Vector) -> Vector {
  Vector(@x - other.x, @y - other.y, @z - other.z)
}

pub fn Vector.times(self, factor: F64) -> Vector { Vector(@x * factor, @y * factor, @z * factor) }
pub fn Vector.dot(self, other: Vector) -> F64 { @x * other.x + @y * other.y + @z * other.z }
pub fn Vector.length(self) -> F64 { @dot(self).sqrt() }

pub fn Vector.cross(self, other: Vector) -> Vector {
  Vector(@y * other.z - @z * other.y, @z * other.x - @x * other.z, @x * other.y - @y * other.x)
}

// A vector of no length has no direction, and stays as it is.
pub fn Vector.unit(self) -> Vector {
  length = @length()
  if length == 0.0 { self } else { @times(1.0 / length) }
}

// A rotation, kept as the three directions that become the axes.
pub data Turn { x: Vector, y: Vector, z: Vector }

// Turns round the y axis by `yaw`, and then round the x axis by `pitch`. Both are in radians.
pub fn Turn.new(yaw: F64, pitch: F64) -> Turn {
  x = Vector(yaw.cos(), 0.0, yaw.sin())
  y = Vector(yaw.sin() * pitch.sin(), pitch.cos(), -yaw.cos() * pitch.sin())
  Turn { x, y, z: x.cross(y) }
}

pub fn Turn.apply(self, vector: Vector) -> Vector {
  Vector(@x.dot(vector), @y.dot(vector), @z.dot(vector))
}

expect Turn(0.0, 0.0).apply(Vector(1.0, 2.0, 3.0)) == Vector(1.0, 2.0, 3.0)
expect (Turn(0.7, -1.9).apply(Vector(2.0, 3.0, 6.0)).length() - 7.0).abs() < 1e-9

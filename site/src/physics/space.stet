// The stall as it's seen from the front. Lengths are in the picture's units, with y pointing down,
// and speeds are in units a second.
import ../rules/timing { tick }

pub const width = 1400.0
pub const height = 740.0
pub const ice_level = 620.0
pub const units_per_meter = 400.0

// This is less than the real thing, which leaves a person time to make a catch.
pub const gravity = 1600.0

pub data Vector { x: F64 = 0.0, y: F64 = 0.0 }
pub Vector is vector

pub const up = Vector { y: -1.0 }

pub fn at(x: F64, y: F64) -> Vector { Vector { x, y } }

pub fn Vector.dot(self, other: Vector) -> F64 { @x * other.x + @y * other.y }
pub fn Vector.cross(self, other: Vector) -> F64 { @x * other.y - @y * other.x }
pub fn Vector.length(self) -> F64 { @dot(self).sqrt() }
pub fn Vector.angle(self) -> F64 { @y.atan2(@x) }

// A quarter turn counterclockwise on the screen, which takes right to up.
pub fn Vector.turned(self) -> Vector { at(@y, -@x) }

// A vector of zero has no direction, and stays zero.
pub fn Vector.direction(self) -> Vector {
  length = @length()
  if length == 0.0 { self } else { self / length }
}

pub fn Vector.limited_to(self, limit: F64) -> Vector {
  length = @length()
  if length <= limit { self } else { self * (limit / length) }
}

pub fn Vector.mix(self, other: Vector, share: F64) -> Vector { self + (other - self) * share }

pub fn mix(from: F64, to: F64, share: F64) -> F64 { from + (to - from) * share }

// Where something that's heading for `goal` at `speed` is, one tick later.
pub fn approach(from: F64, goal: F64, speed: F64) -> F64 {
  from + (goal - from).clamp(-speed * tick, speed * tick)
}

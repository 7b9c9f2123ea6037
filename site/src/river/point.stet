// Places and velocities on the river. It runs toward greater x, and y grows toward the south bank.

pub data Point { x: F64 = 0.0, y: F64 = 0.0 }
pub Point is vector

pub fn Point.new(x: F64, y: F64) -> Point { Point { x, y } }

// The direction at this angle, measured clockwise from downstream.
pub fn Point.toward(angle: F64) -> Point { Point(angle.cos(), angle.sin()) }

pub fn Point.dot(self, other: Point) -> F64 { @x * other.x + @y * other.y }

// This is positive if `other` points clockwise of this one, as they're seen on the screen.
pub fn Point.cross(self, other: Point) -> F64 { @x * other.y - @y * other.x }

pub fn Point.length(self) -> F64 { @dot(self).sqrt() }

pub fn Point.distance_to(self, other: Point) -> F64 { (other - self).length() }

// Whether it's no farther than this from the origin, along each axis.
pub fn Point.is_within(self, limit: F64) -> Bool { @x.abs() <= limit and @y.abs() <= limit }

// A quarter turn clockwise.
pub fn Point.turned(self) -> Point { Point(-@y, @x) }

pub fn Point.limited_to(self, longest: F64) -> Point {
  length = @length()
  if length > longest { self * (longest / length) } else { self }
}

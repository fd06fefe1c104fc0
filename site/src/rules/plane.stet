// Points in the sky. The x axis runs to the right, and the y axis runs down.
import vectors

pub type Point = vectors.Vec2<F64>

pub const origin: Point = point(0.0, 0.0)

pub fn point(x: F64, y: F64) -> Point { vectors.vec2(x, y) }

// The vector of length 1 at this angle, which is in radians, clockwise from the x axis.
pub fn direction(angle: F64) -> Point { point(angle.cos(), angle.sin()) }

pub fn angle_of(vector: Point) -> F64 { vector.y.atan2(vector.x) }

// The shortest turn from one direction to another, between -pi and pi.
pub fn turn_between(from: Point, to: Point) -> F64 { from.cross(to).atan2(from.dot(to)) }

pub fn distance(a: Point, b: Point) -> F64 { (a - b).length() }

pub fn at_most(vector: Point, length: F64) -> Point {
  vector.normalize_or_zero() * min(vector.length(), length)
}

pub fn middle(points: [Point]) -> Point {
  require not points.is_empty()

  var total = origin
  for one in points { total += one }
  total / F64(points.size)
}

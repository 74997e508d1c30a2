// Plane geometry. "Left" and "counterclockwise" are as seen with y pointing up.
import vectors

pub type Point = vectors.Vec2<F64>

pub fn point(x: F64, y: F64) -> Point { vectors.vec2(x, y) }

pub fn distance(a: Point, b: Point) -> F64 { (b - a).length() }

// Returns a vector of length 1. Between equal points any direction is as good as another.
pub fn direction(from: Point, to: Point) -> Point {
  var offset = to - from

  // Squaring a very short offset would round it away.
  if offset.length_squared() < 1e-300 { offset = offset * 1e200 }
  offset.normalize() else point(1.0, 0.0)
}

pub fn turned(vector: Point, radians: F64) -> Point {
  vector.rotate(point(radians.cos(), radians.sin()))
}

// The counterclockwise turn from one direction to another, from -pi to pi.
pub fn turn_between(from: Point, to: Point) -> F64 { from.cross(to).atan2(from.dot(to)) }

pub fn distance_to_segment(at: Point, from: Point, to: Point) -> F64 {
  squared_distance(at, from, to).sqrt()
}

fn squared_distance(at: Point, from: Point, to: Point) -> F64 {
  (along, offset) = (to - from, at - from)
  reach = offset.dot(along)
  if reach <= 0.0 { return offset.length_squared() }
  if reach >= along.length_squared() { return (to - at).length_squared() }
  along.cross(offset).powi(2) / along.length_squared()
}

// If the segments ab and cd cross, returns how far along ab that is, from 0 to 1. A point that's
// exactly on the other segment counts as being to its right, so a chain of segments that crosses at
// one of its joints crosses once.
pub fn crossing(a: Point, b: Point, c: Point, d: Point) -> F64? {
  if ((b - a).cross(c - a) > 0.0) == ((b - a).cross(d - a) > 0.0) { return none }
  (side_a, side_b) = ((d - c).cross(a - c), (d - c).cross(b - c))
  if (side_a > 0.0) == (side_b > 0.0) { none } else { side_a / (side_a - side_b) }
}

pub fn distance_between_segments(a: Point, b: Point, c: Point, d: Point) -> F64 {
  if crossing(a, b, c, d) is not none { return 0.0 }
  min(
    min(squared_distance(a, c, d), squared_distance(b, c, d)),
    min(squared_distance(c, a, b), squared_distance(d, a, b)),
  ).sqrt()
}

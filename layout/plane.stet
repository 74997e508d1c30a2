// Plane geometry. "Left" and "counterclockwise" are as seen with y pointing up.
import vectors

pub type Point = vectors.Vec2<F64>

pub fn point(x: F64, y: F64) -> Point { vectors.vec2(x, y) }

pub fn distance(a: Point, b: Point) -> F64 { (b - a).length() }

// Returns a vector of length 1. Between equal points any direction is as good as another.
pub fn direction(from: Point, to: Point) -> Point { (to - from).normalize() else point(1.0, 0.0) }

pub fn turned(vector: Point, radians: F64) -> Point {
  vector.rotate(point(radians.cos(), radians.sin()))
}

// The counterclockwise turn from one direction to another, from -pi to pi.
pub fn turn_between(from: Point, to: Point) -> F64 { from.cross(to).atan2(from.dot(to)) }

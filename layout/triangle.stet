// Where a triangle meets a line or another triangle. Only what's more than `margin` inside it
// counts, so that two which share an edge don't overlap, however that's rounded.
import ./bounds { Bounds }
import ./plane { Point, direction, distance }

// The corners go counterclockwise.
pub type Triangle { pub readonly corners: [Point; 3], margin: F64 }

// Returns none for a triangle that's too flat to have an inside.
pub fn Triangle.of(a: Point, b: Point, c: Point, margin: F64) -> Triangle? {
  twice_area = (b - a).cross(c - a)
  if twice_area.abs() <= margin * (distance(a, b) + distance(b, c) + distance(c, a)) { return none }
  Triangle { corners: if twice_area > 0.0 { [a, b, c] } else { [a, c, b] }, margin }
}

pub fn Triangle.with_margin(self, margin: F64) -> Triangle { Triangle { ..self, margin } }

pub fn Triangle.center(self) -> Point { (@corners[0] + @corners[1] + @corners[2]) / 3.0 }

// Returns the middle of the part of a line segment that's inside.
pub fn Triangle.meet_segment(self, from: Point, to: Point) -> Point? {
  var enters = 0.0, leaves = 1.0
  for i, corner in @corners {
    side = @corners[(i + 1) % 3] - corner
    depth_from = side.cross(from - corner) / side.length() - @margin
    depth_to = side.cross(to - corner) / side.length() - @margin
    if depth_from <= 0.0 and depth_to <= 0.0 { return none }
    if depth_from < 0.0 { enters = max(enters, depth_from / (depth_from - depth_to)) }
    if depth_to < 0.0 { leaves = min(leaves, depth_from / (depth_from - depth_to)) }
  }

  if enters < leaves { from.mix(to, (enters + leaves) / 2.0) } else { none }
}

// Like `meet_segment`, but a segment that runs along a side counts too.
pub fn Triangle.touch_segment(self, from: Point, to: Point) -> Point? {
  aside = direction(from, to).perpendicular() * (3.0 * @margin)
  for shift in [aside * 0.0, aside, -aside] {
    if @meet_segment(from + shift, to + shift) is some(at) { return at - shift }
  }

  none
}

// Whether a box would have to move by more than the margin to be clear of it.
pub fn Triangle.overlaps(self, box: Bounds) -> Bool {
  box.overlaps(Bounds.of(@corners), @margin) and every i, corner in @corners {
    side = @corners[(i + 1) % 3] - corner
    least = @margin * side.length()
    box.corners().any(at => side.cross(at - corner) > least)
  }
}

// Returns a point that's in both.
pub fn Triangle.meet(self, other: Triangle) -> Point? {
  for i in 0..3 {
    next = (i + 1) % 3
    if @meet_segment(other.corners[i], other.corners[next]) is some(at) { return at }
    if other.meet_segment(@corners[i], @corners[next]) is some(at) { return at }
  }

  // With no side inside the other, they're either apart or the same.
  @meet_segment(other.center(), other.center())
}

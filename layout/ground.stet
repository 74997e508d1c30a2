// The land that a band may lie on, because its destination is there.
import ./plane { Point, direction, distance, distance_to_segment }

// It's the part of these obstacles that's in a circle round the destination.
pub data Ground { obstacles: List<Int>, center: Point, radius: F64 }

// A part of a straight stretch.
pub data Part { from: Point, to: Point, is_inside: Bool }

// Cuts a stretch where it enters the circle, and where it leaves.
pub fn Ground.parts(self, from: Point, to: Point) -> List<Part> {
  if distance_to_segment(@center, from, to) >= @radius {
    return [Part { from, to, is_inside: false }]
  }

  heading = direction(from, to)
  (ahead, aside) = (heading.dot(@center - from), heading.cross(@center - from))
  half_chord = max(@radius * @radius - aside * aside, 0.0).sqrt()
  var inner = Part { from, to, is_inside: true }, outer = List<Part>()
  if ahead - half_chord > 0.0 {
    inner.from = from + heading * (ahead - half_chord)
    outer.push(Part { from, to: inner.from, is_inside: false })
  }

  if ahead + half_chord < distance(from, to) {
    inner.to = from + heading * (ahead + half_chord)
    outer.push(Part { from: inner.to, to, is_inside: false })
  }

  outer + [inner]
}

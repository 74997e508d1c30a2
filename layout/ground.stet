// The land that a band may lie on, because its destination or the origin is there. Each band has a
// list of grounds, which is empty if both of its ends are at sea.
import ./plane { Point, direction, distance, distance_to_segment }

pub type Owner = origin | destination

// It's the part of these obstacles that's in a circle round its owner.
pub data Ground { owner: Owner, obstacles: List<Int>, center: Point, radius: F64 }

// A part of a straight stretch, and the obstacles that it may lie on.
pub data Passage {
  from: Point,
  to: Point,
  ignored: List<Int> = [],
  is_near_destination: Bool = false,
}

// Whether any of a straight stretch is in the circle.
pub fn Ground.meets(self, from: Point, to: Point) -> Bool {
  distance_to_segment(@center, from, to) < @radius
}

// Cuts a straight stretch wherever it enters or leaves one of the circles.
pub fn passages(grounds: [Ground], from: Point, to: Point) -> List<Passage> {
  claim terminates
  claim never panics

  var parts: List<Passage> = [Passage { from, to }]
  for ground in grounds {
    if parts.any(each => ground.meets(each.from, each.to)) {
      parts = parts.flat_map(each => ground.cut(each))
    }
  }

  parts
}

fn Ground.cut(self, whole: Passage) -> List<Passage> {
  claim terminates
  claim never panics

  (from, to) = (whole.from, whole.to)
  if not @meets(from, to) { return [whole] }

  heading = direction(from, to)
  (ahead, aside) = (heading.dot(@center - from), heading.cross(@center - from))
  half_chord = max(@radius * @radius - aside * aside, 0.0).sqrt()
  var parts = List<Passage>(), inner = copy whole
  inner.ignored.extend(@obstacles)
  if @owner == :destination { inner.is_near_destination = true }

  if ahead - half_chord > 0.0 {
    inner.from = from + heading * (ahead - half_chord)
    parts.push(Passage { ..whole, to: inner.from })
  }

  if ahead + half_chord < distance(from, to) {
    inner.to = from + heading * (ahead + half_chord)
    parts.push(Passage { ..whole, from: inner.to })
  }

  parts.push(inner)
  parts
}

// The land that a band may lie on, because its destination or the origin is there.
import ./plane { Point, direction, distance, distance_to_segment }

// A band may cross this many times as much land as it has to, and a little more.
pub const leeway = 1.5

// It's the part of these obstacles that's in a circle round that place.
pub data Ground { obstacles: List<Int>, center: Point, radius: F64 }

// A band may have ground at either end, or both.
pub data Grounds { start: Ground? = none, end: Ground? = none }

// A part of a straight stretch.
pub data Part { from: Point, to: Point, is_inside: Bool }

fn Ground.meets(self, from: Point, to: Point) -> Bool {
  distance_to_segment(@center, from, to) < @radius
}

// Cuts a stretch where it enters the circle, and where it leaves.
pub fn Ground.parts(self, from: Point, to: Point) -> List<Part> {
  if not @meets(from, to) { return [Part { from, to, is_inside: false }] }

  heading = direction(from, to)
  (ahead, aside) = (heading.dot(@center - from), heading.cross(@center - from))
  half_chord = max(@radius * @radius - aside * aside, 0.0).sqrt()
  var inner = Part { from, to, is_inside: true }, outer = List<Part>()
  if ahead - half_chord > 0.0 {
    inner.from = from + heading * (ahead - half_chord)
    outer.push(Part { from, to: inner.from, is_inside: false })
  }

  if ahead + half_chord < distance(from, to) {
    inner.to = from + heading * (ahead + half_chord)
    outer.push(Part { from: inner.to, to, is_inside: false })
  }

  outer + [inner]
}

// A part of a straight stretch, and the obstacles that it may lie on.
pub data Passage { from: Point, to: Point, ignored: List<Int>, is_near_end: Bool }

pub fn Grounds.passages(self, from: Point, to: Point) -> List<Passage> {
  claim terminates
  claim never panics

  var passages = List<Passage>()
  for outer in parts_on(@end, from, to) {
    for inner in parts_on(@start, outer.from, outer.to) {
      var ignored = List<Int>()
      if outer.is_inside and @end is some(ground) { ignored.extend(ground.obstacles) }
      if inner.is_inside and @start is some(ground) { ignored.extend(ground.obstacles) }
      passages.push(Passage {
        from: inner.from,
        to: inner.to,
        ignored,
        is_near_end: outer.is_inside,
      })
    }
  }

  passages
}

fn parts_on(ground: Ground?, from: Point, to: Point) -> List<Part> {
  if ground is some(own) { own.parts(from, to) } else { [Part { from, to, is_inside: false }] }
}

// Whether any of a straight stretch is in either circle.
pub fn Grounds.meet(self, from: Point, to: Point) -> Bool {
  (@start is some(ground) and ground.meets(from, to))
    or (@end is some(other) and other.meets(from, to))
}

pub fn Grounds.has(self, obstacle: Int) -> Bool {
  (@start is some(ground) and ground.obstacles.has(obstacle))
    or (@end is some(other) and other.obstacles.has(obstacle))
}

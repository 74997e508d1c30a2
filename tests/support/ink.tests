// What a band covers, worked out from its outline alone. None of the package's geometry is used.
import flowmap { Band, Point }

pub data Segment { from: Point, to: Point }

pub fn distance_to_segment(at: Point, from: Point, to: Point) -> F64 {
  along = (to - from).normalize_or_zero()
  (at - from - along * (at - from).dot(along).clamp(0.0, (to - from).length())).length()
}

pub fn Segment.distance(self, at: Point) -> F64 { distance_to_segment(at, @from, @to) }

pub fn Segment.middle(self) -> Point { @from.mix(@to, 0.5) }

fn Segment.separates(self, other: Segment) -> Bool {
  along = @to - @from
  (along.cross(other.from - @from) > 0.0) != (along.cross(other.to - @from) > 0.0)
}

pub fn sides(polygon: [Point]) -> List<Segment> {
  List.filled_by(polygon.size, i => Segment {
    from: polygon[i],
    to: polygon[(i + 1) % polygon.size],
  })
}

pub fn stretches(line: [Point]) -> List<Segment> {
  List.filled_by(line.size - 1, i => Segment { from: line[i], to: line[i + 1] })
}

// The points where a segment of one list crosses a segment of the other.
pub fn crossings(first: [Segment], second: [Segment]) -> List<Point> {
  var points = List<Point>()
  for a in first {
    for b in second {
      if not (a.separates(b) and b.separates(a)) { continue }

      along = b.to - b.from
      (before, after) = (along.cross(a.from - b.from), along.cross(a.to - b.from))
      points.push(a.from.mix(a.to, before / (before - after)))
    }
  }

  points
}

// By the even-odd rule. A point on a side that two polygons share is in just one of them.
pub fn is_in(polygon: [Point], at: Point) -> Bool {
  var is_inside = false
  for i, from in polygon {
    to = polygon[(i + 1) % polygon.size]
    (low, high) = if from.y < to.y { (from, to) } else { (to, from) }
    if low.y <= at.y < high.y and (high - low).cross(at - low) > 0.0 { is_inside = not is_inside }
  }

  is_inside
}

// A band with a strip shaved off each edge. `rungs` go across it from right to left, one at each
// point of its centerline. `tiles` are the stretches between those, and then `head`, if it has one.
pub data Ink { rungs: List<Segment>, tiles: List<List<Point>>, head: List<Point>? }

pub fn Ink.of(band: Band, strip: F64) -> Ink {
  rungs = List.filled_by(band.centerline.size, i => {
    (right, left) = (band.outline[i], band.outline[band.outline.size - 1 - i])
    Segment { from: right.mix(left, strip / band.width), to: left.mix(right, strip / band.width) }
  })

  var tiles: List<List<Point>> = List.filled_by(rungs.size - 1, i => {
    [rungs[i].from, rungs[i + 1].from, rungs[i + 1].to, rungs[i].to]
  })

  head = if band.arrowhead is some(it) { shaved(it.right, it.point, it.left, strip) } else { none }
  if head is some(corners) { tiles.push(corners) }
  Ink { rungs, tiles, head }
}

// Shrinks a triangle toward the center of its incircle. Nothing is left of a flat one.
fn shaved(a: Point, b: Point, c: Point, strip: F64) -> List<Point>? {
  (ab, bc, ca) = ((b - a).length(), (c - b).length(), (a - c).length())
  radius = (b - a).cross(c - a).abs() / (ab + bc + ca)
  if radius <= strip { return none }

  center = a + ((b - a) * ca + (c - a) * ab) / (ab + bc + ca)
  [a, b, c].map(corner => corner.mix(center, strip / radius))
}

// The lines along both of its edges, and round its arrowhead.
pub fn Ink.rails(self) -> List<Segment> {
  var rails = if @head is some(corners) { sides(corners) } else { List<Segment>() }
  for i in 1..@rungs.size {
    (before, after) = (@rungs[i - 1], @rungs[i])
    rails.push(Segment { from: before.from, to: after.from })
    rails.push(Segment { from: before.to, to: after.to })
  }

  rails
}

// How many times it covers a point, leaving out its first `skipped` tiles.
pub fn Ink.layers(self, at: Point, skipped: Int = 0) -> Int {
  @tiles[skipped..].count(tile => is_in(tile, at))
}

// Whether it covers a point, or comes within `slack` of doing so.
pub fn Ink.reaches(self, at: Point, slack: F64) -> Bool {
  @tiles.any(tile => is_in(tile, at) or sides(tile).any(side => side.distance(at) <= slack))
}

pub fn Ink.meets(self, segment: Segment) -> Bool {
  @tiles.any(tile => is_in(tile, segment.from) or not crossings(sides(tile), [segment]).is_empty())
}

// Whether an edge runs backward by more than `slack`, between rung i and the next.
pub fn Ink.folds(self, i: Int, slack: F64) -> Bool {
  (before, after) = (@rungs[i], @rungs[i + 1])
  [before, after].all(rung => {
    ahead = (rung.from - rung.to).normalize_or_zero().perpendicular()
    min((after.from - before.from).dot(ahead), (after.to - before.to).dot(ahead)) < -slack
  })
}

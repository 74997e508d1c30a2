// The obstacles, and what can be asked about them.
import math { pi, tau }
import ./bounds { Bounds, Index }
import ./plane {
  Point, crossing, distance, distance_between_segments, distance_to_segment, point, turned,
}

const circle_sides = 24

// A polygon for the bands to keep off. It needn't be convex, may go either way round, and may
// repeat its first point at the end. Two points make a wall.
pub data Obstacle { outline: List<Point> }

pub fn Obstacle.rectangle(corner: Point, opposite: Point) -> Obstacle {
  Obstacle { outline: [corner, point(opposite.x, corner.y), opposite, point(corner.x, opposite.y)] }
}

// A polygon that just encloses the circle.
pub fn Obstacle.circle(center: Point, radius: F64) -> Obstacle {
  spoke = point(radius / (pi / F64(circle_sides)).cos(), 0.0)
  outline =
    List.filled_by(circle_sides, i => center + turned(spoke, tau * F64(i) / F64(circle_sides)))
  Obstacle { outline }
}

pub data Edge { obstacle: Int, from: Point, to: Point }

// No edge has a length of 0, and each obstacle's edges are together and in order.
pub type Terrain { pub readonly edges: List<Edge>, index: Index }
  claim @index.count() == @edges.size

pub fn Terrain.new(obstacles: [Obstacle]) -> Terrain {
  claim terminates
  claim never panics except ["deep recursion"]

  var edges = List<Edge>()
  for obstacle, Obstacle { outline } in obstacles {
    for i, from in outline {
      to = outline[(i + 1) % outline.size]
      if from != to { edges.push(Edge { obstacle, from, to }) }
    }
  }

  Terrain { index: Index.new(edges.map(edge => Bounds.of([edge.from, edge.to]))), edges }
}

// Returns the edges that may pass through a box.
pub fn Terrain.edges_in(self, bounds: Bounds) -> List<Edge> {
  claim terminates
  claim never panics

  @index.touching(bounds).map(i => @edges[i])
}

// Whether a box is out in the open. It may be false for one that's only near an edge.
pub fn Terrain.is_clear_of(self, bounds: Bounds) -> Bool {
  @index.touching(bounds).is_empty() and @obstacles_at(bounds.low).is_empty()
}

// Returns the obstacles whose outlines a ray from the point crosses an odd number of times.
pub fn Terrain.obstacles_at(self, at: Point) -> List<Int> {
  claim terminates
  claim never panics

  var found = List<Int>()
  for edge in @edges_in(Bounds { low: at, high: point(F64.infinity(), at.y) }) {
    rises = edge.to.y > at.y
    if (edge.from.y > at.y) == rises { continue }
    if ((edge.to - edge.from).cross(at - edge.from) > 0.0) != rises { continue }
    if found.find(edge.obstacle) is some(i) {
      _ = found.swap_remove(i)
    } else {
      found.push(edge.obstacle)
    }
  }

  found
}

// Returns the distance to the nearest edge, or `reach` if that's less.
pub fn Terrain.room_at(self, at: Point, reach: F64) -> F64 {
  var room = reach
  for edge in @edges_in(Bounds.of([at]).grown(reach)) {
    room = min(room, distance_to_segment(at, edge.from, edge.to))
  }

  room
}

// Whether a straight stretch crosses an edge. It's much quicker than `fit`.
pub fn Terrain.blocks(self, from: Point, to: Point) -> Bool {
  claim terminates
  claim never panics

  @index.any_along(from, to, 0.0, i => crossing(from, to, @edges[i].from, @edges[i].to) is not none)
}

// How badly a straight stretch fits among the obstacles. `squeeze` adds up, for each obstacle, how
// much of the clearance is missing where it's nearest. `buried` is the length that's inside them.
pub data Fit { squeeze: F64, crossings: Int, buried: F64 }

pub fn Terrain.fit(self, from: Point, to: Point, clearance: F64) -> Fit {
  claim terminates
  claim never panics

  var nearby = @index.along(from, to, clearance)
  nearby.sort()

  var squeeze = 0.0, cuts = List<F64>()
  for group in nearby.chunks_by(i => @edges[i].obstacle) {
    var room = clearance
    for i in group {
      edge = @edges[i]
      room = min(room, distance_between_segments(from, to, edge.from, edge.to))
      if crossing(from, to, edge.from, edge.to) is some(share) { cuts.push(share) }
    }

    squeeze += clearance - room
  }

  Fit { squeeze, crossings: cuts.size, buried: @buried_length(from, to, cuts) }
}

// `cuts` says how far along the segment each edge crosses it.
fn Terrain.buried_length(self, from: Point, to: Point, take cuts: List<F64>) -> F64 {
  cuts.sort()
  cuts.push(1.0)
  var start = 0.0, share = 0.0
  for end in cuts {
    if not @obstacles_at(from.mix(to, (start + end) / 2.0)).is_empty() { share += end - start }
    start = end
  }

  share * distance(from, to)
}

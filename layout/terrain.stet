// The obstacles, and what can be asked about them.
part terrain_survey

import math { pi, tau }
import ./bounds { Bounds, Index }
import ./plane {
  Point, crossing, direction, distance, distance_between_segments, distance_to_segment, point,
  turned,
}

const circle_sides = 24

// A line that starts just inside an obstacle is checked in this many parts, on its way out.
const wading_parts = 32

// A polygon for the bands to keep off. It needn't be convex, may go either way round, and may
// repeat its first point at the end. Two points make a wall.
pub data Obstacle { outline: List<Point> }

pub fn Obstacle.rectangle(corner: Point, opposite: Point) -> Obstacle {
  Obstacle { outline: [corner, point(opposite.x, corner.y), opposite, point(corner.x, opposite.y)] }
}

// A polygon that just encloses the circle.
pub fn Obstacle.circle(center: Point, radius: F64) -> Obstacle {
  spoke = point(radius / (pi / F64(circle_sides)).cos(), 0.0)
  outline =
    List.filled_by(circle_sides, i => center + turned(spoke, tau * F64(i) / F64(circle_sides)))
  Obstacle { outline }
}

pub data Edge { obstacle: Int, from: Point, to: Point }

pub fn Edge.distance(self, at: Point) -> F64 { distance_to_segment(at, @from, @to) }

pub fn Edge.blocks(self, from: Point, to: Point) -> Bool {
  crossing(from, to, @from, @to) is not none
}

// The box round an obstacle.
data Extent { obstacle: Int, bounds: Bounds }

// No edge has a length of 0, and each obstacle's edges are together and in order.
pub type Terrain {
  pub readonly edges: List<Edge>,
  index: Index,
  extents: List<Extent>,
  extent_index: Index,
}
  claim @index.count() == @edges.size and @extent_index.count() == @extents.size

pub fn Terrain.new(obstacles: [Obstacle]) -> Terrain {
  claim terminates
  claim never panics except ["deep recursion"]

  var edges = List<Edge>(), extents = List<Extent>()
  for obstacle, Obstacle { outline } in obstacles {
    if not outline.is_empty() {
      extents.push(Extent { obstacle, bounds: Bounds.of(outline) })
    }

    for i, from in outline {
      to = outline[(i + 1) % outline.size]
      if from != to { edges.push(Edge { obstacle, from, to }) }
    }
  }

  index = Index.new(edges.map(edge => Bounds.of([edge.from, edge.to])))
  Terrain { edges, index, extent_index: Index.new(extents.map(extent => extent.bounds)), extents }
}

// Returns the edges that may pass through a box.
pub fn Terrain.edges_in(self, bounds: Bounds) -> List<Edge> {
  claim terminates
  claim never panics

  @index.touching(bounds).map(i => @edges[i])
}

// Returns the edges that are within `reach` of a point.
pub fn Terrain.edges_near(self, at: Point, reach: F64) -> List<Edge> {
  claim terminates
  claim never panics

  @edges_in(Bounds.of([at]).grown(reach)).filter(edge => edge.distance(at) <= reach)
}

// Whether any edge within `reach` of a point passes a test. It stops at the first that does.
pub fn Terrain.any_edge_near(self, at: Point, reach: F64, passes: fn(Edge) -> Bool) -> Bool {
  @index.any_in(
    Bounds.of([at]).grown(reach),
    i => passes(@edges[i]) and @edges[i].distance(at) <= reach,
  )
}

// Returns the edges that a straight stretch may cross.
pub fn Terrain.edges_along(self, from: Point, to: Point) -> List<Edge> {
  claim terminates
  claim never panics

  @index.along(from, to, 0.0).map(i => @edges[i])
}

// Whether a point is within `reach` of the outline of each of some obstacles.
pub fn Terrain.is_on_edges_of(self, obstacles: [Int], at: Point, reach: F64) -> Bool {
  claim terminates
  claim never panics

  near = @edges_near(at, reach)
  obstacles.all(obstacle => near.any(edge => edge.obstacle == obstacle))
}

// Whether a box is out in the open. It may be false for one that's only near an edge.
pub fn Terrain.is_clear_of(self, bounds: Bounds) -> Bool {
  not @index.any_touching(bounds) and @obstacles_at(bounds.low).is_empty()
}

// Returns the obstacles whose outlines a ray from the point crosses an odd number of times.
pub fn Terrain.obstacles_at(self, at: Point) -> List<Int> {
  claim terminates
  claim never panics

  var found = List<Int>()
  for i in @extent_index.touching(Bounds.of([at])) {
    Extent { obstacle, bounds } = @extents[i]
    var is_inside = false
    @index.each_in(Bounds { low: at, high: point(bounds.high.x, at.y) }, j => {
      if @edges[j].obstacle == obstacle and @edges[j].crosses_ray(at) { is_inside = not is_inside }
    })

    if is_inside { found.push(obstacle) }
  }

  found
}

// Returns the obstacles that a box is over `depth` into, or that its center is in.
pub fn Terrain.obstacles_under(self, box: Bounds, depth: F64) -> List<Int> {
  claim terminates
  claim never panics

  var found = @obstacles_at(box.center())
  for edge in @edges_in(box) {
    if box.is_cut_by(edge.from, edge.to, depth) { found.push_unique(edge.obstacle) }
  }

  found
}

// Whether it crosses the ray that leaves a point along the x axis.
fn Edge.crosses_ray(self, at: Point) -> Bool {
  rises = @to.y > at.y
  (@from.y > at.y) != rises and ((@to - @from).cross(at - @from) > 0.0) == rises
}

// Returns an edge that a straight stretch crosses, if there's any. It's much quicker than `fit`.
pub fn Terrain.blocker(self, from: Point, to: Point) -> Edge? {
  claim terminates
  claim never panics

  @edges[try @index.first_along(from, to, 0.0, i => @edges[i].blocks(from, to))]
}

// Adds the obstacles that a straight stretch crosses to those that it starts `on`.
pub fn Terrain.land_between(self, from: Point, to: Point, take on: List<Int> = []) -> List<Int> {
  claim terminates
  claim never panics

  for edge in @edges_along(from, to) {
    if edge.blocks(from, to) { on.push_unique(edge.obstacle) }
  }

  on
}

// Returns how far along a ray each edge that it crosses is, with the nearest first.
pub fn Terrain.shores_along(self, from: Point, heading: Point) -> List<F64> {
  claim terminates
  claim never panics

  length = @span(from)
  to = from + heading * length
  shares =
    @index.along(from, to, 0.0).filter_map(i => crossing(from, to, @edges[i].from, @edges[i].to))
  shares.map(share => share * length).sorted_by(range => range)
}

// Whether the ray from one point through another goes on to cross any of some obstacles.
pub fn Terrain.has_beyond(self, obstacles: [Int], from: Point, through: Point) -> Bool {
  claim terminates
  claim never panics

  end = through + direction(from, through) * @span(through)
  @land_between(through, end).any(obstacle => obstacles.has(obstacle))
}

// A ray that's this long goes past every edge.
fn Terrain.span(self, from: Point) -> F64 {
  bounds = @index.bounds() else return 0.0
  2.0 * (distance(from, bounds.low) + distance(from, bounds.high))
}

// Whether a line goes into an obstacle or through it. It may start on the outline, or start inside
// and come out, if it's never over `graze` deep. Things that are within `slack` are touching.
pub fn Terrain.is_entered(self, obstacle: Int, line: [Point], graze: F64, slack: F64) -> Bool {
  proved require line.size > 0
  claim terminates
  claim never panics

  shore = @edges_in(Bounds.of(line).grown(graze + slack)).filter(edge => edge.obstacle == obstacle)
  var launch = line[0]
  var is_wading = @is_in(obstacle, launch) and shore.all(edge => edge.distance(launch) > slack)
  for i in 1..line.size {
    var from = line[i - 1], to = line[i]
    if is_wading {
      exit = first_crossing(shore, from, to)
      if not stays_near(shore, from, exit else to, graze + slack) { return true }
      launch = exit else continue
      (from, is_wading) = (launch, false)
    }

    if @is_in(obstacle, from.mix(to, 0.5)) { return true }
    for edge in shore {
      if from == launch and edge.distance(from) <= slack { continue }
      if distance_between_segments(from, to, edge.from, edge.to) <= slack { return true }
    }
  }

  false
}

fn Terrain.is_in(self, obstacle: Int, at: Point) -> Bool { @obstacles_at(at).has(obstacle) }

fn first_crossing(edges: [Edge], from: Point, to: Point) -> Point? {
  shares = edges.filter_map(edge => crossing(from, to, edge.from, edge.to))
  from.mix(to, try shares.min_by(share => share))
}

// Whether all of a stretch is within `reach` of the edges. A part of it is if both its ends are
// within reach of the same edge.
fn stays_near(edges: [Edge], from: Point, to: Point, reach: F64) -> Bool {
  every part in 0..wading_parts {
    ends = [part, part + 1].map(end => from.mix(to, F64(end) / F64(wading_parts)))
    edges.any(edge => ends.all(end => edge.distance(end) <= reach))
  }
}

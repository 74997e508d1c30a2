// The best way back to the origin from anywhere, as a chain of waypoints that stand off the
// obstacles' corners. There's always a way: squeezing past an obstacle, or even crossing one, is
// allowed, but costs more than any reasonable detour.
import math { pi }
import ./bounds { Bounds }
import ./grid { Grid }
import ./plane { Point, direction, distance, turn_between, turned }
import ./terrain { Edge, Terrain }

// The origin is a waypoint too, and its own `next`.
pub const origin_waypoint = 0

// Waypoints stand this many clearances off, which leaves slack for the legs between them.
const standoff = 1.25
const place_steps = 16

// Scraping an obstacle has a toll of 1, and this is the toll for crossing one of its edges.
const crossing_toll = 3.0

// A toll of 1 is as bad as a detour of this many times the map's diagonal.
const detour_per_toll = 10.0

// A way back, whose first leg leads to the waypoint `next`. `toll` is for all of its legs.
pub data Way { next: Int, length: F64, toll: F64 }

pub data Waypoint { at: Point, way: Way }

// Each waypoint comes after the one that it leads to.
pub type Routes { terrain: Terrain, detour: F64, pub readonly waypoints: List<Waypoint> }
  claim @waypoints.size > 0
  claim every i, waypoint in @waypoints { 0 <= waypoint.way.next < max(i, 1) }

pub spec fn Routes.has(self, waypoint: Int) -> Bool { 0 <= waypoint < @waypoints.size }

// `places` are where the waypoints go, and `clearance` is the room that a leg needs on each side.
pub fn Routes.new(
  take terrain: Terrain,
  origin: Point,
  targets: [Point],
  places: [Point],
  clearance: F64,
) -> Routes {
  claim terminates
  claim never panics

  bounds = Bounds.of(places + targets + [origin])
  start = Waypoint { at: origin, way: Way { next: origin_waypoint, length: 0.0, toll: 0.0 } }
  detour = detour_per_toll * distance(bounds.low, bounds.high)
  var routes = Routes { terrain, detour, waypoints: [start] }

  // This is Dijkstra's algorithm, with a leg between every two waypoints that can see each other.
  // One that's walled off is reached straight from the origin, or from another that was.
  var waiting =
    places.map(at => Waypoint { at, way: routes.way_by(origin_waypoint, at, clearance) })
  while waiting.find_min_by(waypoint => routes.cost(waypoint.way)) is some(nearest) {
    invariant every waypoint in waiting { routes.has(waypoint.way.next) }
    decreases waiting.size

    routes.waypoints.push(waiting.swap_remove(nearest))
    for edit waypoint in waiting {
      routes.try_way(
        edit waypoint.way,
        routes.waypoints.size - 1,
        waypoint.at,
        clearance,
        may_cross: false,
      )
    }
  }

  routes
}

// Returns the best way back from a point, for a band that needs this much clearance.
pub fn Routes.way_from(self, at: Point, clearance: F64) -> Way {
  claim terminates
  claim never panics
  claim @has(result.next)

  var best = @way_by(origin_waypoint, at, clearance)
  for may_cross in [false, true] {
    for next in 1..@waypoints.size { @try_way(edit best, next, at, clearance, may_cross) }
    if best.toll < crossing_toll { break }
  }

  best
}

// Returns the first waypoint that the ways back from both a and b pass.
pub fn Routes.common_waypoint(self, take a: Int, take b: Int) -> Int {
  require 0 <= a < @waypoints.size, 0 <= b < @waypoints.size
  claim terminates
  claim never panics
  claim @has(result)

  while a != b {
    decreases a + b

    if a > b { a = @waypoints[a].way.next } else { b = @waypoints[b].way.next }
  }

  a
}

// It's 0 for a leg that keeps its clearance.
pub fn Routes.toll(self, from: Point, to: Point, clearance: F64) -> F64 {
  claim terminates
  claim never panics

  fit = @terrain.fit(from, to, clearance)
  (fit.squeeze + fit.buried) / clearance + crossing_toll * F64(fit.crossings)
}

fn Routes.cost(self, way: Way) -> F64 { way.length + @detour * way.toll }

fn Routes.way_by(self, next: Int, at: Point, clearance: F64) -> Way {
  waypoint = @waypoints[next]
  toll = waypoint.way.toll + @toll(at, waypoint.at, clearance)
  Way { next, length: waypoint.way.length + distance(at, waypoint.at), toll }
}

// Working out a toll is slow, so it's skipped for a leg that couldn't win even without one.
fn Routes.try_way(self, edit best: Way, next: Int, at: Point, clearance: F64, may_cross: Bool) {
  proved require @has(next)
  claim terminates
  claim never panics
  claim best.next == next or best.next == old best.next

  waypoint = @waypoints[next]
  if @cost(waypoint.way) + distance(at, waypoint.at) >= @cost(best) { return }
  if not may_cross and @terrain.blocks(at, waypoint.at) { return }

  way = @way_by(next, at, clearance)
  if @cost(way) < @cost(best) { best = way }
}

// Returns places for waypoints, with this much room wherever there is that much.
//
// A detailed coastline has many more corners than a band could follow, so a waypoint that's close
// to an earlier one is left out.
pub fn corner_places(terrain: Terrain, clearance: F64) -> List<Point> {
  claim terminates
  claim never panics

  var places = List<Point>(), grid = Grid.new(clearance / 2.0)
  for edges in terrain.edges.chunks_by(edge => edge.obstacle) {
    for i, edge in edges {
      after = edges[(i + 1) % edges.size].to
      offsets = corner_offsets(direction(edge.from, edge.to), direction(edge.to, after))
      corners = offsets.filter_map(offset => roomiest_place(terrain, edge.to, offset, clearance))
      for Place { at, room } in corners + strait_places(terrain, edge, clearance) {
        if grid.has_within(at, min(room, clearance) / 2.0) { continue }

        grid.add(at)
        places.push(at)
      }
    }
  }

  places
}

data Place { at: Point, room: F64 }

// If a long edge is one shore of a strait, its corners' places may be out of line with the water.
// So these are in the middle of the strait, level with each end.
fn strait_places(terrain: Terrain, edge: Edge, clearance: F64) -> List<Place> {
  if distance(edge.from, edge.to) < clearance { return [] }

  normal = direction(edge.from, edge.to).perpendicular()
  starts = [(edge.from, normal), (edge.from, -normal), (edge.to, normal), (edge.to, -normal)]
  places =
    starts.filter_map(((corner, offset)) => roomiest_place(terrain, corner, offset, clearance))
  places.filter(place => place.room < clearance)
}

// Returns points on the outside of a turn, whose legs stay 1 away from its corner and edges. A turn
// that's sharper than a right angle gets two.
fn corner_offsets(before: Point, after: Point) -> List<Point> {
  turn = turn_between(before, after)
  count = if turn.abs() > pi / 2.0 { 2 } else { 1 }
  half_step = turn / F64(2 * count)
  outside = if turn > 0.0 { -before.perpendicular() } else { before.perpendicular() }
  outward = outside / half_step.cos()
  List.filled_by(count, i => turned(outward, half_step * F64(2 * i + 1)))
}

// Steps away from a corner, until it's far enough or would be getting nearer to something else.
// Returns none if that way leads into an obstacle, or has next to no room.
fn roomiest_place(terrain: Terrain, corner: Point, offset: Point, clearance: F64) -> Place? {
  step = standoff * clearance / F64(place_steps)

  // No step has more room than its distance from the corner, so only the edges in a circle round
  // the last step matter. It's a little larger than that, to be sure of including the corner.
  span = offset * (standoff * clearance)
  nearby = terrain.edges_near(corner + span, 1.01 * span.length())

  var best = Place { at: corner, room: 0.0 }
  for i in 1..=place_steps {
    at = corner + offset * (step * F64(i))
    var room = F64.infinity()
    for edge in nearby { room = min(room, edge.distance(at)) }
    if room <= best.room { break }
    best = Place { at, room }
  }

  if best.room >= step and terrain.obstacles_at(best.at).is_empty() { best } else { none }
}

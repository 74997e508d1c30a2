// The best way back to the origin from anywhere, as a chain of waypoints that stand off the
// obstacles' corners. There's always a way: squeezing past an obstacle, or even crossing one, is
// allowed, but costs more than any reasonable detour. Among very many corners, a way may be a
// little longer than the best.
//
// The search is here, and the two other parts have what makes it quick.
part routes_frontier, routes_shortcuts

import ./bounds { Bounds }
import ./chart { Chart, are_within }
import ./homeland { Homeland }
import ./plane { Point, crossing, distance }
import ./terrain { Terrain }
import ./tolls { Tolls, crossing_toll, toll_slack }

// The origin is a waypoint too, and its own `next`.
pub const origin_waypoint = 0

// A toll of 1 is as bad as a detour of this many times the map's diagonal.
const detour_per_toll = 10.0

// A way back, whose first leg leads to the waypoint `next`. `toll` is for all of its legs.
pub data Way { next: Int, length: F64, toll: F64 }

// A landing is only for the arrows that go ashore there, and no other way leads to it.
pub data Waypoint { at: Point, way: Way, is_landing: Bool = false }

// Each waypoint comes after the one that it leads to. `waypoint_at` has the waypoint at each of the
// chart's places, and `landings` has the one that each destination on land is reached from.
pub type Routes {
  terrain: read Terrain,
  pub readonly chart: read Chart,
  pub readonly detour: F64,
  pub readonly tolls: Tolls,
  homeland: Homeland?,
  waypoint_at: List<Int?>,
  pub readonly waypoints: List<Waypoint>,
  pub readonly landings: Map<Int, Int> = Map(),
}
  claim @waypoints.size > 0 and @waypoint_at.size == @chart.places.size
  claim every i, waypoint in @waypoints { 0 <= waypoint.way.next < max(i, 1) }
  claim every entry in @waypoint_at {
    if entry is some(i) { 0 <= i < @waypoints.size }
  }
  claim every _, waypoint in @landings { 0 <= waypoint < @waypoints.size }

pub spec fn Routes.has(self, waypoint: Int) -> Bool { 0 <= waypoint < @waypoints.size }

// `clearance` is the room that a leg needs on each side. If that can't be had, it keeps each of the
// `tight_clearances` if there's any way to, since some band is on land with less.
pub fn Routes.new(
  terrain: Terrain,
  origin: Point,
  targets: [Point],
  chart: Chart,
  clearance: F64,
  tight_clearances: [F64] = [],
  homeland: Homeland? = none,
) -> Routes {
  claim terminates
  claim never panics

  places = chart.places
  bounds = Bounds.of(places + targets + [origin])
  start = Waypoint { at: origin, way: Way { next: origin_waypoint, length: 0.0, toll: 0.0 } }
  detour = detour_per_toll * distance(bounds.low, bounds.high)
  var routes = Routes {
    terrain,
    chart,
    detour,
    tolls: Tolls { terrain, tight_clearances },
    homeland,
    waypoint_at: List.filled(places.size, none),
    waypoints: [start],
  }

  // This is Dijkstra's algorithm, with a leg between neighbors that can see each other. A place
  // that's walled off is reached straight from the origin, or from another that was.
  var frontier = Frontier.new(routes, clearance)
  while frontier.pop(routes) is some(place) {
    decreases routes.waypoint_at.count(entry => entry is none)

    (next, way) = (routes.waypoints.size, frontier.way_from(routes, place))
    routes.waypoints.push(Waypoint { at: places[place], way })
    routes.waypoint_at[place] = next
    for other in chart.links[place] {
      if routes.waypoint_at[other] is none { frontier.try_leg(routes, other, next) }
    }
  }

  routes
}

// Returns the best way back from a point, for a band that needs this much clearance.
pub fn Routes.way_from(self, at: Point, clearance: F64) -> Way {
  claim terminates
  claim never panics
  claim @has(result.next)

  var best = @way_by(origin_waypoint, at, clearance)

  // Only arrows that go overland fork on the origin's land.
  if @homeland is some(homeland) and homeland.has(at, @terrain) { return best }

  start = @start_at(at, clearance)
  for may_cross in [false, true] {
    // Among many waypoints, a good way by a near one rules out most of the rest. And a leg that has
    // to cross the land is slow to judge, and does best to be short, so it isn't tried farther off.
    if @chart.has_many_places {
      @try_near(edit best, start, @chart.around(@terrain, at, may_cross), may_cross)
      if may_cross { break }
    }

    for next in 1..@waypoints.size { @try_way(edit best, next, start, may_cross) }
    if best.toll < crossing_toll { break }
  }

  best
}

// Returns the new waypoint.
pub fn Routes.add_landing(edit self, at: Point, way: Way) -> Int {
  proved require @has(way.next)
  claim result == old @waypoints.size and @waypoints.size == result + 1

  @waypoints.push(Waypoint { at, way, is_landing: true })
  @waypoints.size - 1
}

pub fn Routes.land(edit self, tip: Int, waypoint: Int) {
  proved require @has(waypoint)

  @landings[tip] = waypoint
}

// Returns the first waypoint that the ways back from both a and b pass.
pub fn Routes.common_waypoint(self, take a: Int, take b: Int) -> Int {
  require 0 <= a < @waypoints.size, 0 <= b < @waypoints.size
  claim terminates
  claim never panics
  claim @has(result)

  while a != b {
    invariant @has(a) and @has(b)
    decreases a + b

    if a > b { a = @waypoints[a].way.next } else { b = @waypoints[b].way.next }
  }

  a
}

// Whether the way back from a point crosses a leg.
pub fn Routes.crosses(self, at: Point, way: Way, leg: (Point, Point)) -> Bool {
  proved require @has(way.next)
  claim terminates
  claim never panics

  var from = at, next = way.next
  loop {
    decreases next

    waypoint = @waypoints[next]
    if crossing(from, waypoint.at, leg.0, leg.1) is not none { return true }
    if next == origin_waypoint { return false }
    (from, next) = (waypoint.at, waypoint.way.next)
  }
}

// The toll for the leg from a point to a waypoint.
pub fn Routes.toll_to(self, next: Int, at: Point, clearance: F64) -> F64 {
  proved require @has(next)
  claim terminates
  claim never panics

  @tolls.on_leg(at, @leg_end(next, at), clearance)
}

// A leg to an origin on land pays as if that were on the shore, so long as it comes ashore near
// there.
fn Routes.leg_end(self, next: Int, from: Point) -> Point {
  if next == origin_waypoint and @homeland is some(homeland) {
    homeland.launch(from, @terrain)
  } else {
    @waypoints[next].at
  }
}

pub fn Routes.cost(self, way: Way) -> F64 { way.length + @detour * way.toll }

pub fn Routes.way_by(self, next: Int, at: Point, clearance: F64) -> Way {
  @way_up_to(F64.infinity(), next, at, clearance)
}

// Its toll may be infinite if that of its first leg is over the limit.
fn Routes.way_up_to(self, limit: F64, next: Int, at: Point, clearance: F64) -> Way {
  waypoint = @waypoints[next]
  toll = waypoint.way.toll + @tolls.up_to(limit, at, @leg_end(next, at), clearance)
  Way { next, length: waypoint.way.length + distance(at, waypoint.at), toll }
}

// The best way back to the origin from anywhere, as a chain of waypoints that stand off the
// obstacles' corners. There's always a way: squeezing past an obstacle, or even crossing one, is
// allowed, but costs more than any reasonable detour. Among very many corners, a way may be a
// little longer than the best.
import ./bounds { Bounds }
import ./chart { Chart, are_within }
import ./homeland { Homeland }
import ./plane { Point, crossing, distance }
import ./terrain { Terrain }
import ./tolls { Tolls, crossing_toll, toll_slack }

// The origin is a waypoint too, and its own `next`.
pub const origin_waypoint = 0

// A toll of 1 is as bad as a detour of this many times the map's diagonal.
const detour_per_toll = 10.0

// A way back, whose first leg leads to the waypoint `next`. `toll` is for all of its legs.
pub data Way { next: Int, length: F64, toll: F64 }

// A landing is only for the arrows that go ashore there, and no other way leads to it.
pub data Waypoint { at: Point, way: Way, is_landing: Bool = false }

// Where a way back begins, for a band that needs this much clearance. If there's less room than
// that at the point itself, every leg from it has at least `least_toll`.
data Start { at: Point, clearance: F64, least_toll: F64 }

// Among many places, most legs straight from the origin cross much land, and are slow to judge. So
// one is only judged up to a toll, which is raised by this factor each time the search gets there.
const deepening = 4.0
const max_deepenings = 8

type Doubts = Int where 0 <= it <= max_deepenings

// A place that's waiting to become a waypoint, and the cost of a way back from it. If it has
// `doubts` left, that's only the least that a leg straight from the origin could cost.
data Offer { cost: F64, place: Int, doubts: Doubts = 0 }

fn is_cheaper(a: Offer, b: Offer) -> Bool { a.cost < b.cost }

// Each waypoint comes after the one that it leads to. `waypoint_at` has the waypoint at each of the
// chart's places, and `landings` has the one that each destination on land is reached from.
pub type Routes {
  terrain: read Terrain,
  pub readonly chart: read Chart,
  pub readonly detour: F64,
  pub readonly tolls: Tolls,
  homeland: Homeland?,
  waypoint_at: List<Int?>,
  pub readonly waypoints: List<Waypoint>,
  pub readonly landings: Map<Int, Int> = Map(),
}
  claim @waypoints.size > 0 and @waypoint_at.size == @chart.places.size
  claim every i, waypoint in @waypoints { 0 <= waypoint.way.next < max(i, 1) }
  claim every entry in @waypoint_at {
    if entry is some(i) { 0 <= i < @waypoints.size }
  }
  claim every _, waypoint in @landings { 0 <= waypoint < @waypoints.size }

pub spec fn Routes.has(self, waypoint: Int) -> Bool { 0 <= waypoint < @waypoints.size }

// `clearance` is the room that a leg needs on each side. If that can't be had, it keeps each of the
// `tight_clearances` if there's any way to, since some band is on land with less.
pub fn Routes.new(
  terrain: Terrain,
  origin: Point,
  targets: [Point],
  chart: Chart,
  clearance: F64,
  tight_clearances: [F64] = [],
  homeland: Homeland? = none,
) -> Routes {
  claim terminates
  claim never panics

  places = chart.places
  bounds = Bounds.of(places + targets + [origin])
  start = Waypoint { at: origin, way: Way { next: origin_waypoint, length: 0.0, toll: 0.0 } }
  detour = detour_per_toll * distance(bounds.low, bounds.high)
  var routes = Routes {
    terrain,
    chart,
    detour,
    tolls: Tolls { terrain, tight_clearances },
    homeland,
    waypoint_at: List.filled(places.size, none),
    waypoints: [start],
  }

  // This is Dijkstra's algorithm, with a leg between neighbors that can see each other. A place
  // that's walled off is reached straight from the origin, or from another that was.
  var ways = List.filled(places.size, Way { ..start.way, toll: F64.infinity() })
  starts = places.map(at => routes.start_at(at, clearance))
  var first_offers = List<Offer>()
  for place in 0..places.size {
    doubts = if chart.is_crowded { max_deepenings } else { 0 }
    first_offers.push(routes.direct_offer(edit ways[place], place, clearance, doubts))
  }

  var offers = Heap.of(first_offers, is_cheaper)
  while offers.pop(is_cheaper) is some(Offer { place, doubts, .. }) {
    invariant routes.fits(chart, ways, offers)
    decreases (
      routes.waypoint_at.count(entry => entry is none),
      offers.items().sum(offer => offer.doubts + 1),
    )

    if routes.waypoint_at[place] is not none { continue }

    if doubts > 0 {
      offers.push(routes.direct_offer(edit ways[place], place, clearance, doubts - 1), is_cheaper)
      continue
    }

    // Legs between neighbors alone would zigzag, so this cuts the corners.
    var way = ways[place]
    if chart.is_crowded {
      routes.try_near(edit way, starts[place], chart.links[place], may_cross: false)
    }

    next = routes.waypoints.size
    routes.waypoints.push(Waypoint { at: places[place], way })
    routes.waypoint_at[place] = next
    for other in chart.links[place] {
      if routes.waypoint_at[other] is not none { continue }

      routes.try_way(edit ways[other], next, starts[other], may_cross: false)
      if ways[other].next == next {
        offers.push(Offer { cost: routes.cost(ways[other]), place: other }, is_cheaper)
      }
    }
  }

  routes
}

// Tries the leg straight from the origin to a place, as far as the toll for this many `doubts`.
fn Routes.direct_offer(self, edit best: Way, place: Int, clearance: F64, doubts: Doubts) -> Offer {
  proved require 0 <= place < @chart.places.size
  claim terminates
  claim never panics
  claim result.place == place and result.doubts <= doubts
  claim best.next == origin_waypoint or best.next == old best.next

  first = @tolls.over_one_island(clearance)
  limit = if doubts > 0 { first * deepening.powi(max_deepenings - doubts) } else { F64.infinity() }
  way = @way_under(limit, origin_waypoint, @chart.places[place], clearance)
  if not way.toll.is_finite() {
    return Offer { cost: @cost(Way { ..way, toll: limit }), place, doubts }
  }

  if not @cost(best) < @cost(way) { best = way }
  Offer { cost: @cost(way), place }
}

// There's a way for each of the chart's places, and each offer is for one of them.
spec fn Routes.fits(self, chart: Chart, ways: [Way], offers: Heap<Offer>) -> Bool {
  ways.size == chart.places.size
    and @waypoint_at.size == ways.size
    and (every way in ways { @has(way.next) })
    and every offer in offers.items() { 0 <= offer.place < ways.size }
}

// Returns the best way back from a point, for a band that needs this much clearance.
pub fn Routes.way_from(self, at: Point, clearance: F64) -> Way {
  claim terminates
  claim never panics
  claim @has(result.next)

  var best = @way_by(origin_waypoint, at, clearance)

  // Only arrows that go overland fork on the origin's land.
  if @homeland is some(homeland) and homeland.has(at, @terrain) { return best }

  start = @start_at(at, clearance)
  for may_cross in [false, true] {
    // Among many waypoints, a good way by a near one rules out most of the rest. And a leg that has
    // to cross the land is slow to judge, and does best to be short, so it isn't tried farther off.
    if @chart.is_crowded {
      @try_near(edit best, start, @chart.around(@terrain, at, may_cross), may_cross)
      if may_cross { break }
    }

    for next in 1..@waypoints.size { @try_way(edit best, next, start, may_cross) }
    if best.toll < crossing_toll { break }
  }

  best
}

// Returns the new waypoint.
pub fn Routes.add_landing(edit self, at: Point, way: Way) -> Int {
  proved require @has(way.next)
  claim result == old @waypoints.size and @waypoints.size == result + 1

  @waypoints.push(Waypoint { at, way, is_landing: true })
  @waypoints.size - 1
}

pub fn Routes.land(edit self, tip: Int, waypoint: Int) {
  proved require @has(waypoint)

  @landings[tip] = waypoint
}

// Returns the first waypoint that the ways back from both a and b pass.
pub fn Routes.common_waypoint(self, take a: Int, take b: Int) -> Int {
  require 0 <= a < @waypoints.size, 0 <= b < @waypoints.size
  claim terminates
  claim never panics
  claim @has(result)

  while a != b {
    invariant @has(a) and @has(b)
    decreases a + b

    if a > b { a = @waypoints[a].way.next } else { b = @waypoints[b].way.next }
  }

  a
}

// Whether the way back from a point crosses a leg.
pub fn Routes.crosses(self, at: Point, way: Way, leg: (Point, Point)) -> Bool {
  proved require @has(way.next)
  claim terminates
  claim never panics

  var from = at, next = way.next
  loop {
    decreases next

    waypoint = @waypoints[next]
    if crossing(from, waypoint.at, leg.0, leg.1) is not none { return true }
    if next == origin_waypoint { return false }
    (from, next) = (waypoint.at, waypoint.way.next)
  }
}

// The toll for the leg from a point to a waypoint.
pub fn Routes.toll_to(self, next: Int, at: Point, clearance: F64) -> F64 {
  proved require @has(next)
  claim terminates
  claim never panics

  @tolls.on_leg(at, @leg_end(next, at), clearance)
}

// A leg to an origin on land pays as if that were on the shore, so long as it comes ashore near
// there.
fn Routes.leg_end(self, next: Int, from: Point) -> Point {
  if next == origin_waypoint and @homeland is some(homeland) {
    homeland.launch(from, @terrain)
  } else {
    @waypoints[next].at
  }
}

pub fn Routes.cost(self, way: Way) -> F64 { way.length + @detour * way.toll }

pub fn Routes.way_by(self, next: Int, at: Point, clearance: F64) -> Way {
  @way_under(F64.infinity(), next, at, clearance)
}

fn Routes.way_under(self, limit: F64, next: Int, at: Point, clearance: F64) -> Way {
  waypoint = @waypoints[next]
  toll = waypoint.way.toll + @tolls.up_to(limit, at, @leg_end(next, at), clearance)
  Way { next, length: waypoint.way.length + distance(at, waypoint.at), toll }
}

fn Routes.start_at(self, at: Point, clearance: F64) -> Start {
  claim terminates
  claim never panics

  Start {
    at,
    clearance,
    least_toll: if @chart.is_crowded {
      max(@tolls.on_leg(at, at, clearance) - toll_slack, 0.0)
    } else {
      0.0
    },
  }
}

// What the way by a waypoint would cost, if its first leg had no toll.
fn Routes.least_cost(self, next: Int, at: Point) -> F64 {
  @cost(@waypoints[next].way) + distance(at, @waypoints[next].at)
}

// Tries a leg to the waypoint at each of some places, and to the one that it leads to.
fn Routes.try_near(self, edit best: Way, start: Start, places: [Int], may_cross: Bool) {
  proved require @has(best.next) and are_within(places, @waypoint_at.size)
  claim terminates
  claim never panics
  claim @has(best.next)

  var candidates = List<Int>()
  for place in places {
    waypoint = @waypoint_at[place] else continue
    candidates.push_unique(waypoint)
    candidates.push_unique(@waypoints[waypoint].way.next)
  }

  candidates.sort_by(next => @least_cost(next, start.at))
  for next in candidates { @try_way(edit best, next, start, may_cross) }
}

// Working out a toll is slow, so it's skipped for a leg that couldn't win even without one, and
// given up once it's too much.
fn Routes.try_way(self, edit best: Way, next: Int, start: Start, may_cross: Bool) {
  proved require @has(next)
  claim terminates
  claim never panics
  claim best.next == next or best.next == old best.next

  Start { at, clearance, least_toll } = start
  if @waypoints[next].is_landing or @least_cost(next, at) + @detour * least_toll >= @cost(best) {
    return
  }

  if not may_cross and @terrain.blocker(at, @waypoints[next].at) is not none { return }

  limit = (@cost(best) - @least_cost(next, at)) / @detour + toll_slack
  way = @way_under(limit, next, at, clearance)
  if @cost(way) < @cost(best) { best = way }
}

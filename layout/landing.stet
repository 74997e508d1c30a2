// An arrow to a destination on land has to lie on that land, and a toll for that would buy any
// detour that saved a step of it. So the land near the destination is free, and the arrow is
// steered by sea to a landing, from which it goes straight in.
import math { tau }
import ./course { Plan, arrowhead_length, clearance, hub_radius }
import ./ground { Ground, leeway }
import ./overlaps { graze }
import ./places { standoff }
import ./plane { Point, direction, distance, turned }
import ./routes { Routes, origin_waypoint, toll_for }
import ./scale { Scale }
import ./terrain { Fit, Terrain }

const bearing_count = 32

// A line that leaves a shore at a slant takes longer to get clear of it, by up to this many times.
const max_slant = 3

// With more destinations than this on one's ground, they have no room to come in side by side.
const max_abreast = 30

// A destination on land. `room` is its arrow's clearance, and `exits` are where it might land from.
data Site { tip: Int, ground: Ground, room: F64, exits: List<Point> }

// `at` is in open water, and the line to it leaves the land after a length of `ashore`.
data Exit { at: Point, ashore: F64 }

data Landing { waypoint: Int, obstacles: List<Int> }

// Gives each destination on land a landing, and returns the ground that its arrow may lie on.
// Arrows that share a landing join on land, which leaves room for many more of them.
pub fn add_landings(
  edit routes: Routes,
  plan: Plan,
  targets: [Point],
  terrain: Terrain,
  may_share: Bool,
) -> Map<Int, Ground> {
  proved require targets.size == plan.tree.amounts.size
  claim terminates
  claim never panics

  var sites = List<Site>()
  for tip, target in targets {
    if routes.home is some(home) and home.overland.has(tip) {
      routes.land(tip, origin_waypoint)
    } else if Site.of(plan, tip, target, terrain) is some(site) {
      sites.push(site)
    }
  }

  shares = may_share or sites.any(site => sites.count(other => site.surrounds(other)) > max_abreast)

  // The farthest inland go first, since the others can land on their way.
  var grounds = Map<Int, Ground>(), landings = List<Landing>(), by_sea = List<Site>()
  for site in sites.sorted_by(each => -each.ground.radius) {
    if shares and site.nearest(landings, routes) is not none {
      grounds[site.tip] = site.ground
      by_sea.push(site)
      continue
    }

    at = site.best_exit(routes, plan.origin, terrain) else continue
    if routes.home is none and site.is_overland(at, plan.origin, routes, terrain) {
      routes.land(site.tip, origin_waypoint)
      continue
    }

    // An arrow to a landlocked country has to lie on its neighbors too.
    obstacles = terrain.land_between(site.ground.center, at, on: site.ground.obstacles)
    grounds[site.tip] = Ground { ..site.ground, obstacles }
    way = routes.way_from(at, site.room)
    spare = distance(site.ground.center, plan.origin) - distance(site.ground.center, at)
    if way.next == origin_waypoint and spare < hub_radius(plan.scale) {
      // There's no room for a landing between the origin and the shore.
      routes.land(site.tip, origin_waypoint)
    } else {
      waypoint = routes.add_landing(at, way)
      routes.land(site.tip, waypoint)
      landings.push(Landing { waypoint, obstacles: site.ground.obstacles })
      by_sea.push(site)
    }
  }

  if not shares { return grounds }

  // If each takes its nearest landing, the arrows from two landings don't interleave.
  for site in by_sea {
    if site.nearest(landings, routes) is some(waypoint) { routes.land(site.tip, waypoint) }
  }

  grounds
}

// Returns the destinations whose arrows go overland. `routes` has a toll for all of the land.
pub fn overland_tips(routes: Routes, plan: Plan, targets: [Point], terrain: Terrain) -> Set<Int> {
  proved require targets.size == plan.tree.amounts.size
  claim terminates
  claim never panics

  var tips = Set<Int>()
  for tip, target in targets {
    if not shares_land(plan.origin, target, terrain) { continue }

    site = Site.of(plan, tip, target, terrain) else continue
    at = site.best_exit(routes, plan.origin, terrain) else continue
    if site.is_overland(at, plan.origin, routes, terrain) { tips.add(tip) }
  }

  tips
}

pub fn shares_land(origin: Point, target: Point, terrain: Terrain) -> Bool {
  claim terminates
  claim never panics

  under = terrain.obstacles_at(origin)
  terrain.obstacles_at(target).any(each => under.has(each))
}

// Returns the grounds of each branch, given those of the arrows and the origin's.
pub fn all_grounds(
  plan: Plan,
  take ends: Map<Int, Ground>,
  start: Ground?,
  terrain: Terrain,
) -> List<List<Ground>> {
  proved require plan.is_complete()
  claim terminates
  claim never panics
  claim result.size == plan.tree.branches.size

  // A band that forks on land may lie on the larger of its branches' grounds.
  for i, branch in plan.tree.branches {
    :fork(left, right) = branch.end else continue
    (a, b) = (ends.get(left) else continue, ends.get(right) else continue)
    if terrain.obstacles_at(plan.end(i).at).is_empty() { continue }

    larger = if a.radius > b.radius { a } else { b }
    ends[i] = larger
  }

  // Only the trunks may lie on the origin's ground, so that the forks stay at sea.
  List.filled_by(plan.tree.branches.size, i => {
    var grounds = List<Ground>()
    if ends.get(i) is some(ground) { grounds.push(ground) }
    if plan.tree.branches[i].parent is none and start is some(ground) { grounds.push(ground) }
    grounds
  })
}

// Returns none for a destination that's at sea or within a graze of it, or too wide to be drawn.
fn Site.of(plan: Plan, tip: Int, target: Point, terrain: Terrain) -> Site? {
  proved require 0 <= tip < plan.tree.branches.size
  claim terminates
  claim never panics

  if not plan.scale.holds(plan.tree.branches[tip].amount) { return none }

  obstacles = terrain.obstacles_at(target)
  if terrain.is_on_edges_of(obstacles, target, graze(plan.scale)) { return none }

  width = plan.width(tip)
  var exits = List<Exit>()
  for i in 0..bearing_count {
    heading = turned(direction(target, plan.origin), tau * F64(i) / F64(bearing_count))
    if first_exit(target, heading, width, plan.scale, terrain) is some(exit) { exits.push(exit) }
  }

  shortest = try exits.min_by(exit => exit.ashore)
  near = leeway * shortest.ashore + arrowhead_length(plan.scale, width)
  room = clearance(plan.scale, width)
  Site {
    tip,
    ground: Ground { owner: :destination, obstacles, center: target, radius: near + 2.0 * room },
    room,
    exits: exits.filter(exit => exit.ashore <= near).map(exit => exit.at),
  }
}

fn Site.surrounds(self, other: Site) -> Bool {
  distance(@ground.center, other.ground.center) < @ground.radius
}

// Returns the first place along a ray that has room for a band, and is well behind its arrowhead.
fn first_exit(from: Point, heading: Point, width: F64, scale: Scale, terrain: Terrain) -> Exit? {
  claim terminates
  claim never panics

  (room, least) = (clearance(scale, width), 1.5 * arrowhead_length(scale, width))
  for ashore in terrain.shores_along(from, heading) {
    for slant in 1..=max_slant {
      at = from + heading * max(ashore + standoff * room * F64(slant), least)
      if terrain.edges_near(at, room).is_empty() and terrain.obstacles_at(at).is_empty() {
        return Exit { at, ashore }
      }
    }
  }

  none
}

// Finding a way is slow. So the likeliest exits go first, and one is skipped if it couldn't win
// even in open water, or is close to one that had a clear way.
fn Site.best_exit(self, routes: Routes, origin: Point, terrain: Terrain) -> Point? {
  claim terminates
  claim never panics

  // Other land is worth going round, but if it has to be crossed, a step less of it isn't.
  legs = @exits.map(at => {
    fit = terrain.fit(@ground.center, at, @room, ignored: @ground.obstacles)
    (at, distance(@ground.center, at) + routes.detour * toll_for(Fit { ..fit, buried: 0.0 }, @room))
  })

  var best: Point? = none, least = F64.infinity(), clear = List<Point>()
  for (at, leg) in legs.sorted_by(((at, leg)) => leg + distance(at, origin)) {
    if leg + distance(at, origin) >= least { break }
    if clear.any(other => distance(at, other) < @ground.radius / 2.0) { continue }

    way = routes.way_from(at, @room)
    if way.toll == 0.0 { clear.push(at) }
    if leg + routes.cost(way) < least { (best, least) = (at, leg + routes.cost(way)) }
  }

  best
}

// Whether the origin is on the same land, and going by sea would avoid too little of it.
fn Site.is_overland(self, exit: Point, origin: Point, routes: Routes, terrain: Terrain) -> Bool {
  claim terminates
  claim never panics

  if not shares_land(origin, @ground.center, terrain) { return false }

  by_sea = routes.toll(@ground.center, exit, @room) + routes.way_from(exit, @room).toll
  routes.toll(@ground.center, origin, @room) <= leeway * by_sea
}

// Returns the waypoint of the nearest landing on the same land, if it's near enough.
fn Site.nearest(self, landings: [Landing], routes: Routes) -> Int? {
  proved require every each in landings { routes.has(each.waypoint) }
  claim terminates
  claim never panics
  claim if result is some(waypoint) { routes.has(waypoint) }

  var best: Int? = none, least = @ground.radius
  for Landing { waypoint, obstacles } in landings {
    range = distance(@ground.center, routes.waypoints[waypoint].at)
    if range < least and obstacles.any(each => @ground.obstacles.has(each)) {
      (best, least) = (waypoint, range)
    }
  }

  best
}

// An arrow to a destination on land has to lie on that land, and a toll for that would buy any
// detour that saved a step of it. So the land near the destination is free, and the arrow is
// steered by sea to a landing, from which it goes straight in.
import ./course { Plan }
import ./ground { Ground }
import ./job { is_valid }
import ./landfall { Landfall }
import ./plane { distance }
import ./routes { Routes, origin_waypoint }
import ./setting { Setting }
import ./terrain { Terrain }

// With more destinations than this on one's ground, they have no room to come in side by side.
const max_abreast = 30

data Landing { waypoint: Int, obstacles: List<Int> }

// Gives each destination on land a landing, and returns the ground that its arrow may lie on.
// Arrows that share a landing join on land, which leaves room for many more of them.
pub fn add_landings(edit routes: Routes, setting: Setting, may_share: Bool) -> Map<Int, Ground> {
  proved require is_valid(setting.job)
  claim terminates
  claim never panics

  Setting { job, overland, scale, .. } = setting
  var arrows = List<Landfall>()
  for tip in 0..job.targets.size {
    if overland.has(tip) {
      routes.land(tip, origin_waypoint)
    } else if Landfall.of(job, tip, scale) is some(arrow) {
      arrows.push(arrow)
    }
  }

  shares = may_share or arrows.any(arrow => count_on(arrow.site.ground, arrows) > max_abreast)

  // The farthest inland go first, since the others can land on their way.
  var grounds = Map<Int, Ground>(), landings = List<Landing>(), by_sea = List<Landfall>()
  for arrow in arrows.sorted_by(each => -each.site.ground.radius) {
    (tip, ground) = (arrow.tip, arrow.site.ground)
    if shares and nearest(landings, ground, routes) is not none {
      grounds[tip] = ground
      by_sea.push(arrow)
      continue
    }

    choice = overland.choose(arrow, job, routes) else continue
    :by_sea(at) = choice else {
      routes.land(tip, origin_waypoint)
      continue
    }

    // An arrow to a landlocked country has to lie on its neighbors too.
    obstacles = job.terrain.land_between(ground.center, at, on: ground.obstacles)
    grounds[tip] = Ground { ..ground, obstacles }
    way = routes.way_from(at, arrow.room)
    spare = distance(ground.center, job.origin) - distance(ground.center, at)
    if way.next == origin_waypoint and spare < scale.hub_radius() {
      // There's no room for a landing between the origin and the shore.
      routes.land(tip, origin_waypoint)
    } else {
      waypoint = routes.add_landing(at, way)
      routes.land(tip, waypoint)
      landings.push(Landing { waypoint, obstacles: ground.obstacles })
      by_sea.push(arrow)
    }
  }

  if not shares { return grounds }

  // If each takes its nearest landing, the arrows from two landings don't interleave.
  for Landfall { tip, site, .. } in by_sea {
    if nearest(landings, site.ground, routes) is some(waypoint) { routes.land(tip, waypoint) }
  }

  grounds
}

// How many of the arrows end in a ground's circle.
fn count_on(ground: Ground, arrows: [Landfall]) -> Int {
  arrows.count(arrow => distance(ground.center, arrow.site.ground.center) < ground.radius)
}

// Returns the waypoint of the nearest landing on the same land, if it's near enough.
fn nearest(landings: [Landing], ground: Ground, routes: Routes) -> Int? {
  proved require every each in landings { routes.has(each.waypoint) }
  claim terminates
  claim never panics
  claim if result is some(waypoint) { routes.has(waypoint) }

  var best: Int? = none, least = ground.radius
  for Landing { waypoint, obstacles } in landings {
    range = distance(ground.center, routes.waypoints[waypoint].at)
    if range < least and obstacles.any(each => ground.obstacles.has(each)) {
      (best, least) = (waypoint, range)
    }
  }

  best
}

// Returns the grounds of each branch, given those of the arrows and the origin's.
pub fn all_grounds(
  plan: Plan,
  take ends: Map<Int, Ground>,
  start: Ground?,
  terrain: Terrain,
) -> List<List<Ground>> {
  proved require plan.is_complete()
  claim terminates
  claim never panics
  claim result.size == plan.tree.branches.size

  // A band that forks on land may lie on the larger of its branches' grounds.
  for i, branch in plan.tree.branches {
    :fork(left, right) = branch.end else continue
    (a, b) = (ends.get(left) else continue, ends.get(right) else continue)
    if terrain.obstacles_at(plan.end(i).at).is_empty() { continue }

    larger = if a.radius > b.radius { a } else { b }
    ends[i] = larger
  }

  // Only the trunks may lie on the origin's ground, so that the forks stay at sea.
  List.filled_by(plan.tree.branches.size, i => {
    var grounds = List<Ground>()
    if ends.get(i) is some(ground) { grounds.push(ground) }
    if plan.tree.branches[i].parent is none and start is some(ground) { grounds.push(ground) }
    grounds
  })
}

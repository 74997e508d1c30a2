// An arrow to a destination on land, and which of that site's exits it does best to come in by.
import ./job { Job, is_valid }
import ./plane { Point, direction, distance }
import ./routes { Routes }
import ./scale { Scale }
import ./site { Site }
import ./terrain { Fit }
import ./tolls { toll_for }

// `room` is the arrow's clearance.
pub data Landfall { tip: Int, site: Site, room: F64 }

// Returns none for a destination that's at sea or within a graze of it, or too wide to be drawn.
pub fn Landfall.of(job: Job, tip: Int, scale: Scale) -> Landfall? {
  proved require is_valid(job) and 0 <= tip < job.targets.size
  claim terminates
  claim never panics

  (target, amount) = (job.targets[tip], job.amounts[tip])
  if not scale.holds(amount) { return none }

  obstacles = job.terrain.obstacles_at(target)
  if job.terrain.is_on_edges_of(obstacles, target, scale.graze()) { return none }

  (toward, width) = (direction(target, job.origin), scale.drawn_width(amount))
  site = try Site.of_destination(target, obstacles, toward, width, scale, job.terrain)
  Landfall { tip, site, room: scale.clearance(width) }
}

// Finding a way is slow. So the likeliest exits go first, and one is skipped if it couldn't win
// even in open water, or is close to one that had a clear way.
pub fn Landfall.best_exit(self, job: Job, routes: Routes) -> Point? {
  claim terminates
  claim never panics

  // Other land is worth going round, but if it has to be crossed, a step less of it isn't.
  ground = @site.ground
  legs = @site.exits.map(at => {
    fit = job.terrain.fit(ground.center, at, @room, ignored: ground.obstacles)
    (at, distance(ground.center, at) + routes.detour * toll_for(Fit { ..fit, buried: 0.0 }, @room))
  })

  var best: Point? = none, least = F64.infinity(), clear = List<Point>()
  for (at, leg) in legs.sorted_by(((at, leg)) => leg + distance(at, job.origin)) {
    if leg + distance(at, job.origin) >= least { break }
    if clear.any(other => distance(at, other) < ground.radius / 2.0) { continue }

    way = routes.way_from(at, @room)
    if way.toll == 0.0 { clear.push(at) }
    if leg + routes.cost(way) < least { (best, least) = (at, leg + routes.cost(way)) }
  }

  best
}

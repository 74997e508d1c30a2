// Decides whether an arrow to the origin's own land goes overland. It does, unless the sea would
// save about a third of its toll.
import ./chart { Chart }
import ./homeland { Homeland }
import ./job { Job, is_valid }
import ./landfall { Landfall }
import ./plane { Point }
import ./routes { Routes }
import ./site { leeway }

// By sea, an arrow comes in from this exit.
pub type Choice = overland | by_sea(Point)

// Only routes that have a toll for every step of land can make the choice. From the shore, each
// try's own routes do, so it chooses as it goes. A homeland's routes leave the land near the origin
// free, so there the arrows that go overland are settled beforehand, by routes made just for that.
pub type Overland = each_try | settled(Set<Int>)

// `clearance` is what those routes ask for.
pub fn Overland.of(job: Job, homeland: Homeland?, clearance: F64) -> Overland {
  proved require is_valid(job)
  claim terminates
  claim never panics except ["deep recursion"]

  if homeland is none { return :each_try }

  var tips = Set<Int>()
  if not job.targets.any(target => shares_land(job, target)) { return :settled(tips) }

  chart = Chart.for_scale(job.terrain, job.scale)
  routes = Routes.new(job.terrain, job.origin, job.targets, chart, clearance)
  for tip, target in job.targets {
    if not shares_land(job, target) { continue }

    arrow = Landfall.of(job, tip, job.scale) else continue
    if Overland.each_try.choose(arrow, job, routes) == :overland { tips.add(tip) }
  }

  :settled(tips)
}

// Whether an arrow is already known to go overland.
pub fn Overland.has(self, tip: Int) -> Bool { self is :settled(tips) and tips.has(tip) }

// Chooses for any other arrow. It returns none if that has no exit.
pub fn Overland.choose(self, arrow: Landfall, job: Job, routes: Routes) -> Choice? {
  claim terminates
  claim never panics

  (target, exit) = (arrow.site.ground.center, try arrow.best_exit(job, routes))
  if self is :settled(_) or not shares_land(job, target) { return :by_sea(exit) }

  by_sea = routes.tolls.on_leg(target, exit, arrow.room) + routes.way_from(exit, arrow.room).toll
  by_land = routes.tolls.on_leg(target, job.origin, arrow.room)
  if by_land <= leeway * by_sea { :overland } else { :by_sea(exit) }
}

fn shares_land(job: Job, target: Point) -> Bool {
  claim terminates
  claim never panics

  under = job.terrain.obstacles_at(job.origin)
  job.terrain.obstacles_at(target).any(each => under.has(each))
}

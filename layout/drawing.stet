// Runs the steps in order: sweep, relax, thicken, and look for overlaps.
import ./course { Plan, clearance }
import ./overlaps { Overlap }
import ./plane { Point }
import ./relax
import ./routes { Routes }
import ./scale { Scale }
import ./shape { Shape }
import ./sweep
import ./terrain { Terrain }
import ./tree { Tree }

// `max_turn` is in radians.
pub data Job {
  origin: Point,
  targets: List<Point>,
  amounts: List<Int>,
  terrain: Terrain,
  scale: Scale,
  max_turn: F64,
}

pub data Drawing { plan: Plan, shapes: List<Shape>, overlaps: List<Overlap> }

// A drawing that has overlaps is tried again another way. Relaxing can get stuck in a tangle that
// it would avoid with a different pressure, with joins that turn less than they may, or with forks
// that leave more room. And routes are chosen before the flow along them is known, so some
// approaches take straits that only a share of the widest band would fit through, and others go
// round.
data Approach { turn_share: F64, first_pressure: F64, strait_share: F64, roominess: F64 }

const approaches = [
  Approach { turn_share: 1.0, first_pressure: 0.03, strait_share: 0.3, roominess: 1.0 },
  Approach { turn_share: 1.0, first_pressure: 1.0, strait_share: 1.1, roominess: 1.0 },
  Approach { turn_share: 0.85, first_pressure: 0.1, strait_share: 0.6, roominess: 1.5 },
  Approach { turn_share: 0.7, first_pressure: 0.03, strait_share: 1.1, roominess: 2.0 },
]

// Returns the first drawing that has no overlaps, or else the one with the fewest.
pub fn draw(job: Job) -> Drawing {
  proved require is_valid(job)
  claim terminates
  claim never panics except ["deep recursion"]
  claim is_for(result, job)

  places = routes.corner_places(job.terrain, clearance(job.scale, job.scale.max_width))
  var best = attempt(job, places, approaches[0])
  for approach in approaches[1..] {
    if best.overlaps.is_empty() { break }

    drawing = attempt(job, places, approach)
    if drawing.overlaps.size < best.overlaps.size { best = drawing }
  }

  best
}

fn attempt(job: Job, places: [Point], approach: Approach) -> Drawing {
  proved require is_valid(job)
  claim terminates
  claim never panics except ["deep recursion"]
  claim is_for(result, job)

  strait = job.scale.max_width * approach.strait_share
  ways = Routes.new(job.terrain, job.origin, job.targets, places, strait / 2.0)
  var plan = Plan { origin: job.origin, scale: job.scale, tree: Tree.new(job.amounts), courses: [] }
  sweep.grow(edit plan, job.targets, ways, job.max_turn * approach.turn_share, approach.roominess)
  relax.relax(edit plan, job.terrain, approach.first_pressure)
  shapes = List.filled_by(plan.tree.branches.size, branch => Shape.of(plan, branch))
  Drawing { overlaps: overlaps.find(plan, job.terrain, shapes), plan, shapes }
}

pub spec fn is_valid(job: Job) -> Bool {
  job.targets.size == job.amounts.size
    and job.amounts.sum() <= Int.max_value()
    and every amount in job.amounts { amount >= 0 }
}

pub spec fn is_for(drawing: Drawing, job: Job) -> Bool {
  drawing.plan.tree.amounts == job.amounts
    and identical(drawing.plan.scale, job.scale)
    and drawing.shapes.size == drawing.plan.tree.branches.size
    and drawing.plan.connects(job.origin, job.targets)
    and every branch, drawn in drawing.shapes { drawn.follows(drawing.plan, branch) }
}

// Runs the steps in order: sweep, relax, thicken, and look for overlaps.
import ./course { Plan, clearance }
import ./overlaps { Overlap }
import ./plane { Point }
import ./relax
import ./routes { Routes }
import ./scale { Scale }
import ./shape { Shape }
import ./sweep
import ./terrain { Terrain }
import ./tree { Tree }

// `max_turn` is in radians.
pub data Job {
  origin: Point,
  targets: List<Point>,
  amounts: List<Int>,
  terrain: Terrain,
  scale: Scale,
  max_turn: F64,
}

pub data Drawing { plan: Plan, shapes: List<Shape>, overlaps: List<Overlap> }

// Relaxing can get stuck in a tangle that another start would avoid. So a drawing with overlaps is
// tried again, with a different pressure, or with joins that turn less than they may.
data Approach { turn_share: F64, first_pressure: F64 }

const approaches = [
  Approach { turn_share: 1.0, first_pressure: 0.03 },
  Approach { turn_share: 1.0, first_pressure: 1.0 },
  Approach { turn_share: 0.85, first_pressure: 0.1 },
  Approach { turn_share: 0.7, first_pressure: 0.03 },
]

// Returns the first drawing that has no overlaps, or else the one with the fewest.
pub fn draw(job: Job) -> Drawing {
  routes =
    Routes.new(job.terrain, job.origin, job.targets, clearance(job.scale, job.scale.max_width))
  var best = attempt(job, routes, approaches[0])
  for approach in approaches[1..] {
    if best.overlaps.is_empty() { break }

    drawing = attempt(job, routes, approach)
    if drawing.overlaps.size < best.overlaps.size { best = drawing }
  }

  best
}

fn attempt(job: Job, routes: Routes, approach: Approach) -> Drawing {
  var plan = Plan { origin: job.origin, scale: job.scale, tree: Tree.new(job.amounts), courses: [] }
  sweep.grow(edit plan, job.targets, routes, job.max_turn * approach.turn_share)
  relax.relax(edit plan, job.terrain, approach.first_pressure)
  shapes = List.filled_by(plan.tree.branches.size, branch => Shape.of(plan, branch))
  Drawing { overlaps: overlaps.find(plan, job.terrain, shapes), plan, shapes }
}

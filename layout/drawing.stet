// The picture that a try ends with, and what's wrong with it.
import ./course { Plan }
import ./faults { Fault }
import ./ground { Ground }
import ./homeland { Homeland }
import ./job { Job, serves }
import ./overlaps { Overlap }
import ./plane { direction }
import ./shape { Shape }

pub data Drawing { plan: Plan, shapes: List<Shape>, overlaps: List<Overlap>, faults: List<Fault> }

pub spec fn is_for(drawing: Drawing, job: Job) -> Bool {
  serves(drawing.plan, job)
    and identical(drawing.plan.scale, job.scale)
    and drawing.shapes.size == drawing.plan.tree.branches.size
    and (every fault in drawing.faults { fault.overlap.is_among(drawing.shapes.size) })
    and every branch, drawn in drawing.shapes { drawn.follows(drawing.plan, branch) }
}

// Gives the courses the job's own widths, whatever they were planned for, and looks for overlaps.
pub fn Drawing.of(job: Job, take plan: Plan, grounds: [List<Ground>]) -> Drawing {
  proved require serves(plan, job) and grounds.size == plan.tree.branches.size
  claim terminates
  claim never panics except ["deep recursion"]
  claim is_for(result, job)

  plan.scale = job.scale
  shapes = List.filled_by(plan.tree.branches.size, branch => Shape.of(plan, branch))
  found = overlaps.find(plan, job.terrain, shapes)
  Drawing {
    faults: faults.among(found, plan, shapes, grounds, job.terrain),
    plan,
    shapes,
    overlaps: found,
  }
}

// Returns the one to keep, which is the earlier on a tie.
pub fn better(take earlier: Drawing?, take later: Drawing) -> Drawing {
  best = take earlier else return later
  if faults.are_better(later.faults, best.faults) { later } else { best }
}

// Returns the widths of the bands that are at fault for being on land, from the thinnest. No strait
// would help one that ends on the origin's land, so that's left out.
pub fn Drawing.widths_ashore(self, job: Job) -> List<F64> {
  proved require is_for(self, job)
  claim terminates
  claim never panics

  under = job.terrain.obstacles_at(job.origin)
  var widths = List<F64>()
  for Fault { overlap, .. } in @faults {
    :obstacle(obstacle) = overlap.other else continue
    end = @plan.end(overlap.band).at
    if under.has(obstacle) and job.terrain.obstacles_at(end).has(obstacle) { continue }
    widths.push(@shapes[overlap.band].width)
  }

  widths.sorted_by(width => width)
}

// Whether a flow that has left the origin's land has to cross it again, as it would from a lake.
pub fn Drawing.is_cut_off(self, job: Job, homeland: Homeland) -> Bool {
  proved require is_for(self, job)
  claim terminates
  claim never panics

  any band, drawn in @shapes {
    homeland.is_crossed_by(drawn, job.terrain) and not homeland.has(@plan.end(band).at, job.terrain)
  }
}

// Whether an arrow that pointed outward `before` now points back.
pub fn Drawing.adds_hook(self, before: Drawing) -> Bool {
  proved require before.plan.is_complete() and @plan.is_complete()
  proved require before.plan.tree.amounts == @plan.tree.amounts
  claim terminates
  claim never panics

  any tip in 0..before.plan.tree.amounts.size {
    points_outward(before.plan, tip) and not points_outward(@plan, tip)
  }
}

fn points_outward(plan: Plan, tip: Int) -> Bool {
  plan.end(tip).heading.dot(direction(plan.origin, plan.end(tip).at)) > 0.0
}
